// Which editions are ordered, and how one-term classes get them, from a school's files to its
// report.
import ../samples { advice_on, report_on }

test "an edition isn't ordered for a course that's never short" {
  files = samples.files(
    books: "Chem,6th,0\nChem,7th,30\nChem,8th,0\nChem,9th,0",
    courses: "Honors,Chem,9th,8th\nReview,Chem,6th,7th\nChemistry,Chem,8th,7th",
    enrollment: "Fall,Chemistry,60\nSpring,Honors,60\nSpring,Review,6\nSpring,Chemistry,26",
  )
  text = advice_on(files)
  expect text.contains("Order 62 copies in all:") and not text.contains("6th")
}

test "with a replaced edition, none is ordered for a course that's never short" {
  files = samples.files(
    books: "Chem,6th,0,\nChem,7th,30,\nChem,8th,0,9th\nChem,9th,0,",
    courses: "Honors,Chem,8th,9th\nReview,Chem,6th,7th\nChemistry,Chem,9th,7th",
    enrollment: "Fall,Chemistry,60\nSpring,Honors,60\nSpring,Review,6\nSpring,Chemistry,26",
    has_replaced_by: true,
  )
  expect advice_on(files) == """
    == Fall: 2027-09-01 to 2027-12-17 ==

    Order 30 copies, to arrive before 2027-09-01:
      Book        Copies
      Chem (9th)      30

    Hand out to one-term classes, counting the order:
      Course     Book        Copies
      Chemistry  Chem (7th)      30
      Chemistry  Chem (9th)      30

    == Spring: 2028-01-10 to 2028-05-26 ==

    Order 32 copies, to arrive before 2028-01-10:
      Book        Copies
      Chem (9th)      32

    Hand out to one-term classes, counting the order:
      Course     Book        Copies
      Honors     Chem (9th)      60
      Review     Chem (7th)       6
      Chemistry  Chem (7th)      24
      Chemistry  Chem (9th)       2

    == All terms ==

    Order 62 copies in all:
      Book        Copies
      Chem (9th)      62

    """
}

test "a title isn't ordered if courses can make way for each other, though another title is" {
  files = samples.files(
    books: "Art,1st,5\nArt,2nd,5\nArt,3rd,5\nMusic,1st,3",
    courses: "Drawing,Art,2nd,3rd\nPainting,Art,1st,2nd\nPottery,Art,1st,\n"
      + "Choir,Music,1st,\nBand,Music,1st,",
    enrollment: "Fall,Band,9\nFall,Choir,9\nFall,Pottery,5\nFall,Painting,5\nFall,Drawing,5",
    terms: samples.one_term,
  )
  expect report_on("2027-06-15", files) == """
    Textbook forecast as of 2027-06-15
    Shortages are what would happen if nothing were ordered.

    == Fall: 2027-09-01 to 2027-12-17 ==

    Students without a book: 15 of 33
      Course  Requires     Students  Without a book
      Choir   Music (1st)         9               7
      Band    Music (1st)         9               8

    Stock of the titles that are short:
      Book         Owned  Damaged  Overdue  Due too late  Available
      Music (1st)      3        0        0             0          3

    Courses that would use another edition:
      Course    Book       Copies
      Drawing   Art (3rd)       5
      Painting  Art (2nd)       5

    Order 15 copies, to arrive before 2027-09-01:
      Book         Copies
      Music (1st)      15

    == All terms ==

    Order 15 copies in all:
      Book         Copies
      Music (1st)      15

    """
}

test "one-term classes are told which editions to take once the order has come" {
  files = samples.files(
    books: "Chem,7th,30\nChem,8th,0\nChem,9th,0",
    courses: "A,Chem,8th,7th\nB,Chem,9th,7th\nC,Chem,9th,",
    enrollment: "Fall,A,30\nFall,B,30\nSpring,C,30",
  )
  expect report_on("2027-06-15", files) == """
    Textbook forecast as of 2027-06-15
    Shortages are what would happen if nothing were ordered.

    == Fall: 2027-09-01 to 2027-12-17 ==

    Students without a book: 30 of 60
      Course  Requires    Students  Without a book
      A       Chem (8th)        30              15
      B       Chem (9th)        30              15

    Stock of the titles that are short:
      Book        Owned  Damaged  Overdue  Due too late  Available
      Chem (7th)     30        0        0             0         30
      Chem (8th)      0        0        0             0          0
      Chem (9th)      0        0        0             0          0

    Courses that would use another edition:
      Course  Book        Copies
      A       Chem (7th)      15
      B       Chem (7th)      15

    Order 30 copies, to arrive before 2027-09-01:
      Book        Copies
      Chem (9th)      30

    Hand out to one-term classes, counting the order:
      Course  Book        Copies
      A       Chem (7th)      30
      B       Chem (9th)      30

    == Spring: 2028-01-10 to 2028-05-26 ==

    Students without a book: 30 of 30
      Course  Requires    Students  Without a book
      C       Chem (9th)        30              30

    Stock of the titles that are short:
      Book        Owned  Damaged  Overdue  Due too late  Available
      Chem (7th)     30        0        0             0         30
      Chem (8th)      0        0        0             0          0
      Chem (9th)      0        0        0             0          0

    Nothing more to order: the earlier terms' orders cover this one.

    == All terms ==

    Order 30 copies in all:
      Book        Copies
      Chem (9th)      30

    """
}

test "the one-term hand-out has only the titles that are ordered, even for a later term" {
  files = samples.files(
    books: "Algebra,2nd,20\nAlgebra,3rd,30\nBiology,4th,10\nBiology,5th,10",
    courses: "Biology,Biology,5th,4th\nRefresher,Algebra,3rd,2nd\nAlgebra I,Algebra,3rd,2nd\n"
      + "Honors,Algebra,3rd,",
    enrollment: "Fall,Biology,15,\nFall,Algebra I,10,Spring\nFall,Honors,5,\nFall,Refresher,8,\n"
      + "Spring,Honors,15,\nSpring,Refresher,31,",
    has_through: true,
  )
  expect report_on("2027-06-15", files) == """
    Textbook forecast as of 2027-06-15
    Shortages are what would happen if nothing were ordered.

    == Fall: 2027-09-01 to 2027-12-17 ==

    Students without a book: 0 of 38

    Courses that would use another edition:
      Course   Book           Copies
      Biology  Biology (4th)       5

    Nothing to order.

    Hand out to continuing classes, counting the order:
      Course     Through  Book           Copies
      Algebra I  Spring   Algebra (3rd)      10

    Hand out to one-term classes, counting the order:
      Course     Book           Copies
      Refresher  Algebra (3rd)       8

    == Spring: 2028-01-10 to 2028-05-26 ==

    Students without a book: 6 of 56
      Course     Requires       Students  Without a book
      Refresher  Algebra (3rd)        31               4
      Honors     Algebra (3rd)        15               2

    Stock of the titles that are short:
      Book           Owned  Damaged  Overdue  Due too late  Available
      Algebra (2nd)     20        0        0             0         20
      Algebra (3rd)     30        0        0             0         30

    Courses that would use another edition:
      Course     Book           Copies
      Refresher  Algebra (2nd)      20

    Order 6 copies, to arrive before 2028-01-10:
      Book           Copies
      Algebra (3rd)       6

    Hand out to one-term classes, counting the order:
      Course     Book           Copies
      Refresher  Algebra (2nd)      20
      Refresher  Algebra (3rd)      11

    == All terms ==

    Order 6 copies in all:
      Book           Copies
      Algebra (3rd)       6

    """
}
