// What is ordered in place of a replaced edition, from a school's files to its report.
import ../samples { advice_on, forecast_on, report_on }

test "the replacement is ordered, though no course requires it" {
  files = samples.files(
    books: "Chemistry,8th,77,9th\nChemistry,9th,0,",
    courses: "Chemistry,Chemistry,8th,9th",
    enrollment: "Fall,Chemistry,96\nSpring,Chemistry,100",
    has_replaced_by: true,
  )
  expect report_on("2027-06-15", files) == """
    Textbook forecast as of 2027-06-15
    Shortages are what would happen if nothing were ordered.

    == Fall: 2027-09-01 to 2027-12-17 ==

    Students without a book: 19 of 96
      Course     Requires         Students  Without a book
      Chemistry  Chemistry (8th)        96              19

    Stock of the titles that are short:
      Book             Owned  Damaged  Overdue  Due too late  Available
      Chemistry (8th)     77        0        0             0         77
      Chemistry (9th)      0        0        0             0          0

    Order 19 copies, to arrive before 2027-09-01:
      Book             Copies
      Chemistry (9th)      19

    Hand out to one-term classes, counting the order:
      Course     Book             Copies
      Chemistry  Chemistry (8th)      77
      Chemistry  Chemistry (9th)      19

    == Spring: 2028-01-10 to 2028-05-26 ==

    Students without a book: 23 of 100
      Course     Requires         Students  Without a book
      Chemistry  Chemistry (8th)       100              23

    Stock of the titles that are short:
      Book             Owned  Damaged  Overdue  Due too late  Available
      Chemistry (8th)     77        0        0             0         77
      Chemistry (9th)      0        0        0             0          0

    Order 4 copies, to arrive before 2028-01-10:
      Book             Copies
      Chemistry (9th)       4

    Hand out to one-term classes, counting the order:
      Course     Book             Copies
      Chemistry  Chemistry (8th)      77
      Chemistry  Chemistry (9th)      23

    == All terms ==

    Order 23 copies in all:
      Book             Copies
      Chemistry (9th)      23

    """
}

test "a replacement that is also short itself has one row in the order" {
  var files = samples.files(
    books: "",
    courses: "Algebra I,Algebra,2nd,3rd\nHonors Algebra,Algebra,3rd,\nBiology,Biology,4th,5th\nPhysics,Physics,1st,",
    enrollment: "Fall,Algebra I,25\nFall,Honors Algebra,14\nFall,Biology,30\nFall,Physics,10",
    terms: samples.one_term,
  )
  files.books.text = "title,replaced_by,edition,copies\n"
    + "Algebra, 3RD ,2nd,20\nAlgebra,,3rd,10\nBiology,5th,4th,30\nBiology,,5th,0\nPhysics,,1st,8"
  expect report_on("2027-06-15", files) == """
    Textbook forecast as of 2027-06-15
    Shortages are what would happen if nothing were ordered.

    == Fall: 2027-09-01 to 2027-12-17 ==

    Students without a book: 11 of 79
      Course          Requires       Students  Without a book
      Algebra I       Algebra (2nd)        25               5
      Honors Algebra  Algebra (3rd)        14               4
      Physics         Physics (1st)        10               2

    Stock of the titles that are short:
      Book           Owned  Damaged  Overdue  Due too late  Available
      Algebra (2nd)     20        0        0             0         20
      Algebra (3rd)     10        0        0             0         10
      Physics (1st)      8        0        0             0          8

    Order 11 copies, to arrive before 2027-09-01:
      Book           Copies
      Algebra (3rd)       9
      Physics (1st)       2

    Hand out to one-term classes, counting the order:
      Course     Book           Copies
      Algebra I  Algebra (2nd)      20
      Algebra I  Algebra (3rd)       5

    == All terms ==

    Order 11 copies in all:
      Book           Copies
      Algebra (3rd)       9
      Physics (1st)       2

    """
}

test "two editions with the same replacement make one row in the order" {
  files = samples.files(
    books: "Algebra,3rd,2,\nAlgebra,1st,10,3rd\nAlgebra,2nd,10,3rd",
    courses: "Algebra I,Algebra,1st,3rd\nAlgebra Review,Algebra,2nd,3rd",
    enrollment: "Fall,Algebra I,15\nFall,Algebra Review,15",
    terms: samples.one_term,
    has_replaced_by: true,
  )
  expect report_on("2027-06-15", files) == """
    Textbook forecast as of 2027-06-15
    Shortages are what would happen if nothing were ordered.

    == Fall: 2027-09-01 to 2027-12-17 ==

    Students without a book: 8 of 30
      Course          Requires       Students  Without a book
      Algebra I       Algebra (1st)        15               4
      Algebra Review  Algebra (2nd)        15               4

    Stock of the titles that are short:
      Book           Owned  Damaged  Overdue  Due too late  Available
      Algebra (3rd)      2        0        0             0          2
      Algebra (1st)     10        0        0             0         10
      Algebra (2nd)     10        0        0             0         10

    Courses that would use another edition:
      Course          Book           Copies
      Algebra I       Algebra (3rd)       1
      Algebra Review  Algebra (3rd)       1

    Order 8 copies, to arrive before 2027-09-01:
      Book           Copies
      Algebra (3rd)       8

    Hand out to one-term classes, counting the order:
      Course          Book           Copies
      Algebra I       Algebra (3rd)       5
      Algebra I       Algebra (1st)      10
      Algebra Review  Algebra (3rd)       5
      Algebra Review  Algebra (2nd)      10

    == All terms ==

    Order 8 copies in all:
      Book           Copies
      Algebra (3rd)       8

    """
}

test "the hand-out has the replaced copies that are owned, and the replacements that are ordered" {
  files = samples.files(
    books: "Chemistry,8th,22,9th\nChemistry,9th,0,",
    courses: "Chemistry,Chemistry,8th,9th",
    enrollment: "Fall,Chemistry,25,Spring",
    damaged: "Chemistry,8th,1\nChemistry,8th,2",
    has_through: true,
    has_replaced_by: true,
  )
  expect report_on("2027-06-15", files) == """
    Textbook forecast as of 2027-06-15
    Shortages are what would happen if nothing were ordered.

    == Fall: 2027-09-01 to 2027-12-17 ==

    Students without a book: 5 of 25
      Course     Requires         Students  Without a book
      Chemistry  Chemistry (8th)        25               5

    Stock of the titles that are short:
      Book             Owned  Damaged  Overdue  Due too late  Available
      Chemistry (8th)     22        2        0             0         20
      Chemistry (9th)      0        0        0             0          0

    Order 5 copies, to arrive before 2027-09-01:
      Book             Copies
      Chemistry (9th)       5

    Hand out to continuing classes, counting the order:
      Course     Through  Book             Copies
      Chemistry  Spring   Chemistry (8th)      20
      Chemistry  Spring   Chemistry (9th)       5

    == Spring: 2028-01-10 to 2028-05-26 ==

    Students without a book: 5 of 25
      Course     Requires         Students  Without a book
      Chemistry  Chemistry (8th)        25               5

    Stock of the titles that are short:
      Book             Owned  Damaged  Overdue  Due too late  Available
      Chemistry (8th)     22        2        0             0         20
      Chemistry (9th)      0        0        0             0          0

    Nothing more to order: the earlier terms' orders cover this one.

    == All terms ==

    Order 5 copies in all:
      Book             Copies
      Chemistry (9th)       5

    """
}

test "an edition in print that a short course requires is ordered, if that saves a replaced one" {
  files = samples.files(
    books: "Chem,8th,0,9th\nChem,9th,0,\nChem,AP,0,",
    courses: "A,Chem,8th,9th;AP\nB,Chem,AP,8th",
    enrollment: "Fall,A,20\nSpring,B,20",
    has_replaced_by: true,
  )
  expect advice_on(files) == """
    == Fall: 2027-09-01 to 2027-12-17 ==

    Order 20 copies, to arrive before 2027-09-01:
      Book       Copies
      Chem (AP)      20

    Hand out to one-term classes, counting the order:
      Course  Book       Copies
      A       Chem (AP)      20

    == Spring: 2028-01-10 to 2028-05-26 ==

    Nothing more to order: the earlier terms' orders cover this one.

    Hand out to one-term classes, counting the order:
      Course  Book       Copies
      B       Chem (AP)      20

    == All terms ==

    Order 20 copies in all:
      Book       Copies
      Chem (AP)      20

    """
}

test "two classes in a row take the school's copies, so that the replacement can be ordered" {
  files = samples.files(
    books: "Chem,7th,30,\nChem,8th,0,9th\nChem,9th,0,",
    courses: "Chemistry,Chem,8th,7th\nLab,Chem,7th,9th",
    enrollment: "F27,Lab,30,\nF27,Chemistry,30,S28\nF28,Chemistry,30,S29",
    terms: "F27,2027-09-01,2027-12-17\nS28,2028-01-10,2028-05-26\n"
      + "F28,2028-09-01,2028-12-17\nS29,2029-01-10,2029-05-26",
    has_through: true,
    has_replaced_by: true,
  )
  expect advice_on(files) == """
    == F27: 2027-09-01 to 2027-12-17 ==

    Order 30 copies, to arrive before 2027-09-01:
      Book        Copies
      Chem (9th)      30

    Hand out to continuing classes, counting the order:
      Course     Through  Book        Copies
      Chemistry  S28      Chem (7th)      30

    Hand out to one-term classes, counting the order:
      Course  Book        Copies
      Lab     Chem (9th)      30

    == S28: 2028-01-10 to 2028-05-26 ==

    Nothing to order.

    == F28: 2028-09-01 to 2028-12-17 ==

    Nothing to order.

    Hand out to continuing classes, counting the order:
      Course     Through  Book        Copies
      Chemistry  S29      Chem (7th)      30

    == S29: 2029-01-10 to 2029-05-26 ==

    Nothing to order.

    == All terms ==

    Order 30 copies in all:
      Book        Copies
      Chem (9th)      30

    """
}

test "one class makes way for another, so that the replacement can be ordered" {
  files = samples.files(
    books: "Chem,6th,30,\nChem,7th,30,\nChem,8th,0,9th\nChem,9th,0,",
    courses: "Chemistry,Chem,8th,7th\nLab,Chem,7th,9th\nReview,Chem,7th,6th",
    enrollment: "Fall,Lab,30,\nFall,Chemistry,30,Winter\nWinter,Review,30,Spring",
    terms: samples.three_terms,
    has_through: true,
    has_replaced_by: true,
  )
  expect advice_on(files) == """
    == Fall: 2027-09-01 to 2027-12-17 ==

    Order 30 copies, to arrive before 2027-09-01:
      Book        Copies
      Chem (9th)      30

    Hand out to continuing classes, counting the order:
      Course     Through  Book        Copies
      Chemistry  Winter   Chem (7th)      30

    Hand out to one-term classes, counting the order:
      Course  Book        Copies
      Lab     Chem (9th)      30

    == Winter: 2028-01-10 to 2028-03-10 ==

    Nothing to order.

    Hand out to continuing classes, counting the order:
      Course  Through  Book        Copies
      Review  Spring   Chem (6th)      30

    == Spring: 2028-03-20 to 2028-05-26 ==

    Nothing to order.

    == All terms ==

    Order 30 copies in all:
      Book        Copies
      Chem (9th)      30

    """
}

// Alone, the courses that don't permit the 9th lack one copy of the 7th, which wasn't on the order.
test "an edition in print is added, if the stricter courses then need no replaced one" {
  years = List.filled_by(6, at => "{at},{2030 + at}-09-01,{2030 + at}-12-17")
  files = samples.files(
    "Chem,7th,5,\nChem,8th,0,9th\nChem,9th,2,",
    "A,Chem,9th,7th\nB,Chem,7th,9th;8th\nC,Chem,7th,\nD,Chem,9th,8th\nE,Chem,8th,7th\nF,Chem,8th,9th;7th",
    "0,A,3,1\n2,A,1,\n4,A,2,5\n0,B,2,1\n3,B,1,4\n5,B,2,\n0,C,2,2\n3,C,3,5\n0,D,2,\n4,D,2,5\n"
      + "0,E,3,1\n2,E,3,3\n0,F,2,2\n4,F,2,5",
    terms: years.join("\n"),
    has_through: true,
    has_replaced_by: true,
  )
  order = forecast_on("2027-06-15", files).whole_order
  expect order.map(each => (each.book.edition, each.copies)) == [(0, 1), (2, 6)]
}

test "marking an edition as replaced can make the order much larger" {
  files = samples.files(
    books: "Chem,7th,30,\nChem,8th,0,9th\nChem,9th,0,",
    courses: "A,Chem,9th,7th\nB,Chem,8th,7th\nC,Chem,8th,9th",
    enrollment: "Fall,A,30,Winter\nFall,B,30,\nWinter,C,30,",
    terms: "Fall,2027-09-01,2027-12-17\nWinter,2028-01-10,2028-03-10",
    has_through: true,
    has_replaced_by: true,
  )
  expect report_on("2027-06-15", files) == """
    Textbook forecast as of 2027-06-15
    Shortages are what would happen if nothing were ordered.

    == Fall: 2027-09-01 to 2027-12-17 ==

    Students without a book: 30 of 60
      Course  Requires    Students  Without a book
      A       Chem (9th)        30              15
      B       Chem (8th)        30              15

    Stock of the titles that are short:
      Book        Owned  Damaged  Overdue  Due too late  Available
      Chem (7th)     30        0        0             0         30
      Chem (8th)      0        0        0             0          0
      Chem (9th)      0        0        0             0          0

    Courses that would use another edition:
      Course  Book        Copies
      A       Chem (7th)      15
      B       Chem (7th)      15

    Order 30 copies, to arrive before 2027-09-01:
      Book        Copies
      Chem (9th)      30

    Hand out to continuing classes, counting the order:
      Course  Through  Book        Copies
      A       Winter   Chem (9th)      30

    Hand out to one-term classes, counting the order:
      Course  Book        Copies
      B       Chem (7th)      30

    == Winter: 2028-01-10 to 2028-03-10 ==

    Students without a book: 30 of 60
      Course  Requires    Students  Without a book
      C       Chem (8th)        30              30

    Stock of the titles that are short:
      Book        Owned  Damaged  Overdue  Due too late  Available
      Chem (7th)     30        0        0             0         30
      Chem (8th)      0        0        0             0          0
      Chem (9th)      0        0        0             0          0

    Courses that would use another edition:
      Course  Book        Copies
      A       Chem (7th)      30

    Order 30 copies, to arrive before 2028-01-10:
      Book        Copies
      Chem (9th)      30

    Hand out to one-term classes, counting the order:
      Course  Book        Copies
      C       Chem (9th)      30

    == All terms ==

    Order 60 copies in all:
      Book        Copies
      Chem (9th)      60

    """

  var unmarked = copy files
  unmarked.books.text = "title,edition,copies\nChem,7th,30\nChem,8th,0\nChem,9th,0"
  expect report_on("2027-06-15", unmarked).contains("Order 37 copies in all:")
}

// B can only take a 6th edition after C has given one up to save a substitute, a student at a time.
test "exchanging and switching come to an end, even at one student a round" {
  many = each(100, 1_000_000_000)
  files = samples.files(
    "Chem,6th,{many},\nChem,7th,3,\nChem,9th,0,\nChem,8th,0,9th",
    "A,Chem,7th,9th\nB,Chem,8th,6th\nC,Chem,7th,6th\nD,Chem,7th,6th",
    "Winter,A,{many - 1},\nFall,B,{many - 1},\nWinter,B,{many - 2},Spring\n"
      + "Fall,C,{many + 1},Spring\nFall,D,1,\nWinter,D,{many},",
    terms: samples.three_terms,
    has_through: true,
    has_replaced_by: true,
  )
  order = forecast_on("2027-06-15", files).whole_order
  expect order.sum(each => each.copies) == 3 * many - 5
  expect order.all(each => each.book.edition != 3)
}
