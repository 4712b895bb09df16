// The report's layout and wording. Which editions are chosen and ordered is tested in cases/.
import ./samples { report_on, year_of }

test "a report has each term's shortage, its causes and its order" {
  files = samples.files(
    books: "Art,1st,3\nArt,2nd,10",
    courses: "Drawing,Art,2nd,1st\nPainting,Art,2nd,",
    enrollment: "Fall,Drawing,6\nFall,Painting,6\nSpring,Painting,9",
    loans: "Art,2nd,a,2027-06-01\nArt,2nd,b,2027-10-01\nArt,2nd,c,2027-10-01\nArt,2nd,d,2027-06-01",
    damaged: "Art,2nd,d\nArt,2nd,e\nArt,2nd,f",
  )
  expect report_on("2027-06-15", files) == """
    Textbook forecast as of 2027-06-15
    Shortages are what would happen if nothing were ordered.

    == Fall: 2027-09-01 to 2027-12-17 ==

    Students without a book: 5 of 12
      Course    Requires   Students  Without a book
      Drawing   Art (2nd)         6               2
      Painting  Art (2nd)         6               3

    Stock of the titles that are short:
      Book       Owned  Damaged  Overdue  Due too late  Available
      Art (1st)      3        0        0             0          3
      Art (2nd)     10        3        1             2          4

    Courses that would use another edition:
      Course   Book       Copies
      Drawing  Art (1st)       3

    Order 5 copies, to arrive before 2027-09-01:
      Book       Copies
      Art (2nd)       5

    Hand out to one-term classes, counting the order:
      Course   Book       Copies
      Drawing  Art (1st)       3
      Drawing  Art (2nd)       3

    == Spring: 2028-01-10 to 2028-05-26 ==

    Students without a book: 3 of 9
      Course    Requires   Students  Without a book
      Painting  Art (2nd)         9               3

    Stock of the titles that are short:
      Book       Owned  Damaged  Overdue  Due too late  Available
      Art (1st)      3        0        0             0          3
      Art (2nd)     10        3        1             0          6

    Nothing more to order: the earlier terms' orders cover this one.

    == All terms ==

    Order 5 copies in all:
      Book       Copies
      Art (2nd)       5

    """
}

test "the stock table counts the loans that are due on, or just before, a term's first day" {
  files = samples.files(
    books: "Biology,5th,30",
    courses: "Biology,Biology,5th,",
    enrollment: "Fall,Biology,28\nSpring,Biology,32",
    loans: "Biology,5th,1,2027-08-31\nBiology,5th,2,2027-09-01\nBiology,5th,3,2028-01-10\n"
      + "Biology,5th,4,2028-01-09\nBiology,5th,5,2027-05-01",
    damaged: "Biology,5th,5",
    terms: "Spring,2028-01-10,2028-05-26\nFall,2027-09-01,2027-12-17",
  )
  expect report_on("2027-09-01", files) == """
    Textbook forecast as of 2027-09-01
    Shortages are what would happen if nothing were ordered.

    == Fall: 2027-09-01 to 2027-12-17 ==

    Students without a book: 3 of 28
      Course   Requires       Students  Without a book
      Biology  Biology (5th)        28               3

    Stock of the titles that are short:
      Book           Owned  Damaged  Overdue  Due too late  Available
      Biology (5th)     30        1        1             3         25

    Order 3 copies, to arrive before 2027-09-01:
      Book           Copies
      Biology (5th)       3

    == Spring: 2028-01-10 to 2028-05-26 ==

    Students without a book: 5 of 32
      Course   Requires       Students  Without a book
      Biology  Biology (5th)        32               5

    Stock of the titles that are short:
      Book           Owned  Damaged  Overdue  Due too late  Available
      Biology (5th)     30        1        1             1         27

    Order 2 copies, to arrive before 2028-01-10:
      Book           Copies
      Biology (5th)       2

    == All terms ==

    Order 5 copies in all:
      Book           Copies
      Biology (5th)       5

    """
}

test "a report says what it leaves out" {
  files = samples.files(
    "Art,1st,3",
    "Drawing,Art,1st,\nPainting,Art,1st,",
    "Fall,Drawing,6\nSpring,Painting,3",
  )
  expect report_on("2027-10-01", files) == """
    Textbook forecast as of 2027-10-01
    Shortages are what would happen if nothing were ordered.
    Fall is left out, as it has already begun.
    Drawing has no students in any coming term.

    == Spring: 2028-01-10 to 2028-05-26 ==

    Students without a book: 0 of 3

    Nothing to order.

    == All terms ==

    Nothing to order.

    """
}

test "a class that's under way already has its books" {
  files = samples.files(
    books: "Biology,5th,62",
    courses: "Biology,Biology,5th,\nGenetics,Biology,5th,\nEcology,Biology,5th,",
    enrollment: "Fall,Biology,60,Spring\nSpring,Ecology,5,",
    loans: List.filled_by(60, number => "Biology,5th,{number},2028-05-26").join("\n"),
    has_through: true,
  )
  expect report_on("2027-11-15", files) == """
    Textbook forecast as of 2027-11-15
    Shortages are what would happen if nothing were ordered.
    Fall is left out, as it has already begun.
    Biology is left out through Spring, as its class has already begun.
    Genetics has no students in any coming term.

    == Spring: 2028-01-10 to 2028-05-26 ==

    Students without a book: 3 of 5
      Course   Requires       Students  Without a book
      Ecology  Biology (5th)         5               3

    Stock of the titles that are short:
      Book           Owned  Damaged  Overdue  Due too late  Available
      Biology (5th)     62        0        0            60          2

    Order 3 copies, to arrive before 2028-01-10:
      Book           Copies
      Biology (5th)       3

    == All terms ==

    Order 3 copies in all:
      Book           Copies
      Biology (5th)       3

    """
}

test "a class that has begun is named just while it runs into a coming term" {
  files = year_of("Art,1st,0", "Drawing,Art,1st,", "Fall,Drawing,9,Winter\nSpring,Drawing,4,")
  text = report_on("2027-09-02", files)
  expect text.contains("\nDrawing is left out through Winter, as its class has already begun.\n\n")
  expect text.contains("Order 4 copies in all:")
  expect not report_on(each("2027-09-01", "2028-01-11"), files).contains("Drawing is left out")
}

test "a short term that the hand-out cures has nothing to order yet, whatever other titles had" {
  drawing = each(0, 5)
  files = samples.files(
    books: "Algebra,2nd,10\nAlgebra,3rd,10\nArt,1st,0",
    courses: "Algebra I,Algebra,3rd,2nd\nHonors,Algebra,3rd,\nReview,Algebra,2nd,\nDrawing,Art,1st,",
    enrollment: "Fall,Algebra I,10,Spring\nWinter,Honors,10,\nSpring,Review,10,\nSummer,Review,20,\n"
      + "Fall,Drawing,{drawing},",
    terms: "{samples.three_terms}\nSummer,2028-06-12,2028-07-28",
    has_through: true,
  )
  text = report_on("2027-06-15", files)
  expect text.lines().filter(each => each.starts_with("Nothing") or each.starts_with("Order")) == [
    if drawing == 0 { "Nothing to order." } else { "Order 5 copies, to arrive before 2027-09-01:" },
    "Nothing to order yet: following the hand-out covers this term.",
    "Order 10 copies, to arrive before 2028-03-20:",
    "Nothing more to order: the earlier terms' orders cover this one.",
    if drawing == 0 { "Order 10 copies in all:" } else { "Order 15 copies in all:" },
  ]
}

test "the whole order adds up the terms'" {
  files = samples.files("Art,1st,3", "Drawing,Art,1st,", "Fall,Drawing,4\nSpring,Drawing,6")
  text = report_on("2027-06-15", files)
  expect text.contains("Order 1 copy, to arrive before 2027-09-01:")
  expect text.contains("Order 2 copies, to arrive before 2028-01-10:")
  expect text.ends_with("Order 3 copies in all:\n  Book       Copies\n  Art (1st)       3\n")
}

test "the report names the courses that keep an out-of-print edition on the order" {
  files = samples.files(
    books: "Chem,8th,77,9th\nChem,9th,0,",
    courses: "Chemistry,Chem,8th,\nHonors,Chem,8th,9th\nEvening,Chem,8th,\nApplied,Chem,8th,",
    enrollment: "Fall,Chemistry,96\nFall,Honors,20\nSpring,Applied,12\nSpring,Chemistry,60",
    has_replaced_by: true,
  )
  expect report_on("2027-06-15", files) == """
    Textbook forecast as of 2027-06-15
    Shortages are what would happen if nothing were ordered.
    Evening has no students in any coming term.

    == Fall: 2027-09-01 to 2027-12-17 ==

    Students without a book: 39 of 116
      Course     Requires    Students  Without a book
      Chemistry  Chem (8th)        96              33
      Honors     Chem (8th)        20               6

    Stock of the titles that are short:
      Book        Owned  Damaged  Overdue  Due too late  Available
      Chem (8th)     77        0        0             0         77
      Chem (9th)      0        0        0             0          0

    Order 39 copies, to arrive before 2027-09-01:
      Book        Copies
      Chem (8th)      19
      Chem (9th)      20

    Hand out to one-term classes, counting the order:
      Course  Book        Copies
      Honors  Chem (9th)      20

    == Spring: 2028-01-10 to 2028-05-26 ==

    Students without a book: 0 of 72

    Nothing to order.

    == All terms ==

    Order 39 copies in all:
      Book        Copies
      Chem (8th)      19
      Chem (9th)      20

    Chem (8th) is out of print, but Chemistry doesn't accept Chem (9th).
    Chem (8th) is out of print, but Applied doesn't accept Chem (9th).

    """
}

test "a course that only accepts an out-of-print edition is named too" {
  files = samples.files(
    books: "Chem,7th,10,\nChem,8th,0,9th\nChem,9th,0,",
    courses: "Review,Chem,7th,8th\nChemistry,Chem,8th,",
    enrollment: "Fall,Chemistry,12\nFall,Review,10",
    terms: samples.one_term,
    has_replaced_by: true,
  )
  expect report_on("2027-06-15", files) == """
    Textbook forecast as of 2027-06-15
    Shortages are what would happen if nothing were ordered.

    == Fall: 2027-09-01 to 2027-12-17 ==

    Students without a book: 12 of 22
      Course     Requires    Students  Without a book
      Chemistry  Chem (8th)        12              12

    Stock of the titles that are short:
      Book        Owned  Damaged  Overdue  Due too late  Available
      Chem (7th)     10        0        0             0         10
      Chem (8th)      0        0        0             0          0
      Chem (9th)      0        0        0             0          0

    Order 12 copies, to arrive before 2027-09-01:
      Book        Copies
      Chem (8th)      12

    Hand out to one-term classes, counting the order:
      Course  Book        Copies
      Review  Chem (7th)      10

    == All terms ==

    Order 12 copies in all:
      Book        Copies
      Chem (8th)      12

    Chem (8th) is out of print, but Review doesn't accept Chem (9th).
    Chem (8th) is out of print, but Chemistry doesn't accept Chem (9th).

    """
}

test "the largest counts add up, and are written with commas" {
  files = samples.files(
    "Art,1st,1000",
    "Drawing,Art,1st,\nPainting,Art,1st,",
    "Fall,Drawing,4294967295\nFall,Painting,4294967295",
  )
  text = report_on("2027-06-15", files)
  expect text.contains("Students without a book: 8,589,933,590 of 8,589,934,590\n")
  expect text.contains("  Drawing   Art (1st)  4,294,967,295   4,294,966,795\n")
  expect text.ends_with(
    "Order 8,589,933,590 copies in all:\n  Book              Copies\n  Art (1st)  8,589,933,590\n"
  )
}

test "a name can't send escapes to the terminal" {
  files = samples.files(
    "A\u{1b}[2J,1st,0",
    "B\u{1b},A\u{1b}[2J,1st,\nC\u{1b},A\u{1b}[2J,1st,",
    "Fall,B\u{1b},1",
  )
  expect not report_on("2027-06-15", files).contains("\u{1b}")
}
