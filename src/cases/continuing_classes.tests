// Which copies continuing classes get and keep, from a school's files to its report.
import ../samples { forecast_on, ordered, report_on, shortages, year_of }

test "a continuing class counts in each of its terms" {
  files = samples.files("Art,1st,2", "Drawing,Art,1st,", "Fall,Drawing,5,Spring", has_through: true)
  expect shortages(forecast_on("2027-06-15", files)) == [[3], [3]]
}

test "a year-long class keeps its copies, and the order serves it from the start" {
  files = year_of(
    books: "Biology,5th,40",
    courses: "Biology,Biology,5th,\nEcology,Biology,5th,",
    enrollment: "Fall,Biology,30,Spring\nFall,Ecology,30,\nWinter,Ecology,20,Winter\nSpring,Ecology,50,",
  )
  expect report_on("2027-06-15", files) == """
    Textbook forecast as of 2027-06-15
    Shortages are what would happen if nothing were ordered.

    == Fall: 2027-09-01 to 2027-12-17 ==

    Students without a book: 20 of 60
      Course   Requires       Students  Without a book
      Biology  Biology (5th)        30              10
      Ecology  Biology (5th)        30              10

    Stock of the titles that are short:
      Book           Owned  Damaged  Overdue  Due too late  Available
      Biology (5th)     40        0        0             0         40

    Order 20 copies, to arrive before 2027-09-01:
      Book           Copies
      Biology (5th)      20

    Hand out to continuing classes, counting the order:
      Course   Through  Book           Copies
      Biology  Spring   Biology (5th)      30

    == Winter: 2028-01-10 to 2028-03-10 ==

    Students without a book: 10 of 50
      Course   Requires       Students  Without a book
      Biology  Biology (5th)        30               6
      Ecology  Biology (5th)        20               4

    Stock of the titles that are short:
      Book           Owned  Damaged  Overdue  Due too late  Available
      Biology (5th)     40        0        0             0         40

    Nothing more to order: the earlier terms' orders cover this one.

    == Spring: 2028-03-20 to 2028-05-26 ==

    Students without a book: 40 of 80
      Course   Requires       Students  Without a book
      Biology  Biology (5th)        30               6
      Ecology  Biology (5th)        50              34

    Stock of the titles that are short:
      Book           Owned  Damaged  Overdue  Due too late  Available
      Biology (5th)     40        0        0             0         40

    Order 20 copies, to arrive before 2028-03-20:
      Book           Copies
      Biology (5th)      20

    == All terms ==

    Order 40 copies in all:
      Book           Copies
      Biology (5th)      40

    """
}

test "a class isn't moved to another edition in its second term" {
  files = samples.files(
    books: "Algebra,2nd,20\nAlgebra,3rd,20",
    courses: "Algebra I,Algebra,3rd,2nd\nHonors Algebra,Algebra,3rd,\nAlgebra Review,Algebra,2nd,",
    enrollment: "Fall,Algebra I,20,Spring\nFall,Honors Algebra,20,\nSpring,Algebra Review,12,",
    has_through: true,
  )
  expect report_on("2027-06-15", files) == """
    Textbook forecast as of 2027-06-15
    Shortages are what would happen if nothing were ordered.

    == Fall: 2027-09-01 to 2027-12-17 ==

    Students without a book: 0 of 40

    Courses that would use another edition:
      Course     Book           Copies
      Algebra I  Algebra (2nd)      20

    Nothing to order.

    Hand out to continuing classes, counting the order:
      Course     Through  Book           Copies
      Algebra I  Spring   Algebra (2nd)      20

    == Spring: 2028-01-10 to 2028-05-26 ==

    Students without a book: 12 of 32
      Course          Requires       Students  Without a book
      Algebra Review  Algebra (2nd)        12              12

    Stock of the titles that are short:
      Book           Owned  Damaged  Overdue  Due too late  Available
      Algebra (2nd)     20        0        0             0         20
      Algebra (3rd)     20        0        0             0         20

    Courses that would use another edition:
      Course     Book           Copies
      Algebra I  Algebra (2nd)      20

    Order 12 copies, to arrive before 2028-01-10:
      Book           Copies
      Algebra (2nd)      12

    == All terms ==

    Order 12 copies in all:
      Book           Copies
      Algebra (2nd)      12

    """
}

test "a student who is short at first gets a copy that comes back from loan" {
  files = year_of(
    books: "Biology,4th,6\nBiology,5th,20",
    courses: "Biology,Biology,5th,4th\nEcology,Biology,5th,",
    enrollment: "Fall,Biology,24, winter\nSpring,Ecology,22,",
    loans: List.filled_by(5, at => "Biology,5th,B-{at + 1},2027-12-17").join("\n"),
    damaged: "Biology,5th,B-9",
  )
  expect report_on("2027-06-15", files) == """
    Textbook forecast as of 2027-06-15
    Shortages are what would happen if nothing were ordered.

    == Fall: 2027-09-01 to 2027-12-17 ==

    Students without a book: 4 of 24
      Course   Requires       Students  Without a book
      Biology  Biology (5th)        24               4

    Stock of the titles that are short:
      Book           Owned  Damaged  Overdue  Due too late  Available
      Biology (4th)      6        0        0             0          6
      Biology (5th)     20        1        0             5         14

    Courses that would use another edition:
      Course   Book           Copies
      Biology  Biology (4th)       6

    Order 4 copies, to arrive before 2027-09-01:
      Book           Copies
      Biology (5th)       4

    Hand out to continuing classes, counting the order:
      Course   Through  Book           Copies
      Biology  Winter   Biology (4th)       6
      Biology  Winter   Biology (5th)      18

    == Winter: 2028-01-10 to 2028-03-10 ==

    Students without a book: 0 of 24

    Courses that would use another edition:
      Course   Book           Copies
      Biology  Biology (4th)       6

    Nothing to order.

    == Spring: 2028-03-20 to 2028-05-26 ==

    Students without a book: 3 of 22
      Course   Requires       Students  Without a book
      Ecology  Biology (5th)        22               3

    Stock of the titles that are short:
      Book           Owned  Damaged  Overdue  Due too late  Available
      Biology (4th)      6        0        0             0          6
      Biology (5th)     20        1        0             0         19

    Nothing more to order: the earlier terms' orders cover this one.

    == All terms ==

    Order 4 copies in all:
      Book           Copies
      Biology (5th)       4

    """
}

test "a class takes a substitute from the start, to spare a stricter course later" {
  files = samples.files(
    books: "Algebra,2nd,25\nAlgebra,3rd,25",
    courses: "Algebra I,Algebra,3rd,2nd\nAlgebra Review,Algebra,3rd,2nd\nHonors Algebra,Algebra,3rd,",
    enrollment: "Fall,Algebra I,25,Spring\nFall,Algebra Review,25,\nSpring,Honors Algebra,15,",
    has_through: true,
  )
  expect report_on("2027-06-15", files) == """
    Textbook forecast as of 2027-06-15
    Shortages are what would happen if nothing were ordered.

    == Fall: 2027-09-01 to 2027-12-17 ==

    Students without a book: 0 of 50

    Courses that would use another edition:
      Course          Book           Copies
      Algebra I       Algebra (2nd)      15
      Algebra Review  Algebra (2nd)      10

    Nothing to order.

    Hand out to continuing classes, counting the order:
      Course     Through  Book           Copies
      Algebra I  Spring   Algebra (2nd)      15
      Algebra I  Spring   Algebra (3rd)      10

    == Spring: 2028-01-10 to 2028-05-26 ==

    Students without a book: 0 of 40

    Courses that would use another edition:
      Course     Book           Copies
      Algebra I  Algebra (2nd)      15

    Nothing to order.

    == All terms ==

    Nothing to order.

    """
}

test "the copies that a switch frees are spread fairly" {
  files = samples.files(
    "Art,1st,6\nArt,2nd,10",
    "Drawing,Art,2nd,1st\nPainting,Art,2nd,\nPottery,Art,2nd,",
    "Fall,Drawing,10,Spring\nSpring,Painting,20,\nSpring,Pottery,10,",
    has_through: true,
  )
  expect shortages(forecast_on("2027-06-15", files)) == [[0], [0, 16, 8]]
}

// Fairly spread, the fall's shortages would be 5, 5, 0 and 0, and Painting would be short in
// spring.
test "easing a later term comes before spreading an earlier one fairly" {
  files = samples.files(
    "Art,1st,10\nArt,2nd,10",
    "Drawing,Art,2nd,1st\nPainting,Art,2nd,\nPottery,Art,1st,\nWeaving,Art,1st,",
    "Fall,Drawing,10,Spring\nFall,Painting,10,\nFall,Pottery,6,\nFall,Weaving,4,\nSpring,Painting,10,",
    has_through: true,
  )
  expect shortages(forecast_on("2027-06-15", files)) == [[5, 0, 3, 2], [0, 0]]
}

test "a class takes a substitute to spare a continuing class that starts later" {
  scale = each(1, 100_000_000)
  files = samples.files(
    "Art,1st,{4 * scale}\nArt,2nd,{10 * scale}",
    "Drawing,Art,2nd,1st\nPainting,Art,2nd,",
    "Fall,Drawing,{10 * scale},Winter\nWinter,Painting,{10 * scale},Spring",
    terms: samples.three_terms,
    has_through: true,
  )
  forecast = forecast_on("2027-06-15", files)
  expect shortages(forecast) == [[0], [0, 6 * scale], [0]]
  expect ordered(forecast) == [0, 6 * scale, 0]
}

// Sketching's one student is always first in line for a 2nd edition, so each time the spring is
// spread, there's one more that Drawing can save a substitute with.
test "switching and spreading come to agree, even at one student a round" {
  many = each(100, 1_000_000_000)
  files = samples.files(
    "Art,1st,{3 * many}\nArt,2nd,{2 * many}",
    "Drawing,Art,2nd,1st\nPottery,Art,2nd,1st\nSketching,Art,2nd,1st\nPainting,Art,2nd,\nWeaving,Art,1st,",
    "Fall,Drawing,{many},Spring\nFall,Pottery,{3 * many},\nSpring,Sketching,1,\n"
      + "Spring,Painting,{4 * many},\nSpring,Weaving,{4 * many},",
    terms: samples.three_terms,
    has_through: true,
  )
  expect shortages(forecast_on("2027-06-15", files)) == [[0, 0], [0], [0, 0, 3 * many + 1, many]]
}

test "a class is handed an edition that has to be bought anyway, so that its own needn't be" {
  files = year_of(
    books: "Art,1st,0\nArt,2nd,0",
    courses: "Drawing,Art,2nd,1st\nPainting,Art,1st,",
    enrollment: "Fall,Drawing,9,Winter\nSpring,Painting,6,",
  )
  text = report_on("2027-06-15", files)
  expect text.contains("Winter   Art (1st)       6\n  Drawing  Winter   Art (2nd)       3\n")
  expect text.contains("Order 9 copies in all:")
}

test "a copy isn't brought forward just to save a substitute" {
  files = year_of(
    books: "Art,1st,9\nArt,2nd,0",
    courses: "Drawing,Art,2nd,1st\nPainting,Art,2nd,",
    enrollment: "Fall,Drawing,9,Winter\nSpring,Painting,6,",
  )
  text = report_on("2027-06-15", files)
  expect text.contains("  Drawing  Winter   Art (1st)       9\n")
  expect text.contains("Order 6 copies, to arrive before 2028-03-20:")
}
