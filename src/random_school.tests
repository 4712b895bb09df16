// A random school with several titles and terms, its files, and the plain facts about it. Dates
// are days in one fortnight, so that loans, terms and today often fall on the same one.
import random { Rng }
import time { Date }
import ./model { SmallCourse }
import ./plan { Continuing }
import ./samples
import ./sheets
import ./year_model { Year }

pub data OneCopy { is_damaged: Bool, due: Int? }
pub data Term { name: Text, starts: Int, ends: Int }

// A row of enrollment.csv.
pub data Class { first: Int, last: Int, students: Int }
pub data Course { name: Text, title: Int, rules: SmallCourse, classes: List<Class> }

// `copies[title][edition]` has every copy that the school owns. `replaced_by` is by title and
// edition too.
pub data RandomSchool {
  today: Int,
  terms: List<Term>,
  copies: List<List<List<OneCopy>>>,
  replaced_by: List<List<Size?>>,
  courses: List<Course>,
}

// Neither list is in alphabetical order. All titles use the same edition names and copy numbers.
const title_names: List<Text> = ["Math", "Art, Volume 1", "Économie"]
const edition_names: List<Text> = ["9th", "10th", "Revised", "1st"]

// Each of these is a different copy, though many look alike.
const digit_numbers: List<Text> = [
  "0", "7", "70", "707", "3141592653589793238462643383279502884197169",
  "3141592653589793238462643383279502884197168",
]

const other_numbers: List<Text> = ["a7", "a007", "7b", "07b", "7.0", "07.0", "+7", "٧", "0٧"]
pub const number_count = digit_numbers.size + other_numbers.size

// One of the ways to write a copy's number.
pub fn written_number(edit rng: Rng, number: Int) -> Text {
  digits = digit_numbers.get(number)
    else return respelled(edit rng, other_numbers[number - digit_numbers.size])

  zeros = [0, 0, 1, 2, 50][rng.below(5)]
  space = ["", " ", "\u{a0}"][rng.below(3)]
  "{space}{"0".repeat(zeros)}{digits}{space}"
}

pub fn book_name(title: Int, edition: Int) -> Text {
  "{title_names[title]} ({edition_names[edition]})"
}

pub fn date(day: Int) -> Date {
  Date.of(2027, 12, 25)?.plus_days(day) else panic("the day is out of range")
}

pub fn RandomSchool.new(edit rng: Rng, may_continue: Bool = false) -> RandomSchool {
  var terms = List<Term>(), free_day = 1
  for at in 0..1 + rng.below(4) {
    starts = free_day + rng.below(3)
    free_day = starts + 1 + rng.below(2)
    terms.push(Term { name: "Term {9 - at}", starts, ends: free_day - 1 })
  }

  copies = List.filled_by(1 + rng.below(3), _ => random_editions(edit rng, free_day))
  courses = List.filled_by(1 + rng.below(9), at => {
    title = rng.below(copies.size)
    Course {
      name: "Course {9 - at}",
      title,
      rules: random_rules(edit rng, copies[title].size),
      classes: random_classes(edit rng, terms.size, may_continue),
    }
  })

  today = rng.below(terms[terms.size / 2].starts + 2)
  replaced_by = copies.map(editions => List<Size?>.filled(editions.size, none))
  RandomSchool { today, terms, copies, replaced_by, courses }
}

// The same school, where most titles have replaced editions.
pub fn RandomSchool.marked(self, edit rng: Rng) -> RandomSchool {
  var school = copy self
  for edit editions in school.replaced_by {
    if rng.below(4) > 0 {
      editions = model.random_replacements(edit rng, editions.size)
    }
  }

  school
}

fn random_editions(edit rng: Rng, days: Int) -> List<List<OneCopy>> {
  List.filled_by(min(1 + rng.below(6), model.edition_count), _ => {
    List.filled_by(rng.below(10), _ => OneCopy {
      is_damaged: rng.below(6) == 0,
      due: if rng.below(3) == 0 { some(Int(rng.below(days))) } else { none },
    })
  })
}

fn random_classes(edit rng: Rng, term_count: Int, may_continue: Bool) -> List<Class> {
  var classes = List<Class>(), first = 0
  while first < term_count {
    last = if may_continue { first + rng.below(term_count - first) } else { first }
    if rng.below(5) > 0 { classes.push(Class { first, last, students: rng.below(7) }) }
    first = last + 1
  }

  classes
}

fn random_rules(edit rng: Rng, edition_count: Int) -> SmallCourse {
  SmallCourse {
    students: 0,
    required: rng.below(edition_count),
    accepts: model.random_accepts(edit rng, edition_count),
  }
}

// Rows are shuffled wherever their order means nothing, and names are respelled where they refer to
// another file's.
pub fn RandomSchool.files(self, edit rng: Rng) -> List<sheets.Sheet> {
  has_replaced_by = @replaced_by.any(editions => editions.any(newer => newer is not none))
  var books = "", loans = List<Text>(), damaged = List<Text>()
  for edition in 0..model.edition_count {
    for title, editions in @copies {
      copies = editions.get(edition) else continue
      books.add("\"{title_names[title]}\",{edition_names[edition]},{copies.size}")
      newer = @replaced_by[title][edition].map(at => respelled(edit rng, edition_names[at])) else ""
      books.add(if has_replaced_by { ",{newer}\n" } else { "\n" })
      first_number = rng.below(number_count)
      for at, each in copies {
        book = book_cells(edit rng, title, edition)
        number = (first_number + at) % number_count
        if each.due is some(day) {
          loans.push("{book},{written_number(edit rng, number)},{date(day)}")
        }

        if each.is_damaged { damaged.push("{book},{written_number(edit rng, number)}") }
      }
    }
  }

  has_through = @courses.any(course => course.classes.any(class => class.last > class.first))
  var courses = "", enrollment = List<Text>()
  for course in @courses {
    var accepted = List<Text>()
    for edition, is_accepted in course.rules.accepts {
      if is_accepted { accepted.push(respelled(edit rng, edition_names[edition])) }
    }

    book = book_cells(edit rng, course.title, course.rules.required)
    courses.add("{course.name},{book},{shuffled(edit rng, accepted, ";")}\n")
    for class in course.classes {
      term = respelled(edit rng, @terms[class.first].name)
      row = "{term},{respelled(edit rng, course.name)},{class.students}"
      is_blank = class.last == class.first and rng.below(2) == 0
      through = if is_blank { "" } else { respelled(edit rng, @terms[class.last].name) }
      enrollment.push(if has_through { "{row},{through}" } else { row })
    }
  }

  terms = @terms.map(term => "{term.name},{date(term.starts)},{date(term.ends)}")
  files = samples.files(
    books,
    courses,
    shuffled(edit rng, enrollment, "\n"),
    shuffled(edit rng, loans, "\n"),
    shuffled(edit rng, damaged, "\n"),
    shuffled(edit rng, terms, "\n"),
    has_through,
    has_replaced_by,
  )
  samples.sheets_of(files)
}

fn book_cells(edit rng: Rng, title: Int, edition: Int) -> Text {
  "\"{respelled(edit rng, title_names[title])}\",{respelled(edit rng, edition_names[edition])}"
}

fn respelled(edit rng: Rng, name: Str) -> Text {
  if rng.below(3) == 0 { " {name.upper_ascii()} " } else { name }
}

fn shuffled(edit rng: Rng, take parts: List<Text>, separator: Str) -> Text {
  rng.shuffle(edit parts)
  parts.join(separator)
}

// The copies that are owned, damaged, overdue, due too late and available, in that order.
pub fn RandomSchool.stock_row(self, title: Int, edition: Int, term: Int) -> List<Int> {
  copies = @copies[title][edition]
  usable = copies.filter(each => not each.is_damaged)
  due_days = usable.filter_map(each => each.due)
  overdue = due_days.count(day => day < @today)
  too_late = due_days.count(day => day >= @terms[term].starts)
  [copies.size, copies.size - usable.size, overdue, too_late, usable.size - overdue - too_late]
}

pub fn RandomSchool.stock(self, title: Int, term: Int) -> List<Size> {
  List.filled_by(@copies[title].size, edition => Size(@stock_row(title, edition, term)[4]))
}

// The courses that use a title, in the order of courses.csv.
pub fn RandomSchool.users(self, title: Int) -> List<Course> {
  @courses.filter(course => course.title == title)
}

pub fn RandomSchool.first_coming(self) -> Int { @terms.count(term => term.starts < @today) }

// A class that has begun has no students to find books for.
pub fn RandomSchool.in_term(self, course: Course, term: Int) -> SmallCourse {
  class = course.classes.first_where(each => @first_coming() <= each.first <= term <= each.last)
  SmallCourse { ..course.rules, students: class?.students else 0 }
}

pub fn RandomSchool.year(self, title: Int) -> Year {
  var year = Year { stock: [], courses: [], classes: [], replaced_by: @replaced_by[title] }

  start = @first_coming()
  for term in start..@terms.size {
    year.stock.push(@stock(title, term))
    year.courses.push(@users(title).map(course => @in_term(course, term)))
  }

  for course, user in @users(title) {
    for Class { first, last, students } in user.classes {
      if start <= first < last {
        year.classes.push(Continuing {
          course,
          first: first - start,
          last: last - start,
          students: u32(students),
        })
      }
    }
  }

  year
}

test "a stock row has one reason for each copy that doesn't count" {
  copies: List<OneCopy> = [
    OneCopy { is_damaged: true, due: 0 },
    OneCopy { is_damaged: false, due: 0 },
    OneCopy { is_damaged: false, due: 1 },
    OneCopy { is_damaged: false, due: 2 },
  ]
  terms: List<Term> = [Term { name: "Fall", starts: 2, ends: 2 }]
  school = RandomSchool { today: 1, terms, copies: [[copies]], replaced_by: [[none]], courses: [] }
  expect school.stock_row(0, 0, 0) == [4, 1, 1, 1, 1]
}
