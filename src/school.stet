// Reads the courses and their enrollment, and ties all six files together.
import csv
import unicode { name_key }
import ./calendar { Calendar }
import ./inventory { BookId, Inventory }
import ./sheets { Name, Place, Sheet }

pub data Files {
  books: Sheet,
  loans: Sheet,
  damaged: Sheet,
  terms: Sheet,
  courses: Sheet,
  enrollment: Sheet,
}

data CourseRow { course: Name, title: Name, edition: Name, also_accepts: Text }
data EnrollmentRow { term: Name, course: Name, students: u32, through: Text }

CourseRow is csv.Csv
EnrollmentRow is csv.Csv

// The same students take a course in each term from `first` to `last`, which are positions in the
// calendar.
pub data Class { first: Size, last: Size, students: u32 }

pub fn Class.is_continuing(self) -> Bool { @first != @last }

pub fn Class.runs_in(self, term: Int) -> Bool { @first <= term <= @last }

// `also_accepts` has editions of the required book's title. No two of the classes share a term.
pub data Course {
  name: Text,
  requires: BookId,
  also_accepts: List<Size>,
  classes: List<Class> = [],
}

pub fn Course.permits(self, book: BookId) -> Bool {
  book == @requires or (book.title == @requires.title and @also_accepts.has(book.edition))
}

pub fn Course.class_in(self, term: Int) -> Class? {
  @classes.first_where(class => class.runs_in(term))
}

pub fn Course.one_term_students(self, term: Int) -> u32 {
  claim result == 0 or any class in @classes {
    class.first == term and class.last == term and class.students == result
  }

  // A one-term class that has the term to itself is never missed.
  claim every class in @classes {
    is_alone = every other in @classes { other == class or not (other.first <= term <= other.last) }
    if class.first == term and class.last == term and is_alone { result == class.students }
  }

  if @class_in(term) is some(class) and not class.is_continuing() { class.students } else { 0 }
}

pub data School { inventory: Inventory, calendar: Calendar, courses: List<Course> }

pub fn School.read(files: Files) -> School {
  stock = Inventory.read(files.books, files.loans, files.damaged)
  terms = Calendar.read(files.terms)

  var courses = Map<Text, Course>()
  for (place, row) in files.courses.rows<CourseRow>() {
    key = name_key(row.course)
    if courses.has(key) { fail place.mistake("{row.course} is listed twice") }
    courses[key] = read_course(stock, place, row)
  }

  for (place, row) in files.enrollment.rows<EnrollmentRow>(optional: ["through"]) {
    class = read_class(terms, place, row)
    edit course =
      courses.get(name_key(row.course)) else fail place.mistake("{row.course} isn't in courses.csv")
    for term in class.first..=class.last {
      if course.class_in(term) is none { continue }
      name = if term == class.first { row.term } else { terms.terms[term].name }
      fail place.mistake("{row.course} is listed twice for {name}")
    }

    course.classes.push(class)
  }

  School { inventory: stock, calendar: terms, courses: courses.values() }
}

fn read_course(stock: Inventory, place: Place, row: CourseRow) -> Course {
  requires = stock.find(place, row.title, row.edition)
  var also_accepts = List<Size>()
  for name in row.also_accepts.split(';') {
    if name.is_blank() { continue }
    edition = stock.find(place, row.title, name.trim()).edition
    if edition != requires.edition { also_accepts.push_unique(edition) }
  }

  Course { name: row.course, requires, also_accepts }
}

fn read_class(terms: Calendar, place: Place, row: EnrollmentRow) -> Class {
  first = terms.find(row.term) else fail place.mistake("{row.term} isn't in terms.csv")
  if unicode.trim(row.through).is_empty() {
    return Class { first, last: first, students: row.students }
  }

  last = terms.find(row.through) else fail place.mistake("{row.through} isn't in terms.csv")
  if last < first {
    fail place.mistake("a class can't start in {row.term} and end in {row.through}")
  }

  Class { first, last, students: row.students }
}
