// Reads the courses and their enrollment, and ties all six files together.
import csv
import unicode { name_key }
import ./calendar { Calendar }
import ./inventory { BookId, Inventory }
import ./sheets { Name, Place, Sheet }

pub data Files {
  books: Sheet,
  loans: Sheet,
  damaged: Sheet,
  terms: Sheet,
  courses: Sheet,
  enrollment: Sheet,
}

data CourseRow { course: Name, title: Name, edition: Name, also_accepts: Text }
data EnrollmentRow { term: Name, course: Name, students: u32 }

CourseRow is csv.Csv
EnrollmentRow is csv.Csv

// `also_accepts` has editions of the required book's title. `students` is by the term's position,
// and lacks the terms that the course doesn't run in.
pub data Course {
  name: Text,
  requires: BookId,
  also_accepts: List<Size>,
  students: Map<Size, u32> = Map(),
}

pub data School { inventory: Inventory, calendar: Calendar, courses: List<Course> }

pub fn School.read(files: Files) -> School {
  stock = Inventory.read(files.books, files.loans, files.damaged)
  terms = Calendar.read(files.terms)

  var courses = Map<Text, Course>()
  for (place, row) in files.courses.rows<CourseRow>() {
    key = name_key(row.course)
    if courses.has(key) { fail place.mistake("{row.course} is listed twice") }
    courses[key] = read_course(stock, place, row)
  }

  for (place, row) in files.enrollment.rows<EnrollmentRow>() {
    term = terms.find(row.term) else fail place.mistake("{row.term} isn't in terms.csv")
    edit course =
      courses.get(name_key(row.course)) else fail place.mistake("{row.course} isn't in courses.csv")
    if course.students.has(term) {
      fail place.mistake("{row.course} is listed twice for {row.term}")
    }

    course.students[term] = row.students
  }

  School { inventory: stock, calendar: terms, courses: courses.values() }
}

fn read_course(stock: Inventory, place: Place, row: CourseRow) -> Course {
  requires = stock.find(place, row.title, row.edition)
  var also_accepts = List<Size>()
  for name in row.also_accepts.split(';') {
    if name.is_blank() { continue }
    edition = stock.find(place, row.title, name.trim()).edition
    if edition != requires.edition { also_accepts.push_unique(edition) }
  }

  Course { name: row.course, requires, also_accepts }
}
