// Builds a school's files, its forecast or a title's plan from just what a test cares about.
import time { Date }
import ./allocation { Demand }
import ./forecast { Forecast }
import ./orders { Need }
import ./plan { Continuing, Plan }
import ./report
import ./resharing
import ./school { Files, School }
import ./sheets { Sheet }

pub const one_term = "Fall,2027-09-01,2027-12-17"

const two_terms = "Fall,2027-09-01,2027-12-17\nSpring,2028-01-10,2028-05-26"

pub const three_terms =
  "Fall,2027-09-01,2027-12-17\nWinter,2028-01-10,2028-03-10\nSpring,2028-03-20,2028-05-26"

pub fn files(
  books: Str,
  courses: Str,
  enrollment: Str,
  loans: Str = "",
  damaged: Str = "",
  terms: Str = two_terms,
  has_through: Bool = false,
  has_replaced_by: Bool = false,
) -> Files {
  columns = if has_through { "term,course,students,through" } else { "term,course,students" }
  book_columns = if has_replaced_by {
    "title,edition,copies,replaced_by"
  } else {
    "title,edition,copies"
  }

  Files {
    books: Sheet { name: "books.csv", text: "{book_columns}\n{books}" },
    loans: Sheet { name: "loans.csv", text: "title,edition,copy,due\n{loans}" },
    damaged: Sheet { name: "damaged.csv", text: "title,edition,copy\n{damaged}" },
    terms: Sheet { name: "terms.csv", text: "term,starts,ends\n{terms}" },
    courses: Sheet { name: "courses.csv", text: "course,title,edition,also_accepts\n{courses}" },
    enrollment: Sheet { name: "enrollment.csv", text: "{columns}\n{enrollment}" },
  }
}

// A school with three terms, whose enrollment has the column `through`.
pub fn year_of(
  books: Str,
  courses: Str,
  enrollment: Str,
  loans: Str = "",
  damaged: Str = "",
) -> Files {
  files(books, courses, enrollment, loans, damaged, three_terms, has_through: true)
}

pub fn sheets_of(files: Files) -> List<Sheet> {
  [files.books, files.loans, files.damaged, files.terms, files.courses, files.enrollment]
}

pub fn forecast_on(today: Str, files: Files) -> Forecast {
  Forecast.of(School.read(files), Date.read(today) else panic("not a date"))
}

pub fn report_on(today: Str, files: Files) -> Text {
  report.render(School.read(files), forecast_on(today, files))
}

// Leaves out the tables of what happens if nothing is ordered.
pub fn advice_on(files: Files) -> Text {
  left_out = ["Textbook forecast", "Students", "Stock", "Courses"]
  sections = report_on("2027-06-15", files).split_text("\n\n")
  sections.filter(section => not left_out.any(start => section.starts_with(start))).join("\n\n")
}

// The students without a book, by term and then course.
pub fn shortages(forecast: Forecast) -> List<List<Int>> {
  forecast.terms.map(term => term.outcomes.map(outcome => outcome.without_book))
}

// The copies that are ordered under each term.
pub fn ordered(forecast: Forecast) -> List<Int> {
  forecast.terms.map(term => term.purchases.sum(each => each.copies))
}

// The first course's class of 30 lasts through all the terms, beside one-term classes of these
// sizes.
pub fn plan_beside(stock: Size, others: [u32]) -> Plan {
  needs = others.map(students => Need {
    stock: [stock],
    demands: [Demand { students: 0, required: 0 }, Demand { students, required: 0 }],
  })

  resharing.first_plan(needs, [
    Continuing { course: 0, first: 0, last: others.size - 1, students: 30 },
  ])
}
