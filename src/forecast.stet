// Applies the rules to every title in every term that's still to come.
import time { Date }
import ./allocation { Demand }
import ./calendar { Term }
import ./inventory { BookId }
import ./orders { Need }
import ./school { School }
import ./sharing

// What a course gets if nothing is ordered. `course` is its position in `School.courses`, and
// `given` has the copies of each edition of its title.
pub data Outcome { course: Size, students: Int, without_book: Int, given: List<Int> }

pub data Purchase { book: BookId, copies: Int }

// `purchases` are on top of the earlier terms'.
pub data TermForecast { term: Term, outcomes: List<Outcome> = [], purchases: List<Purchase> = [] }

pub data Forecast { today: Date, begun: List<Term>, terms: List<TermForecast> }

pub fn Forecast.of(school: School, today: Date) -> Forecast {
  terms = school.calendar.terms
  first = terms.count(term => term.starts < today)
  var forecast = Forecast {
    today,
    begun: copy terms[..first],
    terms: terms[first..].map(term => TermForecast { term }),
  }

  var users = List.filled(school.inventory.titles.size, List<Size>())
  for at, course in school.courses { users[course.requires.title].push(at) }
  for title, courses in users { forecast.add_title(school, title, courses) }
  for edit term in forecast.terms { term.outcomes.sort_by(outcome => outcome.course) }
  forecast
}

// No course can use another title's copies, so each title is worked out alone.
fn Forecast.add_title(edit self, school: School, title: Size, courses: [Size]) {
  editions = school.inventory.titles[title].editions
  needs = List.filled_by(@terms.size, at => Need {
    stock: editions.map(edition => edition.available(@today, @terms[at].term.starts)),
    demands: courses.map(course => demand(school.courses[course], @begun.size + at)),
  })

  bought = orders.schedule(needs, editions.size)
  for at, need in needs {
    books = sharing.share_out(need.stock, need.demands)
    for row, course in courses {
      students = need.demands[row].students
      if students == 0 { continue }
      without_book = books.without_book(row)
      @terms[at].outcomes.push(Outcome { course, students, without_book, given: books.given[row] })
    }

    for edition, before in bought[at] {
      copies = bought[at + 1][edition] - before
      if copies > 0 {
        @terms[at].purchases.push(Purchase { book: BookId { title, edition }, copies })
      }
    }
  }
}

fn demand(course: school.Course, term: Size) -> Demand {
  Demand {
    students: course.students.get(term) else 0,
    required: course.requires.edition,
    also_accepts: course.also_accepts,
  }
}
