import random
import ./model { Few, SmallCourses }
import ./random_school { RandomSchool }
import ./samples { forecast_on, ordered, shortages }
import ./sheets { Sheet }

test "a loan that misses one term counts toward the next" {
  files = samples.files(
    "Art,1st,2",
    "Drawing,Art,1st,",
    "Fall,Drawing,2\nSpring,Drawing,2",
    loans: "Art,1st,a,2027-09-01",
  )
  forecast = forecast_on("2027-06-15", files)
  expect shortages(forecast) == [[1], [0]]
  expect ordered(forecast) == [1, 0]
}

test "another title's copies are no help, and courses keep their order" {
  files = samples.files(
    "Math,1st,99\nArt,1st,2",
    "Drawing,Art,1st,\nSums,Math,1st,",
    "Fall,Sums,5\nFall,Drawing,5",
  )
  expect shortages(forecast_on("2027-06-15", files)) == [[3, 0], []]
}

test "a term is forecast until its first day is over" {
  files = samples.files("Art,1st,2", "Drawing,Art,1st,", "Fall,Drawing,9\nSpring,Drawing,3")
  expect shortages(forecast_on("2027-09-01", files)) == [[7], [1]]
  expect shortages(forecast_on("2027-09-02", files)) == [[1]]
  expect ordered(forecast_on("2027-09-02", files)) == [1]
}

// The forecast is made on 2027-06-15, for terms that start on 2027-09-01 and 2028-01-10.
table Loan  | due: Str     | is_back: [Bool; 2] {
  not_lent  | ""           | [true, true]
  overdue   | "2027-06-14" | [false, false]
  summer    | "2027-08-31" | [true, true]
  first_day | "2027-09-01" | [false, true]
  next_year | "2028-01-10" | [false, false]
}

data OneCopy { edition: model.EditionNumber, is_damaged: Bool, loan: Loan }

fn files_of(copies: [OneCopy], courses: [model.SmallCourse], spring: [Few]) -> school.Files {
  var books = "", loans = "", damaged = "", listed = "", enrollment = ""
  for edition in 0..model.edition_count {
    books.add("Art,e{edition},{copies.count(each => each.edition == edition)}\n")
  }

  for number, each in copies {
    if each.is_damaged { damaged.add("Art,e{each.edition},{number}\n") }
    if each.loan is not :not_lent { loans.add("Art,e{each.edition},{number},{each.loan.due}\n") }
  }

  for at, course in courses {
    accepted = course.demand().also_accepts.map(edition => "e{edition}").join(";")
    listed.add("c{at},Art,e{course.required},{accepted}\n")
    enrollment.add("Fall,c{at},{course.students}\nSpring,c{at},{spring[at]}\n")
  }

  samples.files(books, listed, enrollment, loans, damaged)
}

test "from the files on, a forecast matches a model that counts copies one by one" (
  copies: List<OneCopy>,
  fall: SmallCourses,
  spring: [Few; 6],
) {
  forecast = forecast_on("2027-06-15", files_of(copies, fall, spring))
  var bought = List.filled(model.edition_count, 0)
  for term in 0..2 {
    stock: List<Size> = List.filled_by(
      model.edition_count,
      edition => copies.count(
        each => each.edition == edition and not each.is_damaged and each.loan.is_back[term]
      ),
    )
    var courses = copy fall[..]
    if term == 1 {
      for at in 0..courses.size { courses[at].students = spring[at] }
    }

    var expected = List<(Int, Int)>()
    for at, served in model.fair_shares(stock, courses) {
      if courses[at].students > 0 { expected.push((at, courses[at].students - served)) }
    }

    expect forecast.terms[term].outcomes.map(each => (Int(each.course), each.without_book))
      == expected
    for purchase in forecast.terms[term].purchases {
      bought[purchase.book.edition] += purchase.copies
    }

    restocked = List.filled_by(stock.size, edition => Size(stock[edition] + bought[edition]))
    expect model.unavoidable_shortage(restocked, courses) == 0
  }
}

fn forecast_for(written: [Sheet], today: Int) -> Forecast {
  [books, loans, damaged, terms, courses, enrollment] = written else panic("there are six files")
  files = school.Files { books, loans, damaged, terms, courses, enrollment }
  forecast_on("{random_school.date(today)}", files)
}

fn Forecast.purchases_of(self, title: Int) -> List<List<Purchase>> {
  @terms.map(term => term.purchases.filter(each => each.book.title == title))
}

test "marking editions changes no shortage, and no other title's order or hand-out" (seed: u64) {
  var rng = random.new(seed)
  plain = RandomSchool(edit rng, may_continue: each(false, true))
  marked = plain.marked(edit rng)
  var files = plain.files(edit rng)
  before = forecast_for(files, plain.today)

  // Only books.csv is written again, since the order in `also_accepts` can break a tie.
  files[0] = marked.files(edit rng)[0]
  after = forecast_for(files, plain.today)
  expect after.terms.map(term => term.outcomes) == before.terms.map(term => term.outcomes)
  for title, editions in marked.replaced_by {
    if editions.any(newer => newer is not none) { continue }
    expect after.purchases_of(title) == before.purchases_of(title)
    expect after.continuing_hand_out[title] == before.continuing_hand_out[title]
  }
}
