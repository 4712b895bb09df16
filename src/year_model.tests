// One title's coming terms, with continuing classes, and slow checks that are written from the
// rules. Many plans are equally good, so these judge a plan and don't make one.
import random { Rng }
import ./model { SmallCourse }
import ./orders { Need }
import ./plan { Continuing }

// `stock` and `courses` are by term. `courses` counts the continuing classes' students too.
pub data Year {
  stock: List<List<Size>>,
  courses: List<List<SmallCourse>>,
  classes: List<Continuing>,
  replaced_by: List<Size?>,
}

// The copies that each course has in one term, by course and then edition.
pub type Given = List<List<Int>>

// It has about as many copies as students, and a few more as loans come back.
pub fn Year.random(edit rng: Rng, min_terms: Int = 2) -> Year {
  term_count = min_terms + rng.below(3)
  edition_count = 2 + rng.below(3)
  rules = List.filled_by(2 + rng.below(4), _ => SmallCourse {
    students: 0,
    required: rng.below(edition_count),
    accepts: model.random_accepts(edit rng, edition_count),
  })

  var year = Year {
    stock: [],
    courses: List.filled(term_count, rules),
    classes: [],
    replaced_by: List<Size?>.filled(edition_count, none),
  }

  var shelf = List.filled_by(edition_count, _ => Size(rng.below(7)))
  for _ in 0..term_count {
    year.stock.push(shelf)
    shelf[rng.below(edition_count)] += rng.below(2)
  }

  for course in 0..rules.size {
    var first = 0
    while first < term_count {
      last = if rng.below(2) == 0 { first } else { first + rng.below(term_count - first) }
      students = rng.below(6)
      for term in first..=last { year.courses[term][course].students = students }
      if last > first {
        year.classes.push(Continuing { course, first, last, students: u32(students) })
      }

      first = last + 1
    }
  }

  year
}

// The same year without the courses that permit this edition.
pub fn Year.without_users_of(self, edition: Int) -> Year {
  var year = copy self
  year.classes.retain(class => not @courses[0][class.course].can_use(edition))
  for edit courses in year.courses {
    for edit course in courses {
      if course.can_use(edition) { course.students = 0 }
    }
  }

  year
}

pub fn Year.needs(self) -> List<Need> {
  List.filled_by(@stock.size, term => Need {
    stock: @stock[term],
    demands: @one_term(term).map(course => course.demand()),
  })
}

fn Year.running(self, term: Int) -> List<Continuing> {
  @classes.filter(class => class.first <= term <= class.last)
}

// The courses, without the continuing classes' students.
fn Year.one_term(self, term: Int) -> List<SmallCourse> {
  var courses = copy @courses[term]
  for class in @running(term) { courses[class.course].students = 0 }
  courses
}

// The number of books that each course would have, if those that aren't kept were spread fairly.
pub fn Year.fair_shares(self, given: [Given], term: Int) -> List<Int> {
  var stock = copy @stock[term], courses = copy @courses[term], kept = courses.map(_ => 0)
  for class in @running(term) {
    if class.first == term { continue }
    for edition, copies in given[term - 1][class.course] {
      stock[edition] -= copies
      courses[class.course].students -= copies
      kept[class.course] += copies
    }
  }

  shares = model.fair_shares_after(kept, stock, courses)
  List.filled_by(kept.size, course => kept[course] + shares[course])
}

// Continuing students keep their copies, and the other copies serve as many students as possible.
// The one-term classes have no substitute that they could do without.
pub fn Year.expect_right_sharing(self, given: [Given]) {
  for class in @classes {
    for term in class.first..class.last {
      for edition, copies in given[term][class.course] {
        expect copies <= given[term + 1][class.course][edition]
      }
    }
  }

  var substitutes = 0
  for term, rows in given {
    expect rows.sum(row => row.sum()) == @fair_shares(given, term).sum()
    for course in 0..rows.size { substitutes += @substitutes(given, term, course) }
  }

  expect @fewest_substitutes(given) == substitutes
}

// A continuing student's other edition, from the term in which the student gets a book.
data Change { class: Continuing, first: Int, from: Int, to: Int }

fn Year.changes(self, given: [Given]) -> List<Change> {
  var changes = List<Change>()
  for class in @classes {
    for first in class.first..=class.last {
      for from, copies in given[first][class.course] {
        before = if first == class.first { 0 } else { given[first - 1][class.course][from] }
        for to in 0..@stock[0].size {
          if copies > before and to != from and @courses[first][class.course].can_use(to) {
            changes.push(Change { class, first, from, to })
          }
        }
      }
    }
  }

  changes
}

fn changed(take given: List<Given>, change: Change) -> List<Given> {
  for term in change.first..=change.class.last {
    given[term][change.class.course][change.from] -= 1
    given[term][change.class.course][change.to] += 1
  }

  given
}

// What the continuing classes leave in each term, or none if they have more than there is.
fn Year.left_over(self, given: [Given]) -> List<List<Size>>? {
  var stock = copy @stock
  for term, rows in given {
    for class in @running(term) {
      for edition, copies in rows[class.course] {
        stock[term][edition] = try Size.of(stock[term][edition] - copies)
      }
    }
  }

  stock
}

// Each term's one-term students who go without, if their books are handed out afresh.
fn Year.least_short(self, given: [Given]) -> List<Int>? {
  stock = try @left_over(given)
  List.filled_by(stock.size, term => model.unavoidable_shortage(stock[term], @one_term(term)))
}

// The substitutes in all the terms, if each one-term class is handed as many books afresh.
fn Year.fewest_substitutes(self, given: [Given]) -> Int? {
  var total = 0
  for term, stock in try @left_over(given) {
    var served = copy @courses[term]
    for course, row in given[term] { served[course].students = row.sum() }
    for class in @running(term) {
      total += @substitutes(given, term, class.course)
      served[class.course].students = 0
    }

    if model.unavoidable_shortage(stock, served) > 0 { return none }
    total += model.fewest_substitutes(stock, served, served.map(course => Int(course.students)))
  }

  total
}

fn Year.substitutes(self, given: [Given], term: Int, course: Int) -> Int {
  given[term][course].sum() - given[term][course][@courses[term][course].required]
}

pub fn Year.expect_no_better_edition(self, given: [Given]) {
  short = @least_short(given) else panic("a copy has two students")
  fewest = @fewest_substitutes(given) else panic("a copy has two students")
  for change in @changes(given) {
    other = changed(copy given, change)
    other_short = @least_short(other) else continue
    expect other_short == short or any term, count in other_short { count > short[term] }
    if @fewest_substitutes(other) is some(count) { expect count >= fewest }
  }
}

// `shown` is the forecast with no order. `hand_out` is by class and then edition, and `bought` has
// the copies that have come by each term.
pub fn Year.expect_right_order(self, shown: [Given], hand_out: [List<Int>], bought: [List<Size>]) {
  given = @following(hand_out)
  expect @buying(bought).serves_all(given)
  @buying(bought).expect_no_better_edition(given)

  // No copy comes before the term that needs it.
  for term, copies in bought {
    for edition, count in copies {
      if count == if term == 0 { 0 } else { bought[term - 1][edition] } { continue }
      var later = copy bought
      later[term][edition] -= 1
      expect not @buying(later).serves_all(given)
    }
  }

  order = bought[bought.size - 1]
  wanted = @required_by_short_courses(shown)
  for edition, count in order {
    if count == 0 { continue }
    expect wanted.any(required => required == edition or @replaced_by[required] == edition)
    var fewer = copy order
    fewer[edition] -= 1
    expect not @can_do_with(fewer, given)
    if @replaced_by[edition] is none { continue }
    others = model.exchanging_one(order, edition, @replaced_by, wanted)
    if @can_do_with(others[0], given) or others.any(other => @is_enough(other, given)) {
      expect @could_order_nothing()
    }
  }

  expect (order.sum() == 0) == wanted.is_empty()
  if wanted.is_empty() {
    for at, class in @classes { expect hand_out[at] == shown[class.first][class.course] }
  }
}

fn Year.is_enough(self, order: List<Size>, given: [Given]) -> Bool {
  @buying(List.filled(given.size, order)).serves_all(given)
}

// The order serves everyone, if need be by giving one continuing student another edition.
fn Year.can_do_with(self, order: List<Size>, given: [Given]) -> Bool {
  @is_enough(order, given)
    or @changes(given).any(change => @is_enough(order, changed(copy given, change)))
}

// Tries every hand-out, a student at a time. A class takes its editions in order, from `lowest` on.
pub fn Year.could_order_nothing(self, lowest: Int = 0) -> Bool {
  if any term, stock in @stock { model.unavoidable_shortage(stock, @courses[term]) > 0 } {
    return false
  }

  at = @classes.find_where(class => class.students > 0) else return true
  class = @classes[at]
  for edition in lowest..@stock[0].size {
    if not @courses[class.first][class.course].can_use(edition) { continue }
    if @stock[class.first..class.last + 1].any(stock => stock[edition] == 0) { continue }
    var rest = copy self
    rest.classes[at].students -= 1
    for term in class.first..=class.last {
      rest.stock[term][edition] -= 1
      rest.courses[term][class.course].students -= 1
    }

    if rest.could_order_nothing(if class.students > 1 { edition } else { 0 }) { return true }
  }

  false
}

// Every student has a book. The one-term classes' editions mean nothing, as the checks choose
// afresh.
fn Year.following(self, hand_out: [List<Int>]) -> List<Given> {
  var given = @courses.map(courses => courses.map(course => List.filled(1, Int(course.students))))
  for at, class in @classes {
    expect hand_out[at].sum() == class.students
    for edition, copies in hand_out[at] {
      expect copies == 0 or @courses[class.first][class.course].can_use(edition)
    }

    for term in class.first..=class.last { given[term][class.course] = hand_out[at] }
  }

  given
}

fn Year.buying(self, bought: [List<Size>]) -> Year {
  var year = copy self
  for term, copies in bought {
    for edition, count in copies { year.stock[term][edition] += count }
  }

  year
}

fn Year.serves_all(self, given: [Given]) -> Bool { @least_short(given)?.sum() == 0 }

fn Year.required_by_short_courses(self, given: [Given]) -> List<Size> {
  var editions = List<Size>()
  for term, courses in @courses {
    for at, course in courses {
      if given[term][at].sum() < course.students { editions.push_unique(course.required) }
    }
  }

  editions
}

// Only a term that chooses a continuing student's edition for later terms may depart from the fair
// shares. Even then, once some continuing classes are set aside, the rest share fairly.
pub fn Year.expect_fair(self, given: [Given]) {
  for term in 0..given.size {
    if @is_fair_without(0, given, term) { continue }
    expect @changes(given).any(change => change.first == term and change.class.last > term)
    expect any set in 0..(1 << @running(term).size) { @is_fair_without(set, given, term) }
  }
}

// `set` has a bit for each continuing class that runs in the term.
fn Year.is_fair_without(self, set: Int, given: [Given], term: Int) -> Bool {
  var rest = copy self, served = given[term].map(row => row.sum())
  for at, class in @running(term) {
    if (set >> at) % 2 == 0 { continue }
    for edition, copies in given[term][class.course] { rest.stock[term][edition] -= copies }
    rest.classes.retain(other => other != class)
    rest.courses[term][class.course].students = 0
    served[class.course] = 0
  }

  served == rest.fair_shares(given, term)
}
