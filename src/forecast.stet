// Applies the rules to every title in every term that's still to come.
part specs/needs, specs/order, proofs/purchases

import time { Date }
import ./allocation { Allocation, Demand }
import ./calendar { Term }
import ./continuing { Outlook }
import ./continuing_hand_out { ContinuingRow }
import ./inventory { BookId }
import ./orders { Need }
import ./school { School }
import ./sharing

// What a course gets in a term. `course` is its position in `School.courses`, and `given` has the
// copies of each edition of its title.
pub data Outcome { course: Size, students: Int, without_book: Int, given: List<Int> }

pub data Purchase { book: BookId, copies: Int }

pub data TermForecast {
  term: Term,
  outcomes: List<Outcome>,           // if nothing is ordered
  purchases: List<Purchase>,         // on top of the earlier terms'
  one_term_hand_out: List<Outcome>,  // of the one-term classes whose titles are on the whole order
}

pub data Forecast {
  today: Date,
  begun: List<Term>,
  terms: List<TermForecast>,
  whole_order: List<Purchase>,
  continuing_hand_out: List<List<ContinuingRow>>,  // by title
}

// No course can use another title's copies, so each title is worked out alone. `courses` has the
// positions of those that use it, and `bought` is what `orders.schedule` returned for `needs`.
// `unordered` has each term's books if nothing is ordered.
data TitlePlan {
  courses: List<Size>,
  unordered: List<Allocation>,
  handed: List<ContinuingRow>,
  needs: List<Need>,
  bought: List<List<Size>>,
}

pub fn Forecast.of(school: School, today: Date) -> Forecast {
  // The terms that have begun are left out, and no others.
  claim result.begun + result.terms.map(each => each.term) == school.calendar.terms
  claim every term in result.begun { term.starts < today }
  claim every each in result.terms { each.term.starts >= today }

  // The continuing hand-out has a permitted book for every continuing student.
  claim result.continuing_hand_out.size == school.inventory.titles.size
  claim every title, handed in result.continuing_hand_out {
    continuing_hand_out.is_complete(
      handed,
      school.courses,
      courses_by_title(school)[title],
      result.begun.size,
    )
  }

  // If that hand-out is followed, the order gives every student a book in every term, and has no
  // copy that could be left off.
  claim every title in 0..school.inventory.titles.size {
    any needs: List<Need> {
      are_needs(needs, school, today, title, result.begun.size, result.continuing_hand_out[title])
        and is_right_order(result, title, school.inventory.titles[title].editions.size, needs)
    }
  }

  claim every each in result.whole_order { is_for_short_course(each.book, result.terms, school) }
  claim names_real_books(result.whole_order, school)
  claim every term in result.terms { names_real_books(term.purchases, school) }

  terms = school.calendar.terms
  first = terms.find_where(term => term.starts >= today) else terms.size
  plans = plan_titles(school, today, first)
  coming = List.filled_by(terms.size - first, at => TermForecast {
    term: terms[first + at],
    outcomes: outcomes_in(plans, at),
    purchases: purchases_between(plans, at, at + 1),
    one_term_hand_out: outcomes_with_order(plans, at),
  })

  whole_order = purchases_between(plans, 0, coming.size)
  if not are_for_short_courses(whole_order, coming, school) {
    panic("an edition is ordered for no short course")
  }

  forecast = Forecast {
    today,
    begun: copy terms[..first],
    terms: coming,
    whole_order,
    continuing_hand_out: plans.map(plan => plan.handed),
  }

  prove every title in 0..school.inventory.titles.size {
    are_needs(
      plans[title].needs,
      school,
      today,
      title,
      forecast.begun.size,
      forecast.continuing_hand_out[title],
    )
      and is_right_order(
        forecast,
        title,
        school.inventory.titles[title].editions.size,
        plans[title].needs,
      )
  } by {
    purchases_follow_plan(
      forecast,
      title,
      school.inventory.titles[title].editions.size,
      plans[title],
    )
  }

  forecast
}

fn are_for_short_courses(purchases: [Purchase], terms: [TermForecast], school: School) -> Bool {
  claim if result {
    every each in purchases { is_for_short_course(each.book, terms, school) }
  }

  var wanted = Set<BookId>()
  for term in terms {
    for outcome in term.outcomes {
      invariant every book in wanted { is_for_short_course(book, terms, school) }

      if outcome.without_book <= 0 { continue }
      required = school.courses[outcome.course].requires
      wanted.add(required)
      if school.inventory.replacement(required) is some(newer) { wanted.add(newer) }
    }
  }

  purchases.all(each => wanted.has(each.book))
}

fn plan_titles(school: School, today: Date, first: Size) -> List<TitlePlan> {
  proved require first <= school.calendar.terms.size
  claim result.size == school.inventory.titles.size
  claim every title, plan in result {
    continuing_hand_out.is_complete(
      plan.handed,
      school.courses,
      courses_by_title(school)[title],
      first,
    )
      and are_needs(plan.needs, school, today, title, first, plan.handed)
      and orders.is_schedule(plan.bought, plan.needs, school.inventory.titles[title].editions.size)
  }

  var plans = List<TitlePlan>()
  for title, courses in courses_by_title(school) {
    plans.push(plan_title(school, today, title, courses, first))
  }

  plans
}

fn plan_title(school: School, today: Date, title: Size, courses: [Size], first: Size) -> TitlePlan {
  proved require first <= school.calendar.terms.size, title < school.inventory.titles.size
  proved require courses == courses_using(school.courses, title)
  claim continuing_hand_out.is_complete(result.handed, school.courses, courses, first)
  claim are_needs(result.needs, school, today, title, first, result.handed)
  claim orders.is_schedule(
    result.bought,
    result.needs,
    school.inventory.titles[title].editions.size,
  )

  edition_count = school.inventory.titles[title].editions.size
  replaced_by = school.inventory.titles[title].editions.map(edition => edition.replaced_by)
  one_term = needs_from(school, today, title, courses, first, [])
  classes = continuing_hand_out.classes_of(school.courses, courses, first)
  if classes.is_empty() {
    unordered = one_term.map(need => sharing.share_out(need.stock, need.demands))
    bought = orders.schedule(one_term, replaced_by, orders.wanted_in(unordered))
    handed = continuing_hand_out.list(school.courses, courses, first, [])
    return TitlePlan { courses, unordered, handed, needs: one_term, bought }
  }

  outlook = Outlook.of(one_term, classes, replaced_by)
  handed = continuing_hand_out.list(school.courses, courses, first, outlook.continuing_hand_out)
  needs = needs_from(school, today, title, courses, first, handed)
  bought = orders.schedule_within(outlook.order, needs, edition_count)
  TitlePlan { courses, unordered: outlook.unordered, handed, needs, bought }
}

fn courses_by_title(school: School) -> List<List<Size>> {
  claim result.size == school.inventory.titles.size
  claim every title, courses in result { courses == courses_using(school.courses, title) }

  var users = List.filled(school.inventory.titles.size, List<Size>())
  for at, course in school.courses {
    invariant every title, courses in users {
      courses == range_list(0, at).filter(each => uses_title(school.courses, each, title))
    }

    users[course.requires.title].push(at)
  }

  users
}

fn needs_from(
  school: School,
  today: Date,
  title: Size,
  courses: [Size],
  first: Size,
  handed: [ContinuingRow],
) -> List<Need> {
  proved require first <= school.calendar.terms.size
  proved require courses == courses_using(school.courses, title)
  claim are_needs(result, school, today, title, first, handed)

  List.filled_by(
    school.calendar.terms.size - first,
    at => need_in(school, today, title, courses, first + at, handed),
  )
}

fn need_in(
  school: School,
  today: Date,
  title: Size,
  courses: [Size],
  term: Size,
  handed: [ContinuingRow],
) -> Need {
  claim if courses == courses_using(school.courses, title) {
    is_need(result, school, today, title, term, handed)
  }

  starts = school.calendar.terms[term].starts
  held = handed.filter(row => row.class.runs_in(term))
  Need {
    stock: school.inventory.titles[title].editions.map(edition => edition.available(today, starts)),
    demands: courses.map(course => demand(school.courses[course], term))
      + held.map(row => row.demand()),
  }
}

fn demand(course: school.Course, term: Size) -> Demand {
  Demand {
    students: course.one_term_students(term),
    required: course.requires.edition,
    also_accepts: course.also_accepts,
  }
}

fn outcomes_in(plans: [TitlePlan], term: Size) -> List<Outcome> {
  var outcomes = List<Outcome>()
  for plan in plans {
    outcomes.append(outcomes_of(plan.courses, plan.unordered[term]))
  }

  outcomes.sort_by(outcome => outcome.course)
  outcomes
}

fn outcomes_with_order(plans: [TitlePlan], term: Size) -> List<Outcome> {
  proved require every plan in plans {
    term < plan.needs.size
      and plan.bought.size == plan.needs.size + 1
      and orders.is_enough(plan.bought[term + 1], plan.needs[term])
  }

  var outcomes = List<Outcome>()
  for plan in plans {
    if plan.bought[plan.needs.size].sum() == 0 { continue }
    books = orders.share_out_with(plan.bought[term + 1], plan.needs[term])
    outcomes.append(outcomes_of(plan.courses, books))
  }

  outcomes.sort_by(outcome => outcome.course)
  outcomes
}

// `books` begins with a row for each of the courses.
fn outcomes_of(courses: [Size], books: Allocation) -> List<Outcome> {
  var outcomes = List<Outcome>()
  for row, course in courses {
    students = books.demands[row].students
    if students == 0 { continue }
    without_book = books.without_book(row)
    outcomes.push(Outcome { course, students, without_book, given: books.given[row] })
  }

  outcomes
}

// What's bought for the coming terms from `start` up to `end`, in the order of books.csv's titles.
fn purchases_between(plans: [TitlePlan], start: Size, end: Size) -> List<Purchase> {
  claim every title, plan in plans {
    every edition in 0..edition_count_at(plan, end) {
      copies_in(result, title, edition) == max(growth(plan, start, end, edition), 0)
    }
  }

  claim every each in result {
    each.copies > 0
      and each.book.title < plans.size
      and each.book.edition < edition_count_at(plans[each.book.title], end)
  }

  var purchases = List<Purchase>()
  for title, plan in plans {
    for edition, after in plan.bought[end] {
      invariant is_listed_up_to(purchases, plans, start, end, title, edition)

      copies = after - plan.bought[start][edition]
      if copies > 0 {
        purchases.push(Purchase { book: BookId { title, edition }, copies })
      }
    }
  }

  purchases
}
