// Plans each title's coming terms and its order. No course can use another title's copies, so each
// title is worked out alone.
part specs/needs

import time { Date }
import ./allocation { Allocation, Demand }
import ./continuing { Outlook }
import ./continuing_hand_out { ContinuingRow }
import ./orders { Need }
import ./school { School }
import ./sharing

// What a course gets in a term. `course` is its position in `School.courses`, and `given` has the
// copies of each edition of its title.
pub data Outcome { course: Size, students: Int, without_book: Int, given: List<Int> }

// `courses` has the positions of the courses that use the title. Terms are counted from the first
// that's still to come.
pub data TitlePlan {
  courses: List<Size>,
  unordered: List<Allocation>,  // by term, if nothing is ordered
  continuing_hand_out: List<ContinuingRow>,
  needs: List<Need>,         // by term, if that hand-out is followed
  bought: List<List<Size>>,  // the copies of each edition after 0, 1, 2 and so on of the terms
}

pub fn plan_titles(school: School, today: Date, first: Size) -> List<TitlePlan> {
  proved require first <= school.calendar.terms.size
  claim result.size == school.inventory.titles.size
  claim every title, plan in result {
    continuing_hand_out.is_complete(
      plan.continuing_hand_out,
      school.courses,
      courses_by_title(school)[title],
      first,
    )
      and are_needs(plan.needs, school, today, title, first, plan.continuing_hand_out)
      and orders.is_schedule(plan.bought, plan.needs, school.inventory.titles[title].editions.size)
  }

  var plans = List<TitlePlan>()
  for title, courses in courses_by_title(school) {
    plans.push(plan_title(school, today, title, courses, first))
  }

  plans
}

fn plan_title(school: School, today: Date, title: Size, courses: [Size], first: Size) -> TitlePlan {
  proved require first <= school.calendar.terms.size, title < school.inventory.titles.size
  proved require courses == courses_using(school.courses, title)
  claim continuing_hand_out.is_complete(result.continuing_hand_out, school.courses, courses, first)
  claim are_needs(result.needs, school, today, title, first, result.continuing_hand_out)
  claim orders.is_schedule(
    result.bought,
    result.needs,
    school.inventory.titles[title].editions.size,
  )

  edition_count = school.inventory.titles[title].editions.size
  replaced_by = school.inventory.titles[title].editions.map(edition => edition.replaced_by)
  one_term = needs_from(school, today, title, courses, first, [])
  classes = continuing_hand_out.classes_of(school.courses, courses, first)
  if classes.is_empty() {
    unordered = one_term.map(need => sharing.share_out(need.stock, need.demands))
    bought = orders.schedule(one_term, replaced_by, orders.wanted_in(unordered))
    handed = continuing_hand_out.list(school.courses, courses, first, [])
    return TitlePlan { courses, unordered, continuing_hand_out: handed, needs: one_term, bought }
  }

  outlook = Outlook.of(one_term, classes, replaced_by)
  handed = continuing_hand_out.list(school.courses, courses, first, outlook.continuing_hand_out)
  needs = needs_from(school, today, title, courses, first, handed)
  bought = orders.schedule_within(outlook.order, needs, edition_count)
  TitlePlan { courses, unordered: outlook.unordered, continuing_hand_out: handed, needs, bought }
}

pub fn courses_by_title(school: School) -> List<List<Size>> {
  claim result.size == school.inventory.titles.size
  claim every title, courses in result { courses == courses_using(school.courses, title) }

  var users = List.filled(school.inventory.titles.size, List<Size>())
  for at, course in school.courses {
    invariant every title, courses in users {
      courses == range_list(0, at).filter(each => uses_title(school.courses, each, title))
    }

    users[course.requires.title].push(at)
  }

  users
}

fn needs_from(
  school: School,
  today: Date,
  title: Size,
  courses: [Size],
  first: Size,
  handed: [ContinuingRow],
) -> List<Need> {
  proved require first <= school.calendar.terms.size
  proved require courses == courses_using(school.courses, title)
  claim are_needs(result, school, today, title, first, handed)

  List.filled_by(
    school.calendar.terms.size - first,
    at => need_in(school, today, title, courses, first + at, handed),
  )
}

fn need_in(
  school: School,
  today: Date,
  title: Size,
  courses: [Size],
  term: Size,
  handed: [ContinuingRow],
) -> Need {
  claim if courses == courses_using(school.courses, title) {
    is_need(result, school, today, title, term, handed)
  }

  starts = school.calendar.terms[term].starts
  held = handed.filter(row => row.class.runs_in(term))
  Need {
    stock: school.inventory.titles[title].editions.map(edition => edition.available(today, starts)),
    demands: courses.map(course => demand(school.courses[course], term))
      + held.map(row => row.demand()),
  }
}

fn demand(course: school.Course, term: Size) -> Demand {
  Demand {
    students: course.one_term_students(term),
    required: course.requires.edition,
    also_accepts: course.also_accepts,
  }
}

// What the courses get in a coming term if nothing is ordered.
pub fn TitlePlan.outcomes(self, term: Size) -> List<Outcome> {
  outcomes_of(@courses, @unordered[term])
}

// What the one-term classes get, counting the order. It's empty if the title isn't ordered.
pub fn TitlePlan.one_term_hand_out(self, term: Size) -> List<Outcome> {
  proved require term < @needs.size, @bought.size == @needs.size + 1
  proved require orders.is_enough(@bought[term + 1], @needs[term])

  if @bought[@needs.size].sum() == 0 { return [] }
  outcomes_of(@courses, orders.share_out_with(@bought[term + 1], @needs[term]))
}

// `books` begins with a row for each of the courses.
fn outcomes_of(courses: [Size], books: Allocation) -> List<Outcome> {
  var outcomes = List<Outcome>()
  for row, course in courses {
    students = books.demands[row].students
    if students == 0 { continue }
    without_book = books.without_book(row)
    outcomes.push(Outcome { course, students, without_book, given: books.given[row] })
  }

  outcomes
}
