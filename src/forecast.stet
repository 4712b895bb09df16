// Puts the titles' plans together, for each term that's still to come.
part specs/order, proofs/purchases

import time { Date }
import ./calendar { Term }
import ./continuing_hand_out { ContinuingRow }
import ./inventory { BookId }
import ./orders { Need }
import ./school { School }
import ./title_plan { Outcome, TitlePlan, are_needs, courses_by_title }

pub data Purchase { book: BookId, copies: Int }

pub data TermForecast {
  term: Term,
  outcomes: List<Outcome>,           // if nothing is ordered
  purchases: List<Purchase>,         // on top of the earlier terms'
  one_term_hand_out: List<Outcome>,  // of the one-term classes whose titles are on the whole order
}

pub data Forecast {
  today: Date,
  begun: List<Term>,
  terms: List<TermForecast>,
  whole_order: List<Purchase>,
  continuing_hand_out: List<List<ContinuingRow>>,  // by title
}

pub fn Forecast.of(school: School, today: Date) -> Forecast {
  // The terms that have begun are left out, and no others.
  claim result.begun + result.terms.map(each => each.term) == school.calendar.terms
  claim every term in result.begun { term.starts < today }
  claim every each in result.terms { each.term.starts >= today }

  // The continuing hand-out has a permitted book for every continuing student.
  claim result.continuing_hand_out.size == school.inventory.titles.size
  claim every title, handed in result.continuing_hand_out {
    continuing_hand_out.is_complete(
      handed,
      school.courses,
      courses_by_title(school)[title],
      result.begun.size,
    )
  }

  // If that hand-out is followed, the order gives every student a book in every term, and has no
  // copy that could be left off.
  claim every title in 0..school.inventory.titles.size {
    any needs: List<Need> {
      are_needs(needs, school, today, title, result.begun.size, result.continuing_hand_out[title])
        and is_right_order(result, title, school.inventory.titles[title].editions.size, needs)
    }
  }

  claim every each in result.whole_order { is_for_short_course(each.book, result.terms, school) }
  claim names_real_books(result.whole_order, school)
  claim every term in result.terms { names_real_books(term.purchases, school) }

  terms = school.calendar.terms
  first = terms.find_where(term => term.starts >= today) else terms.size
  plans = title_plan.plan_titles(school, today, first)
  coming = List.filled_by(terms.size - first, at => forecast_term(terms[first + at], at, plans))
  whole_order = purchases_between(plans, 0, coming.size)
  if not are_for_short_courses(whole_order, coming, school) {
    panic("an edition is ordered for no short course")
  }

  forecast = Forecast {
    today,
    begun: copy terms[..first],
    terms: coming,
    whole_order,
    continuing_hand_out: plans.map(plan => plan.continuing_hand_out),
  }

  prove every title in 0..school.inventory.titles.size {
    are_needs(
      plans[title].needs,
      school,
      today,
      title,
      forecast.begun.size,
      forecast.continuing_hand_out[title],
    )
      and is_right_order(
        forecast,
        title,
        school.inventory.titles[title].editions.size,
        plans[title].needs,
      )
  } by {
    purchases_follow_plan(
      forecast,
      title,
      school.inventory.titles[title].editions.size,
      plans[title],
    )
  }

  forecast
}

// `at` is the term's position among those that are still to come.
fn forecast_term(term: Term, at: Size, plans: [TitlePlan]) -> TermForecast {
  proved require every plan in plans {
    at < plan.needs.size
      and plan.bought.size == plan.needs.size + 1
      and orders.is_enough(plan.bought[at + 1], plan.needs[at])
  }

  // Its purchases are what all the titles buy for this term.
  claim result.term == term and is_listed_up_to(result.purchases, plans, at, at + 1, plans.size, 0)

  var outcomes = List<Outcome>(), one_term_hand_out = List<Outcome>()
  for plan in plans {
    outcomes.append(plan.outcomes(at))
    one_term_hand_out.append(plan.one_term_hand_out(at))
  }

  TermForecast {
    term,
    outcomes: in_course_order(outcomes),
    purchases: purchases_between(plans, at, at + 1),
    one_term_hand_out: in_course_order(one_term_hand_out),
  }
}

fn in_course_order(take outcomes: List<Outcome>) -> List<Outcome> {
  outcomes.sort_by(outcome => outcome.course)
  outcomes
}

// What's bought for the coming terms from `start` up to `end`, in the order of books.csv's titles.
fn purchases_between(plans: [TitlePlan], start: Size, end: Size) -> List<Purchase> {
  claim every title, plan in plans {
    every edition in 0..edition_count_at(plan, end) {
      copies_in(result, title, edition) == max(growth(plan, start, end, edition), 0)
    }
  }

  claim every each in result {
    each.copies > 0
      and each.book.title < plans.size
      and each.book.edition < edition_count_at(plans[each.book.title], end)
  }

  var purchases = List<Purchase>()
  for title, plan in plans {
    for edition, after in plan.bought[end] {
      invariant is_listed_up_to(purchases, plans, start, end, title, edition)

      copies = after - plan.bought[start][edition]
      if copies > 0 {
        purchases.push(Purchase { book: BookId { title, edition }, copies })
      }
    }
  }

  purchases
}

fn are_for_short_courses(purchases: [Purchase], terms: [TermForecast], school: School) -> Bool {
  claim if result {
    every each in purchases { is_for_short_course(each.book, terms, school) }
  }

  var wanted = Set<BookId>()
  for term in terms {
    for outcome in term.outcomes {
      invariant every book in wanted { is_for_short_course(book, terms, school) }

      if outcome.without_book <= 0 { continue }
      required = school.courses[outcome.course].requires
      wanted.add(required)
      if school.inventory.replacement(required) is some(newer) { wanted.add(newer) }
    }
  }

  purchases.all(each => wanted.has(each.book))
}
