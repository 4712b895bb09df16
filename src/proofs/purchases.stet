// Why the purchases add up to the copies that each title's plan has bought.
part of forecast

spec fn bought_after(plan: TitlePlan, terms: Int, edition: Int) -> Int {
  if plan.bought.get(terms) is some(bought) { bought.get(edition) else 0 } else { 0 }
}

spec fn edition_count_at(plan: TitlePlan, terms: Int) -> Int {
  if plan.bought.get(terms) is some(bought) { bought.size } else { 0 }
}

spec fn growth(plan: TitlePlan, start: Int, end: Int, edition: Int) -> Int {
  bought_after(plan, end, edition) - bought_after(plan, start, edition)
}

// The purchases are those of the books that come before this one.
spec fn is_listed_up_to(
  purchases: [Purchase],
  plans: [TitlePlan],
  start: Int,
  end: Int,
  next_title: Int,
  next_edition: Int,
) -> Bool {
  (every title, plan in plans {
    every edition in 0..edition_count_at(plan, end) {
      is_done = title < next_title or (title == next_title and edition < next_edition)
      copies_in(purchases, title, edition)
        == if is_done { max(growth(plan, start, end, edition), 0) } else { 0 }
    }
  })
    and every each in purchases {
      each.copies > 0
        and each.book.title < plans.size
        and each.book.edition < edition_count_at(plans[each.book.title], end)
    }
}

spec fn lists_growth(
  terms: [TermForecast],
  title: Int,
  edition_count: Int,
  plan: TitlePlan,
) -> Bool {
  every at, term in terms {
    every edition in 0..edition_count {
      copies_in(term.purchases, title, edition) == max(growth(plan, at, at + 1, edition), 0)
    }
  }
}

proof fn arrived_is_bought(
  terms: [TermForecast],
  title: Int,
  edition_count: Int,
  plan: TitlePlan,
  count: Int,
) {
  require orders.is_schedule(plan.bought, plan.needs, edition_count)
  require plan.needs.size == terms.size, 0 <= count <= terms.size
  require lists_growth(terms, title, edition_count, plan)
  claim arrived(terms[..count], title, edition_count) == plan.bought[count]
  decreases count

  if count > 0 {
    arrived_is_bought(terms, title, edition_count, plan, count - 1)
    prove every edition in 0..edition_count {
      copies_under(terms[..count], title, edition) == plan.bought[count][edition]
    } by {
      prove copies_under(terms[..count - 1], title, edition)
        == arrived(terms[..count - 1], title, edition_count)[edition]
    }
  }
}

proof fn purchases_follow_plan(
  forecast: Forecast,
  title: Int,
  edition_count: Int,
  plan: TitlePlan,
) {
  require orders.is_schedule(plan.bought, plan.needs, edition_count)
  require plan.needs.size == forecast.terms.size
  require lists_growth(forecast.terms, title, edition_count, plan)
  require every edition in 0..edition_count {
    copies_in(forecast.whole_order, title, edition)
      == max(growth(plan, 0, plan.needs.size, edition), 0)
  }

  claim is_right_order(forecast, title, edition_count, plan.needs)

  prove every count in 0..=plan.needs.size {
    arrived(forecast.terms[..count], title, edition_count) == plan.bought[count]
  } by {
    arrived_is_bought(forecast.terms, title, edition_count, plan, count)
  }
}
