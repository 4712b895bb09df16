// Says what a right order is, in terms of the purchases that the report prints.
part of forecast

spec fn is_right_order(forecast: Forecast, title: Int, edition_count: Int, needs: [Need]) -> Bool {
  whole =
    range_list(0, edition_count).map(edition => copies_in(forecast.whole_order, title, edition))
  needs.size == forecast.terms.size
    and (every at, need in needs {
      before = arrived(forecast.terms[..at], title, edition_count)
      after = arrived(forecast.terms[..at + 1], title, edition_count)
      orders.is_enough(after, need) and orders.is_needed_by(before, after, need)
    })
    and whole == arrived(forecast.terms, title, edition_count)
    and orders.has_no_spare(whole, needs)
}

// The copies of each of a title's editions that are ordered under these terms.
spec fn arrived(terms: [TermForecast], title: Int, edition_count: Int) -> [Int] {
  range_list(0, edition_count).map(edition => copies_under(terms, title, edition))
}

spec fn copies_under(terms: [TermForecast], title: Int, edition: Int) -> Int {
  terms.sum(term => copies_in(term.purchases, title, edition))
}

spec fn copies_in(purchases: [Purchase], title: Int, edition: Int) -> Int {
  purchases.sum(each => if each.book.title == title and each.book.edition == edition {
    each.copies
  } else {
    0
  })
}

// Some term shows a course short that requires this book, or one that it replaces.
spec fn is_for_short_course(book: BookId, terms: [TermForecast], school: School) -> Bool {
  any term in terms {
    any outcome in term.outcomes {
      outcome.without_book > 0
        and school.courses.get(outcome.course) is some(course)
        and is_or_replaces(book, course.requires, school)
    }
  }
}

spec fn is_or_replaces(book: BookId, other: BookId, school: School) -> Bool {
  book == other
    or (book.title == other.title
      and school.inventory.titles.get(other.title) is some(title)
      and title.editions.get(other.edition) is some(edition)
      and edition.replaced_by == book.edition)
}

spec fn names_real_books(purchases: [Purchase], school: School) -> Bool {
  every each in purchases {
    each.copies > 0
      and school.inventory.titles.get(each.book.title) is some(title)
      and each.book.edition < title.editions.size
  }
}
