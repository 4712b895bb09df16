// Lays a forecast out for the clerk to read.
import printf
import time { Date }
import unicode { Align }
import ./forecast { Forecast, Purchase, TermForecast }
import ./continuing_hand_out { ContinuingRow }
import ./inventory { BookId }
import ./school { Course, School }
import ./title_plan { Outcome }

pub fn render(school: School, forecast: Forecast) -> Text {
  var sections: List<Text> = [introduction(school, forecast)]
  handed = forecast.continuing_hand_out.flat_map(rows => rows).sorted_by(row => row.course)
  var ordered_titles = Set<Size>()
  for at, term in forecast.terms {
    advice = advice_for(term, short_titles(school, term), ordered_titles)
    starting = handed.filter(row => row.class.first == forecast.begun.size + at)
    sections.append(term_sections(school, term, forecast.today, advice, starting))
    for purchase in term.purchases { ordered_titles.add(purchase.book.title) }
  }

  sections.append(whole_order(school, forecast.whole_order))
  sections.push(out_of_print(school, forecast))
  sections.filter(section => not section.is_empty()).join("\n")
}

fn introduction(school: School, forecast: Forecast) -> Text {
  var text = line("Textbook forecast as of {forecast.today}")
  text += line("Shortages are what would happen if nothing were ordered.")
  for term in forecast.begun {
    text += line("{term.name} is left out, as it has already begun.")
  }

  running = courses_with_students(forecast)
  first_coming = forecast.begun.size
  for at, course in school.courses {
    if course.class_in(first_coming) is some(class) and class.first < first_coming {
      through = school.calendar.terms[class.last].name
      text += line("{course.name} is left out through {through}, as its class has already begun.")
    } else if not running.has(at) {
      text += line("{course.name} has no students in any coming term.")
    }
  }

  text
}

fn courses_with_students(forecast: Forecast) -> Set<Size> {
  Set.of(forecast.terms.flat_map(term => term.outcomes.map(outcome => outcome.course)))
}

// What the clerk has to do about a term's order.
type Advice = order(copies: Int) | earlier_orders_cover | hand_out_covers | nobody_is_short

// `short` has the term's short titles, and `ordered_earlier` those that an earlier term orders.
fn advice_for(term: TermForecast, short: Set<Size>, ordered_earlier: Set<Size>) -> Advice {
  copies = term.purchases.sum(purchase => purchase.copies)
  if copies > 0 { return :order(copies) }
  if short.is_empty() { return :nobody_is_short }
  if ordered_earlier.has_any(short) { :earlier_orders_cover } else { :hand_out_covers }
}

fn Advice.wording(self, term_start: Date) -> Text {
  match self {
    :order(copies) => "Order {count_copies(copies)}, to arrive before {term_start}:"
    :earlier_orders_cover => "Nothing more to order: the earlier terms' orders cover this one."
    :hand_out_covers => "Nothing to order yet: following the hand-out covers this term."
    :nobody_is_short => "Nothing to order."
  }
}

// `starting` has the rows of the continuing classes that start in this term.
fn term_sections(
  school: School,
  forecast: TermForecast,
  today: Date,
  advice: Advice,
  starting: [ContinuingRow],
) -> List<Text> {
  term = forecast.term
  students = forecast.outcomes.sum(outcome => outcome.students)
  short = forecast.outcomes.sum(outcome => outcome.without_book)
  [
    line("== {term.name}: {term.starts} to {term.ends} =="),
    line("Students without a book: {short.with_commas()} of {students.with_commas()}")
      + short_courses(school, forecast),
    titled("Stock of the titles that are short:", short_stock(school, forecast, today)),
    titled("Courses that would use another edition:", substitutes(school, forecast)),
    line(advice.wording(term.starts)) + purchase_table(school, forecast.purchases),
    titled(
      "Hand out to continuing classes, counting the order:",
      continuing_table(school, starting),
    ),
    titled("Hand out to one-term classes, counting the order:", one_term_table(school, forecast)),
  ]
}

fn short_courses(school: School, forecast: TermForecast) -> Text {
  rows = forecast.outcomes.filter(outcome => outcome.without_book > 0).map(outcome => {
    course = school.courses[outcome.course]
    numbered_row(
      [course.name, book_name(school, course.requires)],
      [outcome.students, outcome.without_book],
    )
  })

  tabulate(["Course", "Requires"], ["Students", "Without a book"], rows)
}

fn short_titles(school: School, forecast: TermForecast) -> Set<Size> {
  var titles = Set<Size>()
  for outcome in forecast.outcomes {
    if outcome.without_book > 0 { titles.add(school.courses[outcome.course].requires.title) }
  }

  titles
}

fn short_stock(school: School, forecast: TermForecast, today: Date) -> Text {
  var rows = List<List<Text>>()
  starts = forecast.term.starts
  for title in short_titles(school, forecast) {
    for at, edition in school.inventory.titles[title].editions {
      rows.push(
        numbered_row(
          [book_name(school, BookId { title, edition: at })],
          [
            edition.owned,
            edition.count_listed(:damaged, today, starts),
            edition.count_listed(:overdue, today, starts),
            edition.count_listed(:due_too_late, today, starts),
            edition.available(today, starts),
          ],
        )
      )
    }
  }

  tabulate(["Book"], ["Owned", "Damaged", "Overdue", "Due too late", "Available"], rows)
}

fn substitutes(school: School, forecast: TermForecast) -> Text {
  books_given(school, forecast.outcomes, (course, edition) => edition != course.requires.edition)
}

fn one_term_table(school: School, forecast: TermForecast) -> Text {
  books_given(school, forecast.one_term_hand_out, (course, _) => not course.also_accepts.is_empty())
}

// `is_listed` is asked about a course and one of its editions.
fn books_given(school: School, outcomes: [Outcome], is_listed: fn(Course, Size) -> Bool) -> Text {
  var rows = List<List<Text>>()
  for outcome in outcomes {
    course = school.courses[outcome.course]
    for edition, copies in outcome.given {
      if copies == 0 or not is_listed(course, edition) { continue }
      book = BookId { title: course.requires.title, edition }
      rows.push(numbered_row([course.name, book_name(school, book)], [copies]))
    }
  }

  tabulate(["Course", "Book"], ["Copies"], rows)
}

fn continuing_table(school: School, handed: [ContinuingRow]) -> Text {
  rows = handed.map(row => {
    course = school.courses[row.course]
    book = BookId { title: course.requires.title, edition: row.edition }
    through = school.calendar.terms[row.class.last].name
    numbered_row([course.name, through, book_name(school, book)], [row.copies])
  })

  tabulate(["Course", "Through", "Book"], ["Copies"], rows)
}

fn whole_order(school: School, purchases: [Purchase]) -> List<Text> {
  total = purchases.sum(purchase => purchase.copies)
  advice = if total == 0 { "Nothing to order." } else { "Order {count_copies(total)} in all:" }
  [line("== All terms =="), line(advice) + purchase_table(school, purchases)]
}

// Names the courses that permit a replaced edition on the order, but not its replacement.
fn out_of_print(school: School, forecast: Forecast) -> Text {
  running = courses_with_students(forecast)
  var text = ""
  for Purchase { book, .. } in forecast.whole_order {
    replacement = school.inventory.replacement(book) else continue
    for at, course in school.courses {
      if not course.permits(book) or course.permits(replacement) or not running.has(at) { continue }
      text += line(
        "{book_name(school, book)} is out of print, "
          + "but {course.name} doesn't accept {book_name(school, replacement)}."
      )
    }
  }

  text
}

fn purchase_table(school: School, purchases: [Purchase]) -> Text {
  rows = purchases.map(each => numbered_row([book_name(school, each.book)], [each.copies]))
  tabulate(["Book"], ["Copies"], rows)
}

fn book_name(school: School, book: BookId) -> Text {
  title = school.inventory.titles[book.title]
  inventory.describe(title.name, title.editions[book.edition].name)
}

fn count_copies(count: Int) -> Text { count.with_noun("copy", "copies") }

// Names come from the files, so they may hold line breaks or terminal escapes.
fn line(text: Str) -> Text { "{printf.replace_control_chars(text)}\n" }

fn titled(heading: Str, body: Str) -> Text {
  if body.is_empty() { "" } else { line(heading) + body }
}

fn numbered_row(names: [Text], numbers: [Int]) -> List<Text> {
  names + numbers.map(number => number.with_commas())
}

// Returns nothing if there are no rows.
fn tabulate(name_headings: [Text], number_headings: [Text], rows: [List<Text>]) -> Text {
  if rows.is_empty() { return "" }
  alignments = name_headings.map(_ => Align.left) + number_headings.map(_ => Align.right)
  laid_out = unicode.format_table([name_headings + number_headings] + rows, alignments)
  laid_out.lines().map(row => "  {row}\n").join("")
}
