// Reads a printed report line by line, as the clerk would, and holds it to the slow model. Where
// the rules allow several answers, as for substitutes and the order, it checks the one that's
// there.
import ./model
import ./random_school { Course, RandomSchool, book_name, date }
import ./year_model { Given }

// The lines that are still to be read, without the blank ones. The maps have the copies of each
// edition that the tables so far gave to a course, by its name and the term.
type Page {
  lines: Deque<Text>,
  shown: Map<(Text, Int), List<Int>> = Map(),
  handed: Map<(Text, Int), List<Int>> = Map(),
  handed_for_term: Map<(Text, Int), List<Int>> = Map(),
}

fn Page.expect_line(edit self, text: Str) { expect @lines.pop_front() == text }

fn Page.has_line(edit self, text: Str) -> Bool {
  is_next = @lines.first() == text
  if is_next { _ = @lines.pop_front() }
  is_next
}

// Returns the rows of the table that comes next, if one does, with a | between the cells.
fn Page.read_table(edit self, headings: Str) -> List<Text> {
  var rows = List<Text>()
  while @lines.first() is some(line) and line.starts_with("  ") {
    rows.push(
      line.split_text("  ").filter(cell => not cell.is_blank()).map(cell => cell.trim()).join("|")
    )
    _ = @lines.pop_front()
  }

  if rows.is_empty() { return rows }
  expect rows[0] == headings and rows.size > 1
  rows.split_off(1)
}

// Takes the first row if it begins with these names, and returns its number of copies, or else 0.
fn take_copies(edit rows: List<Text>, names: Str) -> Int {
  digits = rows.first()?.strip_prefix("{names}|") else return 0
  copies = digits.to_int() else 0
  expect copies > 0
  _ = rows.remove(0)
  copies
}

// Returns the copies of each edition of each title.
fn Page.read_order(edit self, school: RandomSchool) -> List<List<Int>> {
  var rows = @read_table("Book|Copies")
  order = List.filled_by(school.copies.size, title => {
    List.filled_by(
      school.copies[title].size,
      edition => take_copies(edit rows, book_name(title, edition)),
    )
  })

  expect rows == []
  order
}

pub fn expect_right_report(school: RandomSchool, report: Str) {
  var page = Page { lines: Deque() }
  for line in report.lines() {
    if not line.is_empty() { page.lines.push_back(line) }
  }

  page.expect_line("Textbook forecast as of {date(school.today)}")
  page.expect_line("Shortages are what would happen if nothing were ordered.")
  var coming = List<Int>()
  for at, term in school.terms {
    if term.starts >= school.today {
      coming.push(at)
    } else {
      page.expect_line("{term.name} is left out, as it has already begun.")
    }
  }

  for course in school.courses {
    under_way = course.classes.first_where(class => class.first < coming[0] <= class.last)
    if under_way is some(class) {
      through = school.terms[class.last].name
      page.expect_line(
        "{course.name} is left out through {through}, as its class has already begun."
      )
    } else if coming.all(term => school.in_term(course, term).students == 0) {
      page.expect_line("{course.name} has no students in any coming term.")
    }
  }

  var bought = school.copies.map(editions => editions.map(_ => 0))
  var arrived = school.copies.map(_ => List<List<Size>>())
  for at in coming {
    term = school.terms[at]
    page.expect_line("== {term.name}: {date(term.starts)} to {date(term.ends)} ==")
    served = page.shares(school, at)
    short_titles = page.expect_shortages(school, at, served)
    page.expect_substitutes(school, at, served)
    page.expect_delivery(school, at, short_titles, edit bought)
    for title, copies in bought { arrived[title].push(copies.map(count => Size(count))) }
  }

  page.expect_whole_order(school, coming, bought)
  page.expect_out_of_print(school, coming, bought)
  expect not report.ends_with("\n\n")
  expect page.lines.size == 0
  for title, by_term in arrived {
    page.expect_right_year(school, title, coming, by_term)
    for at, term in coming {
      page.expect_all_served(school, title, term, by_term[at], is_ordered: bought[title].sum() > 0)
    }
  }
}

// Hands out a term's books just as the report says. Every student gets a permitted one, no copy
// serves two, and the one-term classes have as few substitutes as they could.
fn Page.expect_all_served(
  self,
  school: RandomSchool,
  title: Int,
  term: Int,
  arrived: [Size],
  is_ordered: Bool,
) {
  stock = school.stock(title, term)
  var shelf = List.filled_by(stock.size, edition => stock[edition] + arrived[edition])
  var for_one_term = copy shelf, one_term = List<model.SmallCourse>(), substitutes = 0
  for course in school.users(title) {
    class = school.in_term(course, term)
    kept = @kept_by(course, term)
    copies = kept else @one_term_books(course.name, class, term)
    expect copies.sum() == class.students
    for edition, count in copies {
      expect count == 0 or class.can_use(edition)
      shelf[edition] -= count
      if kept is not none { for_one_term[edition] -= count }
    }

    if kept is none {
      one_term.push(class)
      substitutes += class.students - copies[class.required]
    }
  }

  expect shelf.all(left => left >= 0)
  expect substitutes == model.fewest_substitutes(
    for_one_term.map(count => Size(count)),
    one_term,
    one_term.map(class => Int(class.students)),
  )

  for course in school.users(title) {
    class = school.in_term(course, term)
    has_choice = class.demand().also_accepts.size > 0 and @kept_by(course, term) is none
    expect @handed_for_term.has((course.name, term))
      == (is_ordered and has_choice and class.students > 0)
  }
}

// The copies that a course's continuing class was handed, if it has one in this term.
fn Page.kept_by(self, course: Course, term: Int) -> List<Int>? {
  class = try course.classes.first_where(each => each.first <= term <= each.last)
  @handed.get((course.name, class.first))
}

// A class that's in no hand-out gets the substitutes that are shown, and its own edition otherwise.
fn Page.one_term_books(self, course: Text, class: model.SmallCourse, term: Int) -> List<Int> {
  if @handed_for_term.get((course, term)) is some(copies) { return copies }
  var copies = copies_of(@shown, course, term)
  copies[class.required] += class.students - copies.sum()
  copies
}

fn Page.expect_right_year(
  self,
  school: RandomSchool,
  title: Int,
  coming: [Int],
  arrived: [List<Size>],
) {
  year = school.year(title)
  users = school.users(title)
  shown: List<Given> = coming.map(term => users.map(course => copies_of(@shown, course.name, term)))
  hand_out =
    year.classes.map(class => copies_of(@handed, users[class.course].name, coming[class.first]))
  year.expect_right_sharing(shown)
  year.expect_fair(shown)
  year.expect_no_better_edition(shown)
  year.expect_right_order(shown, hand_out, arrived)
}

fn copies_of(tables: Map<(Text, Int), List<Int>>, course: Text, term: Int) -> List<Int> {
  tables.get((course, term)) else panic("that table hasn't been read")
}

// The number of books that each course should get, by its name. With continuing classes, that
// depends on the editions that were chosen, so it's taken from the page and judged with the whole
// year.
fn Page.shares(self, school: RandomSchool, term: Int) -> Map<Text, Int> {
  var served = Map<Text, Int>(), ahead = copy self
  _ = ahead.lines.pop_front()
  short_rows = ahead.read_table("Course|Requires|Students|Without a book")
  for title in 0..school.copies.size {
    users = school.users(title)
    if school.year(title).classes.size > 0 {
      for course in users {
        row = short_rows.first_where(each => each.starts_with("{course.name}|"))
        short = row?.split('|').last()?.to_int() else 0
        served[course.name] = school.in_term(course, term).students - short
      }

      continue
    }

    shares =
      model.fair_shares(school.stock(title, term), users.map(each => school.in_term(each, term)))
    for at, course in users { served[course.name] = shares[at] }
  }

  served
}

// Returns the titles that are short.
fn Page.expect_shortages(
  edit self,
  school: RandomSchool,
  term: Int,
  served: Map<Text, Int>,
) -> List<Int> {
  var course_rows = List<Text>(), short_titles = List<Int>(), all_students = 0, all_short = 0
  for course in school.courses {
    students = school.in_term(course, term).students
    short = students - served[course.name]
    all_students += students
    all_short += short
    if short == 0 { continue }
    book = book_name(course.title, course.rules.required)
    course_rows.push("{course.name}|{book}|{students}|{short}")
    _ = short_titles.push_unique(course.title)
  }

  @expect_line("Students without a book: {all_short} of {all_students}")
  expect @read_table("Course|Requires|Students|Without a book") == course_rows

  var stock_rows = List<Text>()
  for title in short_titles {
    for edition in 0..school.copies[title].size {
      counts = school.stock_row(title, edition, term).map(count => "{count}")
      stock_rows.push("{book_name(title, edition)}|{counts.join("|")}")
    }
  }

  expect @has_line("Stock of the titles that are short:") == (all_short > 0)
  expect @read_table("Book|Owned|Damaged|Overdue|Due too late|Available") == stock_rows
  short_titles
}

// A course's other books are of its required edition, so the table gives the whole allocation.
fn Page.expect_substitutes(edit self, school: RandomSchool, term: Int, served: Map<Text, Int>) {
  has_heading = @has_line("Courses that would use another edition:")
  var rows = @read_table("Course|Book|Copies")
  expect has_heading == (rows.size > 0)

  var shelves = List.filled_by(
    school.copies.size,
    title => school.stock(title, term).map(copies => Int(copies)),
  )
  var substitutes = List.filled(school.copies.size, 0)
  for course in school.courses {
    edit shelf = shelves[course.title]
    var own = served[course.name], given = List<Int>()
    for edition in 0..shelf.size {
      copies = take_copies(edit rows, "{course.name}|{book_name(course.title, edition)}")
      expect copies == 0 or (course.rules.accepts[edition] and edition != course.rules.required)
      shelf[edition] -= copies
      own -= copies
      given.push(copies)
      substitutes[course.title] += copies
    }

    shelf[course.rules.required] -= own
    expect own >= 0 and shelf.all(left => left >= 0)
    given[course.rules.required] = own
    @shown[(course.name, term)] = given
  }

  expect rows == []
  for title, count in substitutes {
    if school.year(title).classes.size > 0 { continue }
    users = school.users(title)
    expect count == model.fewest_substitutes(
      school.stock(title, term),
      users.map(each => school.in_term(each, term)),
      users.map(each => served[each.name]),
    )
  }
}

// What's delivered for a term is just as many copies as it still lacks, and they serve everyone.
fn Page.expect_delivery(
  edit self,
  school: RandomSchool,
  term: Int,
  short_titles: [Int],
  edit bought: List<List<Int>>,
) {
  advice = @lines.pop_front()
  deliveries = @read_order(school)
  @expect_continuing_hand_out(school, term)
  @expect_one_term_hand_out(school, term)

  lacking = List.filled_by(bought.size, title => @short_with(school, title, term, bought[title]))
  expect advice
    == if lacking.sum() > 0 {
      "Order {count_copies(lacking.sum())}, to arrive before {date(school.terms[term].starts)}:"
    } else if short_titles.any(title => bought[title].sum() > 0) {
      "Nothing more to order: the earlier terms' orders cover this one."
    } else if short_titles.size > 0 {
      "Nothing to order yet: following the hand-out covers this term."
    } else {
      "Nothing to order."
    }

  for title, delivery in deliveries {
    expect delivery.sum() == lacking[title]
    for edition, copies in delivery { bought[title][edition] += copies }
    expect @short_with(school, title, term, bought[title]) == 0
  }
}

fn Page.expect_continuing_hand_out(edit self, school: RandomSchool, term: Int) {
  has_heading = @has_line("Hand out to continuing classes, counting the order:")
  var rows = @read_table("Course|Through|Book|Copies")
  expect has_heading == (rows.size > 0)
  for course in school.courses {
    class =
      course.classes.first_where(each => each.first == term and each.last > term) else continue
    names = "{course.name}|{school.terms[class.last].name}"
    @handed[(course.name, term)] = List.filled_by(
      school.copies[course.title].size,
      edition => take_copies(edit rows, "{names}|{book_name(course.title, edition)}"),
    )
  }

  expect rows == []
}

fn Page.expect_one_term_hand_out(edit self, school: RandomSchool, term: Int) {
  has_heading = @has_line("Hand out to one-term classes, counting the order:")
  var rows = @read_table("Course|Book|Copies")
  expect has_heading == (rows.size > 0)
  for course in school.courses {
    copies = List.filled_by(
      school.copies[course.title].size,
      edition => take_copies(edit rows, "{course.name}|{book_name(course.title, edition)}"),
    )
    if copies.sum() > 0 { @handed_for_term[(course.name, term)] = copies }
  }

  expect rows == []
}

fn Page.expect_whole_order(edit self, school: RandomSchool, coming: [Int], bought: [List<Int>]) {
  total = bought.sum(order => order.sum())
  @expect_line("== All terms ==")
  @expect_line(if total > 0 { "Order {count_copies(total)} in all:" } else { "Nothing to order." })
  expect @read_order(school) == bought

  for title, order in bought {
    for edition, copies in order {
      if copies == 0 { continue }
      requirers = school.users(title).filter(course => {
        course.rules.required == edition
          or school.replaced_by[title][course.rules.required] == edition
      })

      expect requirers.any(course => coming.any(term => school.in_term(course, term).students > 0))
      var fewer = copy order
      fewer[edition] -= 1
      expect coming.any(term => @short_with(school, title, term, fewer) > 0)
    }
  }
}

fn Page.expect_out_of_print(edit self, school: RandomSchool, coming: [Int], bought: [List<Int>]) {
  for title, order in bought {
    for edition, copies in order {
      newer = school.replaced_by[title][edition] else continue
      for course in school.users(title) {
        has_students = coming.any(term => school.in_term(course, term).students > 0)
        is_in_the_way = course.rules.can_use(edition) and not course.rules.can_use(newer)
        if copies > 0 and has_students and is_in_the_way {
          @expect_line(
            "{book_name(title, edition)} is out of print, "
              + "but {course.name} doesn't accept {book_name(title, newer)}."
          )
        }
      }
    }
  }
}

// A continuing student can only use the edition in the hand-out.
fn Page.short_with(self, school: RandomSchool, title: Int, term: Int, bought: [Int]) -> Int {
  var courses = List<model.SmallCourse>()
  for course in school.users(title) {
    if @kept_by(course, term) is some(copies) {
      for required, students in copies {
        courses.push(model.SmallCourse { students, required, accepts: [false; 4] })
      }
    } else {
      courses.push(school.in_term(course, term))
    }
  }

  stock = school.stock(title, term)
  model.unavoidable_shortage(
    List.filled_by(stock.size, edition => Size(stock[edition] + bought[edition])),
    courses,
  )
}

fn count_copies(count: Int) -> Text {
  if count == 1 { "1 copy" } else { "{count} copies" }
}
