// Says what a title needs in each term, from the school's records, for the claims on its order.
part of title_plan

// For each term from `first` on, `needs` has the title's available copies, all its one-term classes
// and then the copies that continuing classes have in that term.
pub spec fn are_needs(
  needs: [Need],
  school: School,
  today: Date,
  title: Int,
  first: Int,
  handed: [ContinuingRow],
) -> Bool {
  0 <= first
    and first + needs.size == school.calendar.terms.size
    and every at, need in needs { is_need(need, school, today, title, first + at, handed) }
}

spec fn is_need(
  need: Need,
  school: School,
  today: Date,
  title: Int,
  term: Int,
  handed: [ContinuingRow],
) -> Bool {
  book = school.inventory.titles.get(title) else return false
  dates = school.calendar.terms.get(term) else return false
  courses = courses_using(school.courses, title)
  held = handed.filter(row => row.class.first <= term <= row.class.last)
  need.stock.size == book.editions.size
    and (every at, edition in book.editions {
      need.stock[at] == edition.available(today, dates.starts)
    })
    and need.demands.size == courses.size + held.size
    and every at, demand in need.demands {
      if at < courses.size {
        school.courses.get(courses[at]) is some(course)
          and demand.students == course.one_term_students(term)
          and demand.required == course.requires.edition
          and demand.also_accepts == course.also_accepts
      } else {
        row = held[at - courses.size]
        demand.students == row.copies
          and demand.required == row.edition
          and demand.also_accepts.size == 0
      }
    }
}

spec fn courses_using(courses: [school.Course], title: Int) -> [Int] {
  range_list(0, courses.size).filter(at => uses_title(courses, at, title))
}

spec fn uses_title(courses: [school.Course], at: Int, title: Int) -> Bool {
  courses.get(at) is some(course) and course.requires.title == title
}
