// Lists the editions that the clerk gives to one title's continuing classes.
import ./allocation { Demand }
import ./plan { Continuing }
import ./school { Class, Course }

// The copies of one edition that a class is handed. `course` is a position in `School.courses`.
pub data ContinuingRow { course: Size, class: Class, edition: Size, copies: u32 }

// Once they have their copies, these students can use no other edition.
pub fn ContinuingRow.demand(self) -> Demand { Demand { students: @copies, required: @edition } }

// The continuing classes that haven't begun, of the courses at the positions `users`. They're
// numbered as in a plan, whose terms start at `first`.
pub fn classes_of(courses: [Course], users: [Size], first: Size) -> List<Continuing> {
  var classes = List<Continuing>()
  for course, user in users {
    for class in courses[user].classes {
      if not class.is_continuing() or class.first < first { continue }
      classes.push(Continuing {
        course,
        first: class.first - first,
        last: class.last - first,
        students: class.students,
      })
    }
  }

  classes
}

// `copies` has a count of each edition for each of `classes_of`'s classes.
pub fn list(
  courses: [Course],
  users: [Size],
  first: Size,
  copies: [List<Int>],
) -> List<ContinuingRow> {
  claim is_complete(result, courses, users, first)

  var rows = List<ContinuingRow>()
  for at, each in classes_of(courses, users, first) {
    class = Class { first: first + each.first, last: first + each.last, students: each.students }
    for edition, count in copies[at] {
      if count == 0 { continue }
      rows.push(ContinuingRow { course: users[each.course], class, edition, copies: u32(count) })
    }
  }

  if not is_complete(rows, courses, users, first) { panic("a student has no permitted book") }
  rows
}

// Each student of a continuing class that hasn't begun is handed one copy, of a permitted edition.
pub fn is_complete(rows: [ContinuingRow], courses: [Course], users: [Size], first: Int) -> Bool {
  rows.all(row => users.has(row.course) and is_permitted(row, courses[row.course], first))
    and users.all(user => courses[user].classes.all(class => {
      class.first < first
        or class.first == class.last
        or copies_for(rows, user, class) == class.students
    }))
}

fn is_permitted(row: ContinuingRow, course: Course, first: Int) -> Bool {
  row.copies > 0
    and first <= row.class.first < row.class.last
    and course.classes.has(row.class)
    and (row.edition == course.requires.edition or course.also_accepts.has(row.edition))
}

fn copies_for(rows: [ContinuingRow], course: Size, class: Class) -> Int {
  rows.sum(row => if row.course == course and row.class == class { Int(row.copies) } else { 0 })
}
