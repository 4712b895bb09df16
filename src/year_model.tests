// One title's coming terms, with continuing classes, and slow checks that are written from the
// rules. Many plans are equally good, so these judge a plan and don't make one.
import random { Rng }
import ./model { SmallCourse }
import ./orders { Need }
import ./plan { Continuing }

// `stock` and `courses` are by term. `courses` counts the continuing classes' students too.
pub data Year {
  stock: List<List<Size>>,
  courses: List<List<SmallCourse>>,
  classes: List<Continuing>,
}

// The copies that each course has in one term, by course and then edition.
pub type Given = List<List<Int>>

// It has about as many copies as students, and a few more as loans come back.
pub fn Year.random(edit rng: Rng) -> Year {
  term_count = 2 + rng.below(3)
  edition_count = 2 + rng.below(3)
  rules = List.filled_by(2 + rng.below(4), _ => SmallCourse {
    students: 0,
    required: rng.below(edition_count),
    accepts: model.random_accepts(edit rng, edition_count),
  })

  var year = Year { stock: [], courses: List.filled(term_count, rules), classes: [] }
  var shelf = List.filled_by(edition_count, _ => Size(rng.below(7)))
  for _ in 0..term_count {
    year.stock.push(shelf)
    shelf[rng.below(edition_count)] += rng.below(2)
  }

  for course in 0..rules.size {
    var first = 0
    while first < term_count {
      last = if rng.below(2) == 0 { first } else { first + rng.below(term_count - first) }
      students = rng.below(6)
      for term in first..=last { year.courses[term][course].students = students }
      if last > first {
        year.classes.push(Continuing { course, first, last, students: u32(students) })
      }

      first = last + 1
    }
  }

  year
}

pub fn Year.needs(self) -> List<Need> {
  List.filled_by(@stock.size, term => Need {
    stock: @stock[term],
    demands: @one_term(term).map(course => course.demand()),
  })
}

fn Year.running(self, term: Int) -> List<Continuing> {
  @classes.filter(class => class.first <= term <= class.last)
}

// The courses, without the continuing classes' students.
fn Year.one_term(self, term: Int) -> List<SmallCourse> {
  var courses = copy @courses[term]
  for class in @running(term) { courses[class.course].students = 0 }
  courses
}

// The number of books that each course would have, if those that aren't kept were spread fairly.
pub fn Year.fair_shares(self, given: [Given], term: Int) -> List<Int> {
  var stock = copy @stock[term], courses = copy @courses[term], kept = courses.map(_ => 0)
  for class in @running(term) {
    if class.first == term { continue }
    for edition, copies in given[term - 1][class.course] {
      stock[edition] -= copies
      courses[class.course].students -= copies
      kept[class.course] += copies
    }
  }

  shares = model.fair_shares_after(kept, stock, courses)
  List.filled_by(kept.size, course => kept[course] + shares[course])
}

// Continuing students keep their copies, and the other copies serve as many students as possible.
pub fn Year.expect_right_sharing(self, given: [Given]) {
  for class in @classes {
    for term in class.first..class.last {
      for edition, copies in given[term][class.course] {
        expect copies <= given[term + 1][class.course][edition]
      }
    }
  }

  for term, rows in given {
    expect rows.sum(row => row.sum()) == @fair_shares(given, term).sum()
  }
}
