// Small generated schools with one title, and a slow model of them that's written from the spec.
import random { Rng }
import ./allocation { Demand }

pub const edition_count = 4

pub type Few = Int where 0 <= it <= 12
pub type EditionNumber = Int where 0 <= it < edition_count
pub data SmallCourse { students: Few, required: EditionNumber, accepts: [Bool; 4] }
pub type SmallCourses = List<SmallCourse> where it.size <= 6

pub fn SmallCourse.can_use(self, edition: Int) -> Bool { edition == @required or @accepts[edition] }

pub fn SmallCourse.demand(self) -> Demand {
  var also_accepts = List<Size>()
  for edition, is_accepted in @accepts {
    if is_accepted and edition != @required { also_accepts.push(edition) }
  }

  Demand { students: u32(@students), required: @required, also_accepts }
}

pub fn tiny_or_huge(edit rng: Rng) -> u32 { u32(rng.below(3) * 2_000_000_000 + rng.below(3)) }

// Accepts about half of the first `count` editions.
pub fn random_accepts(edit rng: Rng, count: Int) -> [Bool; 4] {
  var accepts = [false; 4]
  for edition in 0..count { accepts[edition] = rng.below(2) == 0 }
  accepts
}

// Replaces about half of `count` editions, each by one that isn't replaced.
pub fn random_replacements(edit rng: Rng, count: Size) -> List<Size?> {
  newest = rng.below(count)
  editions = List.filled_by(count, edition => Size(edition))
  in_print = editions.filter(edition => edition == newest or rng.below(3) == 0)
  editions.map(edition => {
    if in_print.has(edition) { none } else { some(in_print[rng.below(in_print.size)]) }
  })
}

// The orders that have one copy fewer of an edition. If it's replaced, the first has one more of
// its replacement, and the others of an edition in print that short courses require.
pub fn exchanging_one(
  order: [Size],
  edition: Int,
  replaced_by: [Size?],
  required: [Size],
) -> List<List<Size>> {
  var fewer = copy order
  fewer[edition] -= 1
  newer = replaced_by[edition] else return [fewer]
  ([newer] + required.filter(each => replaced_by[each] is none)).map(instead => {
    var other = copy fewer
    other[instead] += 1
    other
  })
}

// The order as the clerk would redo it by hand.
pub fn exchanging_all(order: [Size], replaced_by: [Size?]) -> List<Size> {
  var other = order.map(_ => Size(0))
  for edition, copies in order { other[replaced_by[edition] else edition] += copies }
  other
}

pub fn sizes(numbers: [Few]) -> List<Size> { numbers.map(number => Size(number)) }

// By Hall's theorem, this is the worst gap between a set of editions' copies and the students who
// can use nothing else.
pub fn unavoidable_shortage(stock: [Size], courses: [SmallCourse]) -> Int {
  var worst = 0
  for set in 0..(1 << edition_count) {
    var gap = 0
    for edition, copies in stock {
      if is_in(set, edition) { gap -= copies }
    }

    for course in courses {
      is_confined = every edition in 0..edition_count {
        is_in(set, edition) or not course.can_use(edition)
      }

      if is_confined { gap += course.students }
    }

    worst = max(worst, gap)
  }

  worst
}

fn is_in(set: Int, edition: Int) -> Bool { (set >> edition) % 2 == 1 }

// Hands out one book at a time, as README.md describes, and returns each course's number.
pub fn fair_shares(stock: [Size], courses: [SmallCourse]) -> List<Int> {
  fair_shares_after(courses.map(_ => 0), stock, courses)
}

// The same, where each course has `kept` more students, who already have a book.
pub fn fair_shares_after(kept: [Int], stock: [Size], courses: [SmallCourse]) -> List<Int> {
  var served = courses.map(course => SmallCourse { ..course, students: 0, accepts: [false; 4] })
  while give_one(kept, stock, courses, edit served) {}
  for at, course in courses { served[at].accepts = course.accepts }
  while give_one(kept, stock, courses, edit served) {}
  served.map(course => Int(course.students))
}

fn give_one(
  kept: [Int],
  stock: [Size],
  courses: [SmallCourse],
  edit served: List<SmallCourse>,
) -> Bool {
  var candidates = List<(F64, Int)>()
  for at, course in courses {
    if served[at].students == course.students { continue }
    var trial = copy served
    trial[at].students += 1
    if unavoidable_shortage(stock, trial) == 0 {
      candidates.push((F64(kept[at] + served[at].students) / F64(kept[at] + course.students), at))
    }
  }

  (_, neediest) = candidates.min_by(candidate => candidate.0) else return false
  served[neediest].students += 1
  true
}

// Tries every edition for every student who gets a book, and returns how few of them could have
// another edition than their course requires.
pub fn fewest_substitutes(stock: [Size], courses: [SmallCourse], served: [Int]) -> Int {
  // The keys are what may be left on the shelf.
  var fewest = Map.of_pairs([(stock.map(copies => Int(copies)), 0)])
  for at, course in courses {
    for _ in 0..served[at] {
      var next = Map<List<Int>, Int>()
      for shelf, so_far in fewest {
        for edition, copies in shelf {
          if copies == 0 or not course.can_use(edition) { continue }
          var left = copy shelf
          left[edition] -= 1
          count = so_far + if edition == course.required { 0 } else { 1 }
          edit best = next.get_or_insert(left, count)
          best = min(best, count)
        }
      }

      fewest = next
    }
  }

  fewest.values().min() else panic("that many students can't be served")
}
