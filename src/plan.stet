// Records who has one title's copies in each coming term, where some classes keep theirs. Terms,
// courses and editions are numbered by their positions.
import ./allocation { Allocation, Demand }
import ./orders { Need }

pub data Continuing { course: Size, first: Size, last: Size, students: u32 }

pub data TermPlan {
  stock: List<Size>,
  bought: List<Size>,  // on top of the stock, for this term or an earlier one
  demands: List<Demand>,
  classes: List<Continuing?>,  // by course
  given: List<List<Int>>,      // by course and then edition, including the copies that are kept
}

pub fn TermPlan.new(stock: [Size], demands: [Demand]) -> TermPlan {
  TermPlan {
    stock,
    bought: List.filled(stock.size, Size(0)),
    demands,
    classes: List<Continuing?>.filled(demands.size, none),
    given: List.filled(demands.size, List.filled(stock.size, 0)),
  }
}

pub fn TermPlan.idle(self, edition: Size) -> Int {
  @stock[edition] + @bought[edition] - @given.sum(row => row[edition])
}

pub fn TermPlan.without_book(self, course: Size) -> Int {
  @demands[course].students - @given[course].sum()
}

// What the term needs, if continuing students can use only the editions that they have. Those with
// the same edition are counted together, as the time to share a term out grows with its demands.
pub fn TermPlan.pinned_need(self) -> Need {
  var demands = List<Demand>(), held = List.filled(@stock.size, 0)
  for course, row in @given {
    if @classes[course] is none {
      demands.push(@demands[course])
    } else {
      for edition, copies in row { held[edition] += copies }
    }
  }

  // Several classes together may have more students than one demand's u32 can hold.
  most = Int(u32.max_value())
  for required, copies in held {
    for start in 0..copies by most {
      demands.push(Demand { students: u32(min(copies - start, most)), required })
    }
  }

  Need { stock: @stock, demands }
}

pub data Plan { classes: List<Continuing>, terms: List<TermPlan> }

// Starts with every copy on the shelf. `needs` only has to have the one-term classes' students.
pub fn Plan.new(needs: [Need], take classes: List<Continuing>) -> Plan {
  var terms = needs.map(need => TermPlan(need.stock, need.demands))
  for class in classes {
    for term in class.first..=class.last {
      terms[term].demands[class.course].students = class.students
      terms[term].classes[class.course] = class
    }
  }

  Plan { classes, terms }
}

pub fn Plan.edition_count(self) -> Size { @terms[0].stock.size }

// The copies that a course is handed in this term, and doesn't have from the one before.
pub fn Plan.handed(self, term: Size, course: Size, edition: Size) -> Int {
  keeps = @terms[term].classes[course] is some(class) and class.first < term
  kept = if keeps { @terms[term - 1].given[course][edition] } else { 0 }
  @terms[term].given[course][edition] - kept
}

// The course has the copies until its class ends. A negative number takes them back.
pub fn Plan.hand(edit self, term: Size, course: Size, edition: Size, copies: Int) {
  last = @terms[term].classes[course]?.last else term
  for at in term..=last { @terms[at].given[course][edition] += copies }
}

pub fn Plan.shortages(self) -> List<Int> {
  @terms.map(
    term => term.demands.sum(demand => Int(demand.students)) - term.given.sum(row => row.sum())
  )
}

pub fn Plan.order(self) -> List<Size> { @terms[@terms.size - 1].bought }

pub fn Plan.pinned_needs(self) -> List<Need> { @terms.map(term => term.pinned_need()) }

// Each class has at least the copies of each edition that it had in its term before. An allocation
// gives no copy to two students, so nobody else has them meanwhile.
pub fn are_kept(books: [Allocation], classes: [Continuing]) -> Bool {
  classes.all(class => {
    every term in class.first..class.last {
      every edition, copies in books[term].given[class.course] {
        copies <= books[term + 1].given[class.course][edition]
      }
    }
  })
}

// The plan has to make do with the stock in `needs`.
pub fn Plan.allocations(self, needs: [Need]) -> List<Allocation> {
  claim result.size == needs.size and every at, books in result { books.stock == needs[at].stock }

  List.filled_by(
    needs.size,
    at => Allocation.of(needs[at].stock, @terms[at].demands, @terms[at].given),
  )
}
