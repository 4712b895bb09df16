// Speeds up a search that's making the same small changes again and again. If two classes can only
// trade editions through one idle copy, each round moves one student, and there may be billions.
import ./plan { Plan }
import ./replay

// The mark at position n is the plan as it was at the last round that's a multiple of 2^n. So a
// pattern of any length soon starts at one of them.
pub type Trail { rounds: Int, marks: List<Plan> }

pub fn Trail.new() -> Trail { Trail { rounds: 0, marks: [] } }

// Call this once a round. It repeats the changes since each mark for as long as they fit.
pub fn Trail.leap(edit self, edit plan: Plan) {
  for mark in @marks { replay.repeat_changes_since(edit plan, mark) }

  @rounds += 1
  var period = 1
  for edit mark in @marks {
    if @rounds % period == 0 { mark = copy plan }
    period *= 2
  }

  if @rounds == period { @marks.push(plan) }
}
