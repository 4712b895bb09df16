// Looks for a good plan for a title with continuing classes, as if no edition were replaced.
import ./buying
import ./orders { Need }
import ./plan { Continuing, Plan }
import ./resharing
import ./switches
import ./trail { Trail }

// Returns a plan with no order, and one that serves everyone.
pub fn find_plans(needs: [Need], classes: [Continuing]) -> (Plan, Plan) {
  var unordered = resharing.first_plan(needs, copy classes)
  settle_fairly(edit unordered)
  var ordered = copy unordered
  buying.buy_for_everyone(edit ordered)
  buying.settle_order(edit ordered)

  // The spare copies can let classes swap editions, and so find a plan that needs no order after
  // all.
  if ordered.order().sum() == 0 { unordered = ordered }
  (unordered, ordered)
}

// Switching editions changes what's kept, and so the fair shares, which may call for more switches.
// The two needn't ever agree. So after some tries only the one-term classes' books are spread
// again, and after a few more, the rules on editions have the last word.
const full_respreads = 24
const max_respreads = 32

// A switch that takes a book from another student is the last resort. Its class is then left out
// when that term is spread again, or the switch would just be undone.
fn settle_fairly(edit plan: Plan) {
  var fixed = Set<(Size, Size)>(), trail = Trail()
  for round in 0..max_respreads {
    if round == full_respreads {
      for class in plan.classes {
        for term in class.first..=class.last { fixed.add((term, class.course)) }
      }

      trail = Trail()
    }

    _ = switches.settle(edit plan, may_displace: false)
    if resharing.respread(edit plan, fixed) {
      trail.leap(edit plan)
      continue
    }

    displacing = switches.settle(edit plan, may_displace: true)
    if displacing.is_empty() { return }
    fixed.add_all(displacing)
    trail = Trail()  // A leap mustn't displace more students than the rules call for.
  }

  _ = switches.settle(edit plan, may_displace: true)
}
