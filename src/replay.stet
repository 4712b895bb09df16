// Makes a small change to a plan many times at once, since a class may have billions of students.
import ./plan { Plan }

// Changes the copies that a course has in just one term, or with no course, those that are bought.
pub data Step { term: Size, course: Size?, edition: Size, copies: Int }

pub fn apply(edit plan: Plan, steps: [Step], times: Int) {
  for step in steps {
    edit term = plan.terms[step.term]
    match step.course {
      some(course) => term.given[course][step.edition] += step.copies * times
      none => term.bought[step.edition] += step.copies * times
    }
  }
}

// Takes the steps as many times as the plan has room for, which has to be at least once.
pub fn repeat(edit plan: Plan, steps: [Step]) {
  before = steps.flat_map(step => margins(plan, step))
  apply(edit plan, steps, 1)
  after = steps.flat_map(step => margins(plan, step))
  var limits = List<Int>()
  for at, margin in after {
    if margin < before[at] { limits.push(margin / (before[at] - margin)) }
  }

  apply(edit plan, steps, limits.min() else panic("the steps change nothing"))
}

pub fn repeat_changes_since(edit plan: Plan, earlier: Plan) {
  var steps = List<Step>()
  for term, now in plan.terms {
    for edition, count in now.bought {
      more = count - earlier.terms[term].bought[edition]
      if more != 0 {
        steps.push(Step { term, course: none, edition, copies: more })
      }

      for course, row in now.given {
        copies = row[edition] - earlier.terms[term].given[course][edition]
        if copies != 0 { steps.push(Step { term, course, edition, copies }) }
      }
    }
  }

  if steps.is_empty() { return }
  apply(edit plan, steps, -1)
  repeat(edit plan, steps)
}

// The numbers that a step changes and that mustn't fall below zero.
fn margins(plan: Plan, step: Step) -> List<Int> {
  now = plan.terms[step.term]
  var margins: List<Int> = [now.idle(step.edition)]
  if step.course is some(course) { margins.push(now.without_book(course)) }
  for term in step.term..min(step.term + 2, plan.terms.size) {
    margins.push(match step.course {
      some(course) => plan.handed(term, course, step.edition)
      none => delivered(plan, term, step.edition)
    })
  }

  margins
}

fn delivered(plan: Plan, term: Size, edition: Size) -> Int {
  plan.terms[term].bought[edition] - if term > 0 { plan.terms[term - 1].bought[edition] } else { 0 }
}
