import ./resharing
import ./samples { plan_beside }

test "the check on kept copies notices a class that loses one" {
  plan = plan_beside(40, [30, 20])
  expect not are_kept(plan.allocations(plan.pinned_needs()).reversed(), plan.classes)
}

test "continuing students with one edition are counted together, however many they are" {
  many = u32.max_value()
  classes =
    List.filled_by(3, course => Continuing { course, first: 0, last: 1, students: many - 1 })
  demands = List.filled(3, Demand { students: 0, required: 0 })
  plan = resharing.first_plan(List.filled(2, Need { stock: [3 * Int(many)], demands }), classes)
  expect plan.terms[1].pinned_need().demands.map(each => each.students) == [many, many, many - 3]
}
