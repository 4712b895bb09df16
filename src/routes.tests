import ./allocation { Demand }
import ./orders { Need }
import ./resharing

fn routes_for(take stock: List<Size>, take demands: List<Demand>, offered: Size?) -> Routes {
  Routes(resharing.first_plan([Need { stock, demands }], []).terms, 0, offered)
}

test "a copy comes from the shelf, or from a class that can switch editions" {
  routes = routes_for([1, 1, 0], [Demand { students: 1, required: 0, also_accepts: [1] }], none)
  expect routes.cost(1) == Cost { links: 1 } and routes.steps(1) == []
  expect routes.cost(2) is none
  expect routes.cost(0) == Cost { substitutes: 1, links: 2 }
  expect routes.steps(0).map(step => (step.edition, step.copies)) == [(0, -1), (1, 1)]
}

test "the offered copy goes to a student who is short" {
  demands: List<Demand> = [Demand { students: 1, required: 0 }, Demand { students: 1, required: 1 }]
  expect routes_for([0, 2], demands, 0).cost(1) == Cost { short: -1, links: 2 }
  expect routes_for([0, 1], demands, 0).cost(1) == Cost { displaced: 1, links: 2 }
  expect routes_for([0, 1], demands, none).cost(1) == Cost { short: 1, displaced: 1, links: 1 }
}
