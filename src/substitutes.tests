import ./allocation { Demand }

// Each course has a required edition, another that it accepts, and a book for every student.
fn minimized(stock: [Size], editions: [(Size, Size)], given: [List<Size>]) -> List<List<Int>> {
  demands = List.filled_by(editions.size, course => Demand {
    students: u32(given[course].sum()),
    required: editions[course].0,
    also_accepts: [editions[course].1],
  })

  var books = Allocation(copy stock, demands)
  for course, row in given {
    for edition, copies in row {
      if copies > 0 { books.give(course, edition, copies) }
    }
  }

  minimize(edit books)
  books.given
}

test "a course takes its own edition from the shelf" {
  expect minimized([3, 5], [(0, 1)], [[0, 5]]) == [[3, 2]]
}

test "two courses that hold each other's editions swap them, however many there are" {
  many = Size(each(1, 7, 4_000_000_000))
  expect minimized([many, many], [(0, 1), (1, 0)], [[0, many], [many, 0]]) == [[many, 0], [0, many]]
}

test "one course gives up its edition if two others then get theirs" {
  expect minimized([1, 1, 1], [(1, 0), (2, 1), (2, 0)], [[1, 0, 0], [0, 1, 0], [0, 0, 1]])
    == [[0, 1, 0], [0, 0, 1], [1, 0, 0]]
}

test "a swap that saves nothing isn't made" {
  expect minimized([4, 4], [(0, 1), (0, 1)], [[1, 3], [3, 1]]) == [[1, 3], [3, 1]]
}
