fn date(text: Str) -> Date { Date.read(text) else panic("not a date") }

fn due_on(text: Str) -> ListedCopy { ListedCopy { due: date(text) } }

fn available_of_ten(take listed: List<ListedCopy>) -> Int {
  Edition { name: "1st", owned: 10, listed }.available(date("2027-06-15"), date("2027-09-01"))
}

test "a loan counts only if it's due before the term's first day" {
  expect available_of_ten([]) == 10
  expect available_of_ten([due_on("2027-08-31")]) == 10
  expect available_of_ten([due_on("2027-09-01")]) == 9
  expect available_of_ten([due_on("9999-12-31")]) == 9
}

test "an overdue loan doesn't count, and one that's due today isn't overdue" {
  expect available_of_ten([due_on("2027-06-14")]) == 9
  expect available_of_ten([due_on("2027-06-15")]) == 10
}

test "a damaged copy is taken off once, whether or not it's on loan" {
  due = each(none, some(date("2027-01-01")), some(date("2027-07-01")), some(date("2027-12-01")))
  expect available_of_ten([ListedCopy { is_damaged: true, due }]) == 9
}
