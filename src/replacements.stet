// Exchanges an order's replaced editions for those that are in print. `replaced_by` has each
// edition's replacement, if it has one.
part of orders

// Keeps only the replaced copies that some student would lack, however many of the replacements
// were bought. The result is enough, but may have copies to spare.
pub fn in_print(order: [Size], replaced_by: [Size?], terms: [Need]) -> List<Size> {
  require every term in terms { term.stock.size == order.size }

  plenty = with_plenty(order, replacements_for(order, replaced_by), terms)
  if worst_shortage(terms, plenty) > 0 { panic("the order isn't enough") }
  none_replaced = List.filled_by(order.size, edition => {
    if replaced_by[edition] is none { plenty[edition] } else { Size(0) }
  })

  kept = trimmed(plenty, none_replaced, terms)

  // Each copy that was left off becomes one of its own replacement, before any other is bought.
  exchanged: List<Size> = List.filled_by(order.size, edition => {
    min(kept[edition], Size(order[edition] + left_off_for(edition, order, kept, replaced_by)))
  })

  trimmed(kept, exchanged, terms)
}

// The editions that replace those in the order.
pub fn replacements_for(order: [Size], replaced_by: [Size?]) -> List<Size> {
  var editions = List<Size>()
  for edition, copies in order {
    if copies > 0 and replaced_by[edition] is some(newer) { editions.push_unique(newer) }
  }

  editions
}

// Adds a copy of each of these editions for every student.
pub fn with_plenty(order: [Size], editions: [Size], terms: [Need]) -> List<Size> {
  claim result.size == order.size

  students = terms.sum(term => term.demands.sum(demand => Int(demand.students)))
  List.filled_by(order.size, edition => {
    if editions.has(edition) { Size(order[edition] + students) } else { order[edition] }
  })
}

fn left_off_for(replacement: Size, order: [Size], kept: [Size], replaced_by: [Size?]) -> Int {
  var copies = 0
  for edition, newer in replaced_by {
    if newer == replacement { copies += order[edition] - kept[edition] }
  }

  copies
}
