// Exchanges an order's replaced editions for those that are in print, for terms whose needs are
// fixed. That's all that a title with no continuing class needs, and exchange.stet builds on it for
// the others. `replaced_by` has each edition's replacement, if it has one.
part of orders

// No number of an edition's replacement would let a copy of that edition be left off the order.
pub spec fn has_none_to_exchange(order: [Int], replaced_by: [Size?], terms: [Need]) -> Bool {
  every other: List<Size> {
    every edition, copies in order {
      if replaced_by.get(edition) is some(some(newer))
          and is_within_but_for(newer, other, order)
          and every term in terms { is_enough(other, term) } {
        other[edition] == copies
      }
    }
  }
}

// Nor would any number of one of these editions, if it's in print.
pub spec fn has_none_to_exchange_for(
  editions: [Size],
  order: [Int],
  replaced_by: [Size?],
  terms: [Need],
) -> Bool {
  every offered in editions {
    every other: List<Size> {
      every edition, copies in order {
        if replaced_by.get(offered) is some(none)
            and replaced_by.get(edition) is some(some(_))
            and is_within_but_for(offered, other, order)
            and every term in terms { is_enough(other, term) } {
          other[edition] == copies
        }
      }
    }
  }
}

pub spec fn is_within_but_for(free: Int, smaller: [Int], larger: [Int]) -> Bool {
  smaller.size == larger.size
    and every edition, copies in smaller { edition == free or copies <= larger[edition] }
}

// Each replacement is one of the editions, and isn't replaced itself.
pub fn names_editions_in_print(replaced_by: [Size?]) -> Bool {
  replaced_by.all(replacement => {
    if replacement is some(newer) {
      newer < replaced_by.size and replaced_by[newer] is none
    } else {
      true
    }
  })
}

// Exchanges replaced copies for their replacements, and then copy for copy for the `wanted`
// editions that are in print. One exchange can make room for another, so it goes on until there's
// none.
pub fn fewest_replaced(
  take order: List<Size>,
  replaced_by: [Size?],
  wanted: [Size],
  terms: [Need],
) -> List<Size> {
  require every term in terms { term.stock.size == order.size }
  require replaced_by.size == order.size, names_editions_in_print(replaced_by)
  claim result.size == replaced_by.size
  claim has_none_to_exchange(result, replaced_by, terms)
  claim has_none_to_exchange_for(wanted, result, replaced_by, terms)

  var earlier = List<List<Size>>()
  loop {
    before = copy order
    var is_settled = not cut_replaced(edit order, replaced_by, terms)
    for offered in wanted {
      if replaced_by[offered] is not none { continue }
      if cut_replaced(edit order, all_replaced_by(offered, replaced_by), terms) {
        is_settled = false
      }
    }

    if is_settled { return order }
    earlier.push(before)
    for mark in earlier { leap(edit order, mark, terms) }
  }
}

// Returns false if there's nothing to exchange. It leaves off spare copies, since the next exchange
// could come to need them, and so make the order larger.
fn cut_replaced(edit order: List<Size>, replaced_by: [Size?], terms: [Need]) -> Bool {
  claim order.size == old order.size
  claim result or (order == old order and has_none_to_exchange(order, replaced_by, terms))

  exchanged = with_replacements(order, replaced_by, terms)
  if exchanged == order { return false }
  order = schedule_within(exchanged, terms, order.size)[terms.size]
  true
}

// As if `offered` were every replaced edition's replacement.
fn all_replaced_by(offered: Size, replaced_by: [Size?]) -> List<Size?> {
  replaced_by.map(newer => if newer is none { none } else { some(offered) })
}

// Two exchanges may take turns at one spare copy, billions of times. So this doubles the changes
// since `earlier`, for as long as the order is still enough.
fn leap(edit order: List<Size>, earlier: [Size], terms: [Need]) {
  proved require every term in terms { term.stock.size == order.size }
  claim order.size == old order.size

  while every edition, copies in order { 2 * copies >= earlier[edition] } {
    further = List.filled_by(order.size, edition => Size(2 * order[edition] - earlier[edition]))
    if worst_shortage(terms, further) > 0 { return }
    order = further
  }
}

// Returns the order with replacements in place of its replaced copies, but for those that some
// student would lack however many were bought. The result is enough, but may have copies to spare.
pub fn with_replacements(order: [Size], replaced_by: [Size?], terms: [Need]) -> List<Size> {
  require every term in terms { term.stock.size == order.size }
  require replaced_by.size == order.size, names_editions_in_print(replaced_by)
  claim has_none_to_exchange(result, replaced_by, terms)

  offered = replacements_for(order, replaced_by)
  if offered.is_empty() { return order }
  plenty = with_plenty(order, offered, terms)
  if worst_shortage(terms, plenty) > 0 { panic("the order isn't enough") }
  none_replaced = List.filled_by(order.size, edition => {
    if replaced_by[edition] is none { plenty[edition] } else { Size(0) }
  })

  kept = trimmed(plenty, none_replaced, terms)
  proof least_has_none_to_exchange(kept, none_replaced, replaced_by, terms)

  // Each copy that was left off becomes one of its own replacement, before any other is bought.
  exchanged: List<Size> = List.filled_by(order.size, edition => {
    min(kept[edition], Size(order[edition] + left_off_for(edition, order, kept, replaced_by)))
  })

  trimmed(kept, exchanged, terms)
}

// The editions that replace those in the order.
pub fn replacements_for(order: [Size], replaced_by: [Size?]) -> List<Size> {
  claim every edition, copies in order {
    if copies > 0 and replaced_by.get(edition) is some(some(newer)) { result.has(newer) }
  }

  claim every newer in result { replaced_by.has(some(newer)) }

  var editions = List<Size>()
  for edition, copies in order {
    if copies > 0 and replaced_by[edition] is some(newer) { editions.push_unique(newer) }
  }

  editions
}

fn left_off_for(replacement: Size, order: [Size], kept: [Size], replaced_by: [Size?]) -> Int {
  var copies = 0
  for edition, newer in replaced_by {
    if newer == replacement { copies += order[edition] - kept[edition] }
  }

  copies
}
