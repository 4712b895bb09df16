// Why trimming with a replacement for every student leaves no copy that could be exchanged. More
// copies of an edition than there are students are no use to any term.
part of orders

spec fn is_plenty(copies: Int, term: Need) -> Bool {
  copies >= term.demands.sum(demand => Int(demand.students))
}

proof fn plenty_covers(order: [Size], other: [Size], changed: Int, term: Need) {
  require 0 <= changed < other.size, is_within_but_for(changed, order, other)
  require is_plenty(other[changed], term), covers(order, term)
  claim covers(other, term)

  prove every is_scarce: List<Bool> {
    if is_scarce.size == other.size { gap(other, term, is_scarce) <= 0 }
  } by {
    if is_scarce[changed] {
      copies_grow(List.filled(other.size, Size(0)), other, changed, is_scarce)
      prove allocation.scarce_copies(other, is_scarce) >= other[changed]
      prove allocation.excess(term.stock, term.demands, is_scarce) <= other[changed]
    }
  }
}

proof fn cannot_exchange(
  kept: [Size],
  floor: [Size],
  other: [Size],
  edition: Int,
  newer: Int,
  terms: [Need],
) {
  require is_within(floor, kept), is_least(kept, floor, terms, floor.size)
  require 0 <= edition < kept.size, 0 <= newer < kept.size, edition != newer, floor[edition] == 0
  require is_within_but_for(newer, other, kept)
  require every term in terms { is_enough(other, term) and is_plenty(kept[newer], term) }
  claim other[edition] == kept[edition]

  fewer: List<Size> =
    List.filled_by(kept.size, at => if at == edition { other[at] } else { kept[at] })
  prove every term in terms { covers(fewer, term) } by {
    enough_covers(other, term)
    plenty_covers(other, fewer, newer, term)
  }
}

proof fn least_has_none_to_exchange(
  kept: [Size],
  floor: [Size],
  replaced_by: [Size?],
  terms: [Need],
) {
  require is_within(floor, kept), is_least(kept, floor, terms, floor.size)
  require replaced_by.size == kept.size, names_editions_in_print(replaced_by)
  require every edition, copies in kept {
    if copies > 0 and replaced_by.get(edition) is some(some(newer)) {
      floor[edition] == 0 and every term in terms { is_plenty(kept[newer], term) }
    }
  }

  claim has_none_to_exchange(kept, replaced_by, terms)

  prove every other: List<Size> {
    every edition, copies in kept {
      if copies > 0
          and replaced_by.get(edition) is some(some(newer))
          and is_within_but_for(newer, other, kept)
          and every term in terms { is_enough(other, term) } {
        other[edition] == copies
      }
    }
  } by {
    if copies > 0
        and replaced_by.get(edition) is some(some(newer))
        and is_within_but_for(newer, other, kept)
        and every term in terms { is_enough(other, term) } {
      cannot_exchange(kept, floor, other, edition, newer, terms)
    }
  }
}
