// Divides an order into nests.
//
// A nest takes as much floor as its widest pot, so the widest pot that's left starts each one. It
// takes its own model first, as the old writer did, and then the widest of the others that fit.
import ./nests { Nest, Rules }
import ./pots { Model, Pot }

// How many there are of each pot.
pub type Quantities = Map<Pot, Size>

// A number of identical nests.
pub data Batch { copies: Size, nest: Nest } where copies >= 1

pub data TooHeavy { model: Model, grams: Int }

pub spec fn packed(batches: [Batch], pot: Pot) -> Int {
  batches.sum(batch => batch.copies * batch.nest.pots.count_of(pot))
}

pub spec fn stock(quantities: Quantities, pot: Pot) -> Int { quantities.get(pot) else 0 }

pub spec fn is_packing_of(order: Quantities, batches: [Batch]) -> Bool {
  every pot: Pot { packed(batches, pot) == stock(order, pot) }
}

spec fn is_in_stock(nest: Nest, left: Quantities) -> Bool {
  every pot: Pot { nest.pots.count_of(pot) <= stock(left, pot) }
}

pub fn pack(order: Quantities, rules: Rules) -> List<Batch> {
  proved require every pot, quantity in order { quantity == 0 or rules.allows_height(pot.height) }

  // Whatever the order, nothing overflows and the packing ends.
  claim never panics
  claim terminates

  // Every ordered pot is packed exactly once, and nothing else is.
  claim if succeeds { is_packing_of(order, result) }

  claim if succeeds {
    every batch in result { batch.nest.rules == rules }
  }

  // An order is only refused for a pot that's too heavy by itself.
  claim if fails {
    any pot, quantity in order { quantity > 0 and pot.grams > rules.lifting_grams }
  }

  widest_first = order.keys().sorted_by(pot => (-pot.top, -pot.height, pot.model[..]))
  var left = copy order, batches = List<Batch>()
  for at, pot in widest_first {
    while left[pot] > 0 {
      invariant is_progress(order, batches, left, rules)
      invariant every done in widest_first[..at] { stock(left, done) == 0 }
      decreases stock(left, pot)

      alone = Nest.of([pot], rules) else fail TooHeavy { model: pot.model, grams: pot.grams }
      nest = fill(alone, widest_first[at..], left)
      batches.push(take_batch(edit left, nest))
    }
  }

  batches
}

spec fn is_progress(order: Quantities, batches: [Batch], left: Quantities, rules: Rules) -> Bool {
  (every pot: Pot { packed(batches, pot) + stock(left, pot) == stock(order, pot) })
    and (every pot: Pot {
      stock(left, pot) <= stock(order, pot) and left.has(pot) == order.has(pot)
    })
    and (every batch in batches { batch.nest.rules == rules })
}

// Adds as many of each candidate to the nest as fit and are left.
fn fill(take start: Nest, candidates: [Pot], left: Quantities) -> Nest {
  proved require is_in_stock(start, left) and every pot in candidates { left.has(pot) }
  claim never panics
  claim is_in_stock(result, left) and result.rules == old start.rules

  // The pot that started the nest is still in it, so each batch leaves fewer of that pot.
  claim every pot in (old start).pots { result.pots.count_of(pot) >= 1 }

  var nest = start
  for pot in candidates {
    invariant is_in_stock(nest, left) and nest.rules == old start.rules
    invariant every kept in (old start).pots { nest.pots.count_of(kept) >= 1 }

    if nest.pots.size == nests.max_pots { break }
    while nest.pots.count(each => each == pot) < left[pot] {
      decreases nests.max_pots - nest.pots.size

      nest = with_pot(nest, pot) else break
    }
  }

  nest
}

// Tries a pot at each place in the nest, from the inside out. A narrower pot may have to go
// outside, as when a flared one stands in a straight one.
fn with_pot(nest: Nest, pot: Pot) -> Nest? {
  claim if result is some(larger) {
    larger.rules == nest.rules and larger.pots.size == nest.pots.size + 1 and every each: Pot {
      larger.pots.count_of(each) == nest.pots.count_of(each) + Int(each == pot)
    }
  }

  for place in reverse 0..=nest.pots.size {
    var outside_in = copy nest.pots
    outside_in.insert(place, pot)
    if Nest.of(outside_in, nest.rules) is some(larger) { return larger }
  }

  none
}

// Takes out the pots for as many copies of the nest as there are enough for.
fn take_batch(edit left: Quantities, take nest: Nest) -> Batch {
  proved require is_in_stock(nest, left)
  claim never panics
  claim result.nest == old nest
  claim every pot: Pot {
    stock(left, pot) + result.copies * result.nest.pots.count_of(pot) == stock(old left, pot)
  }

  claim every pot: Pot {
    stock(left, pot) <= stock(old left, pot) and left.has(pot) == (old left).has(pot)
  }

  prove every pot in nest.pots {
    1 <= nest.pots.count_of(pot) <= stock(left, pot)
      and nest.pots.count(each => each == pot) == nest.pots.count_of(pot)
  }

  copies = nest.pots.map(pot => left[pot] / nest.pots.count(each => each == pot)).min()
    else panic("a nest is never empty")
  prove copies >= 1
  prove every pot in nest.pots { copies <= left[pot] / nest.pots.count_of(pot) }
  prove every pot in nest.pots { copies * nest.pots.count_of(pot) <= stock(left, pot) }
  for at, pot in nest.pots {
    invariant every each: Pot {
      stock(left, each) + copies * nest.pots[..at].count_of(each) == stock(old left, each)
    }

    invariant every each: Pot {
      stock(left, each) <= stock(old left, each) and left.has(each) == (old left).has(each)
    }

    prove nest.pots[..at].count_of(pot) + 1 <= nest.pots.count_of(pot)
    prove copies * nest.pots[..at].count_of(pot) + copies <= copies * nest.pots.count_of(pot)
    left[pot] -= copies
  }

  Batch { copies, nest }
}
