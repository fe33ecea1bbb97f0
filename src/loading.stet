// Divides a list's nests among pallets.
import ./pallets { Limits, Pallet, Waiting, fits_alone, placed, taken_of }

// A number of identical pallets in a row.
pub data Block { copies: Size, pallet: Pallet } where copies >= 1

// How many nests from a line of the whole list are on all of the pallets.
pub spec fn shipped(blocks: [Block], line: Int) -> Int {
  blocks.sum(block => block.copies * placed(block.pallet, line))
}

pub spec fn copies_of(queue: [Waiting], line: Int) -> Int {
  queue.sum(waiting => if waiting.outline.line == line { waiting.copies } else { 0 })
}

// The pallet keeps to these limits, and has some of these nests and no others.
pub spec fn is_loaded_from(pallet: Pallet, nests: [Waiting], limits: Limits) -> Bool {
  pallet.limits == limits and pallet.places.size > 0 and every place in pallet.places {
    any waiting in nests { waiting.outline == place.outline }
  }
}

pub fn load_pallets(nests: [Waiting], limits: Limits) -> List<Block> {
  proved require every waiting in nests {
    waiting.copies > 0 and waiting.taken == 0 and fits_alone(waiting.outline, limits)
  }

  claim terminates

  // Every nest is on exactly one pallet.
  claim every line: Int { shipped(result, line) == copies_of(nests, line) }
  claim every block in result { is_loaded_from(block.pallet, nests, limits) }

  var queue = nests.sorted_by(waiting => -waiting.outline.radius), blocks = List<Block>()
  while not queue.is_empty() {
    invariant every waiting in queue {
      waiting.copies > 0
        and waiting.taken == 0
        and any each in nests { each.outline == waiting.outline }
    }

    invariant every line: Int {
      shipped(blocks, line) + copies_of(queue, line) == copies_of(nests, line)
    }

    invariant every block in blocks { is_loaded_from(block.pallet, nests, limits) }
    decreases queue.sum(waiting => waiting.copies)

    spec before = queue
    pallet = pallets.fill_pallet(edit queue, limits)
    prove placed(pallet, pallet.places[0].outline.line) > 0
    prove every line: Int { copies_of(queue, line) == copies_of(before, line) }
    prove queue.sum(waiting => waiting.copies) == before.sum(waiting => waiting.copies)
    blocks.push(Block { copies: take_repeats(edit queue), pallet })
    spec unfiltered = queue
    queue.retain(waiting => waiting.copies > 0)
    prove queue.sum(waiting => waiting.copies) == unfiltered.sum(waiting => waiting.copies)
    prove 0 <= queue.sum(waiting => waiting.copies) < before.sum(waiting => waiting.copies)
  }

  blocks
}

// The next pallet comes out the same for as long as there's enough of each nest that's on this one.
// Takes out the nests for all of those pallets, and returns their number.
fn take_repeats(edit queue: [Waiting]) -> Size {
  proved require any waiting in queue { waiting.taken > 0 }
  claim result >= 1
  claim every at, waiting in queue {
    waiting.taken == 0 and waiting.outline == (old queue)[at].outline
  }

  claim every line: Int {
    copies_of(queue, line) + result * taken_of(old queue, line) == copies_of(old queue, line)
  }

  claim queue.sum(waiting => waiting.copies) < (old queue).sum(waiting => waiting.copies)

  // No nest has more copies than this, so the scarcest one on the pallet sets the number.
  var repeats = Size.largest()
  for at, waiting in queue {
    invariant repeats >= 1 and every done in queue[..at] { repeats * done.taken <= done.copies }

    if waiting.taken > 0 { repeats = min(repeats, waiting.copies / waiting.taken) }
  }

  for at in 0..queue.size {
    invariant queue[at..] == (old queue)[at..]
    invariant every done in 0..at {
      queue[done].taken == 0 and queue[done].outline == (old queue)[done].outline
    }

    invariant every line: Int {
      copies_of(queue, line) + repeats * taken_of((old queue)[..at], line)
        == copies_of(old queue, line)
    }

    invariant queue.sum(waiting => waiting.copies) + (old queue)[..at].sum(waiting => waiting.taken)
      <= (old queue).sum(waiting => waiting.copies)

    waiting = queue[at]
    queue[at] = Waiting {
      outline: waiting.outline,
      copies: waiting.copies - repeats * waiting.taken,
    }
  }

  repeats
}
