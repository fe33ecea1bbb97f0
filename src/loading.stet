// Divides a list's nests among pallets.
import ./pallets { Limits, Pallet, Waiting }

// A number of identical pallets in a row.
pub data Block { copies: Size, pallet: Pallet } where copies >= 1

// Each nest has to fit on an empty pallet.
pub fn load(nests: [Waiting], limits: Limits) -> List<Block> {
  var queue = nests.sorted_by(waiting => -waiting.outline.radius), blocks = List<Block>()
  while not queue.is_empty() {
    (pallet, taken) = pallets.load(queue, limits)
    blocks.push(Block { copies: take_repeats(edit queue, taken), pallet })
    queue.retain(waiting => waiting.copies > 0)
  }

  blocks
}

// The next pallet comes out the same for as long as there's enough of each nest that's on this one.
// Takes out the nests for all of those pallets, and returns their number.
fn take_repeats(edit queue: [Waiting], taken: [Size]) -> Size {
  var repeats = Size(1 << 56)
  for at, count in taken {
    if count > 0 { repeats = min(repeats, queue[at].copies / count) }
  }

  for at, count in taken { queue[at].copies -= repeats * count }

  repeats
}
