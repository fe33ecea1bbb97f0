// What a loading plan means, and how it's spelled. Only claims use this module.
import ./bellies { has_true_width }
import ./loading { Block, shipped }
import ./meaning { bracketed, listed, spelled, spelled_totals }
import ./old_module { Entry }
import ./packing { Batch }
import ./pallets { Limits, Outline, Pallet, Place, placed }
import ./plans { Plan }
import ./pots { Pot }

// A pallet's list has the whole list's lines for just the nests that are placed on it.
pub spec fn own_list(pallet: Pallet, whole: [Entry]) -> [Entry] {
  last = whole.last() else return []
  line = whole.size - 1
  earlier = own_list(pallet, whole[..line])
  copies = placed(pallet, line)
  if copies > 0 { earlier + [Entry { ..last, copies }] } else { earlier }
}

// How many pots of a model are on the lists of all the pallets.
pub spec fn on_pallets(blocks: [Block], whole: [Entry], model: Text) -> Int {
  blocks.sum(block => block.copies * listed(own_list(block.pallet, whole), model))
}

// The pallets keep to the limits, and between them they have each of the whole list's nests and
// pots exactly once. The claims on Pallet say that the nests' outlines are safely placed.
pub spec fn is_loading(plan: Plan, limits: Limits) -> Bool {
  (every line, entry in plan.whole { shipped(plan.blocks, line) == entry.copies })
    and (every model: Text {
      on_pallets(plan.blocks, plan.whole, model) == listed(plan.whole, model)
    })
    and (every block in plan.blocks {
      block.pallet.limits == limits and block.pallet.places.size > 0
    })
}

pub spec fn pots_in(batches: [Batch]) -> [Pot] { batches.flat_map(batch => batch.nest.pots) }

// Each place's outline is true to the nest that's printed beside it, whose models are `known` pots.
pub spec fn has_true_outlines(plan: Plan, known: [Pot]) -> Bool {
  every block in plan.blocks {
    every place in block.pallet.places { is_true_outline(place.outline, plan.whole, known) }
  }
}

pub spec fn is_true_outline(outline: Outline, whole: [Entry], known: [Pot]) -> Bool {
  whole.get(outline.line) is some(entry)
    and outline.height == entry.height_mm
    and outline.grams == entry.grams
    and every model in entry.models {
      any pot in known {
        pot.model == model and has_true_width(pot) and pot.width() <= 2 * outline.radius
      }
    }
}

pub spec fn spelled_plan(plan: Plan) -> [u8] {
  plan.blocks.flat_map(block => spelled_block(block, plan.whole))
    + "SHIPMENT ".bytes
    + signed_decimal(plan.blocks.sum(block => block.copies))
    + " pallets ".bytes
    + spelled_totals(plan.whole)
    + "\n".bytes
}

pub spec fn spelled_block(block: Block, whole: [Entry]) -> [u8] {
  "{block.copies} x PALLET {block.pallet.top}mm {block.pallet.grams}g\n".bytes
    + spelled_places(block.pallet.places, whole)
    + spelled(own_list(block.pallet, whole))
    + "\n".bytes
}

// Each nest comes under a heading with its own level.
pub spec fn spelled_places(places: [Place], whole: [Entry]) -> [u8] {
  last = places.last() else return []
  entry = whole.get(last.outline.line) else return []
  earlier = places[..places.size - 1]
  has_heading = earlier.last() is some(previous) and previous.level == last.level
  spelled_places(earlier, whole)
    + (if has_heading { "".bytes } else { "LAYER {last.level}mm\n".bytes })
    + "{last.x},{last.y} ".bytes
    + bracketed(entry.models)
    + "\n".bytes
}

pub proof fn outlines_stay_true(plan: Plan, known: [Pot], more: [Pot]) {
  require has_true_outlines(plan, known) and every pot in known { more.has(pot) }
  claim has_true_outlines(plan, more)
}

// If each line's nests are all on the pallets, then so are each model's pots.
pub proof fn every_pot_is_listed(blocks: [Block], whole: [Entry], model: Text) {
  require every line, entry in whole { shipped(blocks, line) == entry.copies }
  claim on_pallets(blocks, whole, model) == listed(whole, model)

  if whole.size > 0 {
    every_pot_is_listed(blocks, whole[..whole.size - 1], model)
    last_line_adds(blocks, whole, model)
  }
}

proof fn last_line_adds(blocks: [Block], whole: [Entry], model: Text) {
  require whole.size > 0

  spec line = whole.size - 1
  claim on_pallets(blocks, whole, model)
    == on_pallets(blocks, whole[..line], model)
      + shipped(blocks, line) * whole[line].models.count_of(model)

  if blocks.last() is some(last) {
    last_line_adds(blocks[..blocks.size - 1], whole, model)
    prove listed(own_list(last.pallet, whole), model)
      == listed(own_list(last.pallet, whole[..line]), model)
        + placed(last.pallet, line) * whole[line].models.count_of(model)
  }
}
