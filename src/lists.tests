import ./nests { Rules }
import ./old_module { Item }
import ./pots { Pot }
import ./samples { Detail, Sketch, order_of, planter, pot, sketched_order }

const usual = Rules { padding: 10, lifting_grams: 25_000 }

fn heavy_planter() -> Pot { Pot { ..planter(), grams: 5000 } }

fn cup() -> Pot {
  pot("cup_1.5/b-2", height: 100, base: 60, top: 100, grams: 400)
}

fn list_for(order: Quantities) -> Text { checked_list(order, packing.pack(order, usual)) }

test "a list has each nest's pots, height and weight" {
  expect list_for(order_of([(heavy_planter(), 10), (cup(), 1)])) == """
    PALLET LIST
    2 x PLANTER[PLANTER[PLANTER[PLANTER]]] 540mm 20000g
    1 x PLANTER[PLANTER[cup_1.5/b-2]] 380mm 10400g
    TOTAL 3 nests 11 pots

    """
}

expect list_for(order_of([])) == "PALLET LIST\nTOTAL 0 nests 0 pots\n"

test "the totals may be too large for 64 bits" {
  order =
    order_of(List.filled_by(1024, at => (Pot { ..heavy_planter(), model: "P{at}" }, Size(1 << 56))))
  expect list_for(order).ends_with("TOTAL 18446744073709551616 nests 73786976294838206464 pots\n")
}

test "for one model, it writes exactly what the old writer does" {
  quantity = each(0..10)
  item = Item { model: "PLANTER", quantity, height_mm: 300, rise_mm: 80, grams: 5000 }
  expect list_for(order_of([(heavy_planter(), quantity)])) == OldModule.write([item], 25_000)
}

test "the old reader's depth is the same as ours" {
  deepest = Entry { copies: 1, models: List.filled(nests.max_pots, "A"), height_mm: 1, grams: 1 }
  expect OldModule.read(format([deepest])) == [deepest]
  expect OldModule.read(format([
    Entry { ..deepest, models: deepest.models + ["A"] },
  ])) fails old_module.Unreadable { line: 2, .. }
}

test "every list passes the old reader" (lines: List<(Sketch, Detail)>) {
  expect list_for(sketched_order(lines)).ends_with(" {lines.sum(line => line.1)} pots\n")
}

test "any model that we accept is one that the old reader does" (model: pots.Model) {
  expect list_for(order_of([(Pot { ..cup(), model }, 1)])).contains(" x {model} ")
}

test "a packing with a pot too few, too many or of the wrong model is stopped" {
  batches = packing.pack(order_of([(heavy_planter(), 2)]), usual)
  wrong = each(
    order_of([(heavy_planter(), 3)]),
    order_of([(heavy_planter(), 1)]),
    order_of([(heavy_planter(), 1), (cup(), 1)]),
  )
  expect checked_list(wrong, batches) fails CheckFailure.misread
}

test "a list that's read with another weight, or inside out, is stopped" {
  right = Entry { copies: 1, models: ["PLANTER", "cup_1.5/b-2"], height_mm: 300, grams: 5400 }
  found =
    each(right, Entry { ..right, grams: 5000 }, Entry { ..right, models: right.models.reversed() })
  OldModule.read.answer_next([found])
  order = order_of([(heavy_planter(), 1), (cup(), 1)])
  if found == right {
    expect list_for(order) succeeds
  } else {
    expect list_for(order) fails CheckFailure.misread
  }
}

test "a list that's read as other nests is stopped, even with the right pots" {
  apart = Entry { copies: 2, models: ["PLANTER"], height_mm: 300, grams: 5000 }
  too_low = Entry { copies: 1, models: ["PLANTER", "PLANTER"], height_mm: 379, grams: 10_000 }
  OldModule.read.answer_next([each(apart, too_low)])
  expect list_for(order_of([(heavy_planter(), 2)])) fails CheckFailure.misread
}

type RefusingReader {}

RefusingReader is OldModule {
  fn read(self, _text: Str) -> List<Entry> { fail old_module.Unreadable { line: 2, reason: "no" } }
  fn write(self, _order: [Item], _lifting_grams: Int) -> Text { panic("it only reads") }
}

test "a list that the old reader refuses is stopped" with OldModule = RefusingReader {} {
  expect list_for(order_of([(heavy_planter(), 2)])) fails CheckFailure.refused(2, "no")
}
