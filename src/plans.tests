import ./layers { Deck }
import ./lists { CheckFailure }
import ./nests { Rules }
import ./old_module { Item }
import ./pots { Pot }
import ./samples { order_of, pot }

const usual = Limits {
  deck: Deck { length: 1200, width: 800 },
  height: 700,
  load_grams: 600_000,
  padding: 10,
}

// No two of these nest.
fn tube(model: pots.Model, top: pots.Length) -> Pot { pot(model, height: 300, base: top - 20, top) }

fn plan_for(lines: [(Pot, Size)], limits: Limits = usual) -> Text {
  rules = Rules { padding: 10, lifting_grams: 25_000, max_height: limits.height }
  batches = packing.pack(order_of(lines), rules)
  checked_plan(Plan(batches, limits))
}

expect plan_for([]) == "SHIPMENT 0 pallets 0 nests 0 pots\n"

test "a block describes one of its pallets, and the last line counts them all" {
  expect plan_for([(tube("WIDE", 799), 5), (tube("LESS", 780), 1)]) == """
    2 x PALLET 630mm 2000g
    LAYER 0mm
    400,400 WIDE
    LAYER 330mm
    400,400 WIDE
    PALLET LIST
    2 x WIDE 300mm 1000g
    TOTAL 2 nests 2 pots

    1 x PALLET 630mm 2000g
    LAYER 0mm
    400,400 WIDE
    LAYER 330mm
    390,390 LESS
    PALLET LIST
    1 x WIDE 300mm 1000g
    1 x LESS 300mm 1000g
    TOTAL 2 nests 2 pots

    SHIPMENT 3 pallets 6 nests 6 pots

    """
}

test "a nest is as wide as its widest rim, even if that's inside" {
  cone = pot("CONE", height: 300, base: 100, top: 340)
  expect plan_for([(tube("TUBE", 300), 1), (cone, 1)]).contains("\n170,170 TUBE[CONE]\n")
}

test "the totals may be too large for 64 bits" {
  lines = List.filled_by(256, at => (tube("P{at}", 800), Size(1 << 56)))
  total = "18446744073709551616"
  expect plan_for(lines, Limits { ..usual, height: 300 })
    .ends_with("\n\nSHIPMENT {total} pallets {total} nests {total} pots\n")
}

// It has no quarrel with a list of two nests.
type FussyReader { refuses: Bool }

FussyReader is OldModule {
  fn read(self, text: Str) -> List<Entry> {
    if @refuses and text.contains("TOTAL 1") {
      fail old_module.Unreadable { line: 2, reason: "no" }
    }

    [Entry { copies: 2, models: ["WIDE"], height_mm: 300, grams: 1000 }]
  }

  fn write(self, _order: [Item], _lifting_grams: Int) -> Text { panic("it only reads") }
}

test "a plan is stopped if even its last pallet's list fails the check" {
  refuses = each(true, false)
  with OldModule = FussyReader { refuses } {
    expect plan_for([(tube("WIDE", 800), 4)]) succeeds
    if refuses {
      expect plan_for([(tube("WIDE", 800), 5)]) fails CheckFailure.refused(2, "no")
    } else {
      expect plan_for([(tube("WIDE", 800), 5)]) fails CheckFailure.misread
    }
  }
}
