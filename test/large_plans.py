#!/usr/bin/env python3
"""Plans large orders with the built program, and audits each plan from its text alone.

To time a larger catalogue or another pallet, pass a number of models and a size as arguments."""

import re
import sys
import time
from collections import Counter
from pathlib import Path

sys.dont_write_bytecode = True
sys.path.insert(0, str(Path(__file__).resolve().parent.parent / "legacy"))

import pallet_list
from large_orders import Pot, audit_weight, rng, run_program, varied_pot

MODELS = int(sys.argv[1]) if len(sys.argv) > 1 else 200
PALLET = sys.argv[2] if len(sys.argv) > 2 else "1200x800x1800"
LENGTH, WIDTH, HEIGHT = map(int, PALLET.split("x"))
LOAD_KG = 600

# Each of these returns a pot and its quantity. The belly is the top unless it's a jar.


def ordinary_pot(_number):
    pot = varied_pot()
    return pot._replace(belly_mm=pot.top_mm), rng.randint(1, 10**9)


def maybe_bellied(number):
    """Half of these have a belly wider than their top, though their mouths are wide."""
    pot, quantity = ordinary_pot(number)
    return pot._replace(belly_mm=pot.top_mm + rng.choice((0, rng.randint(1, 100)))), quantity


def thimble(_number):
    """A single layer takes 1,000 nests of these."""
    top = rng.randint(8, 24)
    return Pot(rng.randint(10, 30), top // 2, top, 1, 1, 1, 5, belly_mm=top), rng.randint(1, 10**9)


def saucer(number):
    """These make dozens of layers."""
    top = 100 + number * 600 // MODELS
    return Pot(rng.randint(4, 10), top // 2, top, 2, 1, 1, 50, belly_mm=top), rng.randint(1, 10**9)


def jar_for_every_gap(number):
    """The widest run out first, so narrower ones of every size are there to fill each gap."""
    jar = Pot(rng.randint(5, 50), 5, 3, 1, 1, 1, 1, belly_mm=6 + number * 400 // MODELS)
    return jar, int(10 ** (9 - 6 * number / MODELS))


def audit_layer(circles, padding):
    for x, y, radius in circles:
        assert radius <= x <= LENGTH - radius and radius <= y <= WIDTH - radius
    circles.sort()
    widest = max(radius for _, _, radius in circles)
    for at, (x, y, radius) in enumerate(circles):
        for x2, y2, radius2 in circles[at + 1 :]:
            if x2 - x >= radius + widest + padding:
                break
            assert (x2 - x) ** 2 + (y2 - y) ** 2 >= (radius + radius2 + padding) ** 2


def audit_block(block, pots, padding, straw, measures_gaps):
    """Returns the number of pallets, and the lines of each one's list."""
    drawing, own_list = block.split("PALLET LIST\n")
    heading, *layers = drawing.split("LAYER ")
    copies, top, grams = map(int, re.fullmatch(r"(\d+) x PALLET (\d+)mm (\d+)g\n", heading).groups())
    entries = pallet_list.read(f"PALLET LIST\n{own_list}\n")
    by_nest = {pallet_list._brackets(entry.models): entry for entry in entries}
    radii = {
        nest: (max(pots[model].belly_mm for model in entry.models) + 1) // 2
        for nest, entry in by_nest.items()
    }

    placed, level = Counter(), 0
    for layer in layers:
        stated_level, *words = layer.split()
        assert stated_level == f"{level}mm"
        centres, nests = words[::2], words[1::2]
        placed.update(nests)
        level += max(by_nest[nest].height_mm for nest in set(nests)) + padding + 20
        if measures_gaps:
            points = (map(int, centre.split(",")) for centre in centres)
            audit_layer([(x, y, radii[nest]) for (x, y), nest in zip(points, nests)], padding)

    assert placed == {nest: entry.copies for nest, entry in by_nest.items()}
    assert placed.total() <= 1000
    assert top == level - padding - 20 <= HEIGHT
    for entry in entries:
        if len(entry.models) > 1:
            assert all(pots[model].belly_mm == pots[model].top_mm for model in entry.models)
        audit_weight(entry, pots, straw)
    assert grams == sum(entry.copies * entry.grams for entry in entries) <= LOAD_KG * 1000
    return copies, entries


def plan_and_audit(make_pot, padding, straw=0):
    made = {f"P{number}": make_pot(number) for number in range(MODELS)}
    pots = {model: pot for model, (pot, _) in made.items()}
    order = Counter({model: quantity for model, (_, quantity) in made.items()})

    started = time.monotonic()
    plan = run_program(pots, order, padding, straw, "--pallet", PALLET, "--load", str(LOAD_KG))
    *blocks, last_line = plan.split("\n\n")
    print(f"{make_pot.__name__}: {len(blocks)} blocks in {time.monotonic() - started:.1f} s")

    pallets, nests, listed = 0, 0, Counter()
    for at, block in enumerate(blocks):
        # Measuring every gap would take Python minutes.
        copies, entries = audit_block(block, pots, padding, straw, measures_gaps=at % 20 == 0)
        pallets += copies
        for entry in entries:
            nests += copies * entry.copies
            for model in entry.models:
                listed[model] += copies * entry.copies
    assert listed == order
    assert last_line == f"SHIPMENT {pallets} pallets {nests} nests {order.total()} pots\n"


plan_and_audit(ordinary_pot, padding=10)
plan_and_audit(thimble, padding=1)
plan_and_audit(saucer, padding=1)
plan_and_audit(jar_for_every_gap, padding=0)
plan_and_audit(ordinary_pot, padding=10, straw=10_000)
plan_and_audit(thimble, padding=1, straw=300)
plan_and_audit(maybe_bellied, padding=10)
