#!/usr/bin/env python3
"""Packs large orders with the built program, and audits each list against the order.

To time a larger catalogue, pass its number of models as an argument."""

import sys
from collections import Counter
from pathlib import Path

sys.dont_write_bytecode = True
sys.path.insert(0, str(Path(__file__).resolve().parent.parent / "legacy"))

import pallet_list
from large_orders import Pot, audit_weight, rng, run_program, varied_pot

MODELS = int(sys.argv[1]) if len(sys.argv) > 1 else 1000


def tube():
    """No two of these nest, so the packer tries every pair in vain."""
    return Pot(rng.randint(300, 600), 280, 300, 20, 25, 10, 1000)


def jar():
    """These would nest if their mouths didn't make them jars."""
    base = rng.randint(120, 700)
    return Pot(rng.randint(80, 600), base, base + 19, 20, 25, 10, 1000)


def pack_and_audit(make_pot, most, straw=0):
    pots = {f"P{number}": make_pot() for number in range(MODELS)}
    order = Counter({model: rng.randint(1, most) for model in pots})
    entries = pallet_list.read(run_program(pots, order, padding=10, straw=straw))

    listed = Counter()
    for entry in entries:
        heights = [pots[model].height_mm for model in entry.models]
        sticking_out = sum(
            pots[model].height_mm * (3 / 4 if model == holder else 1 / 2)
            for holder, model in zip(entry.models, entry.models[1:])
        )
        assert max(heights) <= entry.height_mm <= heights[0] + sticking_out, entry
        audit_weight(entry, pots, straw)
        for model in entry.models:
            listed[model] += entry.copies
    assert listed == order
    return sum(entry.copies for entry in entries) / order.total()


assert pack_and_audit(varied_pot, most=5) < 0.5
assert pack_and_audit(varied_pot, most=1_000_000_000) < 0.5
assert pack_and_audit(tube, most=5) == 1
assert pack_and_audit(jar, most=5) == 1
assert pack_and_audit(varied_pot, most=1_000_000_000, straw=10_000) < 1
