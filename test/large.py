#!/usr/bin/env python3
"""Packs large orders with the built program, and audits each list against the order.

To time a larger catalogue, pass its number of models as an argument."""

import os
import random
import subprocess
import sys
from collections import Counter
from pathlib import Path

sys.dont_write_bytecode = True
sys.path.insert(0, str(Path(__file__).resolve().parent.parent / "legacy"))

import pallet_list

MODELS = int(sys.argv[1]) if len(sys.argv) > 1 else 1000
LIFTING_KG = 40
rng = random.Random(1)


def varied_pot():
    top = rng.randint(120, 700)
    wall = rng.randint(6, 20)
    base = rng.randint(top // 2, top - 20)
    return rng.randint(80, 600), base, top, wall + 10, 25, wall, top * rng.randint(10, 50)


def tube():
    """No two of these nest, so the packer tries every pair in vain."""
    return rng.randint(300, 600), 280, 300, 20, 25, 10, 1000


def jar():
    """These would nest if their mouths didn't make them jars."""
    base = rng.randint(120, 700)
    return rng.randint(80, 600), base, base + 19, 20, 25, 10, 1000


def pack_and_audit(make_pot, most, straw=0):
    pots = {f"P{number}": make_pot() for number in range(MODELS)}
    order = Counter({model: rng.randint(1, most) for model in pots})
    Path("catalogue.csv").write_text(
        "model,height_mm,base_mm,top_mm,rim_width_mm,rim_height_mm,wall_mm,weight_g\n"
        + "".join(f"{model},{','.join(map(str, pot))}\n" for model, pot in pots.items())
    )
    Path("order.csv").write_text(
        "model,quantity\n" + "".join(f"{model},{quantity}\n" for model, quantity in order.items())
    )

    options = ["--padding", "10", "--lift", str(LIFTING_KG), "--straw", str(straw)]
    command = [os.environ["PROGRAM"], "catalogue.csv", "order.csv", *options]
    entries = pallet_list.read(subprocess.check_output(command, text=True))

    listed = Counter()
    for entry in entries:
        heights = [pots[model][0] for model in entry.models]
        sticking_out = sum(
            pots[model][0] * (3 / 4 if model == holder else 1 / 2)
            for holder, model in zip(entry.models, entry.models[1:])
        )
        assert max(heights) <= entry.height_mm <= heights[0] + sticking_out, entry
        outer, *nested = (pots[model][-1] for model in entry.models)
        assert entry.grams == outer + sum(grams + straw for grams in nested), entry
        assert entry.grams <= LIFTING_KG * 1000, entry
        for model in entry.models:
            listed[model] += entry.copies
    assert listed == order
    return sum(entry.copies for entry in entries) / order.total()


assert pack_and_audit(varied_pot, most=5) < 0.5
assert pack_and_audit(varied_pot, most=1_000_000_000) < 0.5
assert pack_and_audit(tube, most=5) == 1
assert pack_and_audit(jar, most=5) == 1
assert pack_and_audit(varied_pot, most=1_000_000_000, straw=10_000) < 1
