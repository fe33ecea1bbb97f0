"""What large.py and large_plans.py share: drawing pots, and running the built program on them."""

import os
import random
import subprocess
from pathlib import Path
from typing import NamedTuple, Optional

LIFTING_KG = 40
rng = random.Random(1)


class Pot(NamedTuple):
    """The fields are named as the catalogue's columns are."""

    height_mm: int
    base_mm: int
    top_mm: int
    rim_width_mm: int
    rim_height_mm: int
    wall_mm: int
    weight_g: int
    belly_mm: Optional[int] = None


def varied_pot():
    top = rng.randint(120, 700)
    wall = rng.randint(6, 20)
    base = rng.randint(top // 2, top - 20)
    return Pot(rng.randint(80, 600), base, top, wall + 10, 25, wall, top * rng.randint(10, 50))


def write_csv(name, header, rows):
    Path(name).write_text("".join(",".join(map(str, row)) + "\n" for row in [header, *rows]))


def run_program(pots, order, padding, straw, *more_options):
    """Returns what the program prints. `pots` and `order` give each model's Pot and quantity.

    The catalogue only has the column belly_mm if its pots have bellies."""
    columns = [
        column
        for column in Pot._fields
        if column != "belly_mm" or any(pot.belly_mm for pot in pots.values())
    ]
    rows = [[model, *(getattr(pot, column) for column in columns)] for model, pot in pots.items()]
    write_csv("catalogue.csv", ["model", *columns], rows)
    write_csv("order.csv", ["model", "quantity"], order.items())

    options = f"--padding {padding} --lift {LIFTING_KG} --straw {straw}".split()
    command = [os.environ["PROGRAM"], "catalogue.csv", "order.csv", *options, *more_options]
    return subprocess.check_output(command, text=True)


def audit_weight(entry, pots, straw):
    outer, *nested = (pots[model].weight_g for model in entry.models)
    assert entry.grams == outer + sum(grams + straw for grams in nested), entry
    assert entry.grams <= LIFTING_KG * 1000, entry
