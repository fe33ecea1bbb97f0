"""Reads and writes the works' pallet lists.

A list looks like this:

    PALLET LIST
    3 x VASO-50[VASO-40[VASO-20]] 470mm 31500g
    1 x VASO-20 180mm 2100g
    TOTAL 4 nests 10 pots

Each line between the first and the last gives a number of identical nests, the pots in one of them
from the outside in, and that one nest's height and weight. Lines end in LF or CR LF.

The reader takes any mix of models. The writer only puts a pot inside one of its own model.
"""

import re
from typing import NamedTuple, Optional

MAX_DEPTH = 3  # Levels of brackets, so a nest has at most one more pot than this.

_HEADER = "PALLET LIST"
_MODEL = re.compile(r"[A-Za-z0-9._/-]+")
_POSITIVE = r"([1-9][0-9]{0,17})"
_ENTRY = re.compile(rf"{_POSITIVE} x (\S+) {_POSITIVE}mm {_POSITIVE}g")


class Entry(NamedTuple):
    """One line of a list. The models go from the outside in."""

    copies: int
    models: tuple[str, ...]
    height_mm: int
    grams: int


class Item(NamedTuple):
    """One line of an order. `rise_mm` is the height that each further pot adds to a nest, as
    measured in the yard, or None for a model that doesn't go inside itself."""

    model: str
    quantity: int
    height_mm: int
    rise_mm: Optional[int]
    grams: int


class FormatError(ValueError):
    def __init__(self, line, reason):
        super().__init__(f"line {line}: {reason}")
        self.line = line
        self.reason = reason


def read(text):
    """Returns a list's entries, or raises FormatError."""
    lines = re.split(r"\r?\n", text)
    if lines[-1] == "":
        lines.pop()
    if not lines or lines[0] != _HEADER:
        raise FormatError(1, f"expected {_HEADER}")

    entries = [_read_entry(line, number) for number, line in enumerate(lines[1:-1], start=2)]
    if lines[-1] != _total(entries):
        raise FormatError(len(lines), "the total is missing or wrong")
    return entries


def _read_entry(line, number):
    match = _ENTRY.fullmatch(line)
    if not match:
        raise FormatError(number, "expected a count, a nest, a height and a weight")

    copies, nest, height_mm, grams = match.groups()
    depth = nest.count("[")
    if depth > MAX_DEPTH:
        raise FormatError(number, f"brackets go more than {MAX_DEPTH} deep")

    models = tuple(nest.rstrip("]").split("["))
    if nest != _brackets(models) or not all(_MODEL.fullmatch(model) for model in models):
        raise FormatError(number, "the nest is malformed")
    return Entry(int(copies), models, int(height_mm), int(grams))


def write(order, lifting_grams):
    """Returns the list for an order of Items, or raises ValueError."""
    entries = [entry for item in order for entry in _nest_identical(item, lifting_grams)]
    lines = [f"{e.copies} x {_brackets(e.models)} {e.height_mm}mm {e.grams}g" for e in entries]
    return "\n".join([_HEADER, *lines, _total(entries)]) + "\n"


def _nest_identical(item, lifting_grams):
    if not _MODEL.fullmatch(item.model):
        raise ValueError(f"{item.model!r} can't be written in a list")
    if item.grams > lifting_grams:
        raise ValueError(f"{item.model} is too heavy to lift")

    most = 1 if item.rise_mm is None else min(MAX_DEPTH + 1, lifting_grams // item.grams)
    full_nests, left_over = divmod(item.quantity, most)
    for copies, size in [(full_nests, most), (1, left_over)]:
        if copies and size:
            height_mm = item.height_mm + (size - 1) * (item.rise_mm or 0)
            yield Entry(copies, (item.model,) * size, height_mm, size * item.grams)


def _brackets(models):
    return "[".join(models) + "]" * (len(models) - 1)


def _total(entries):
    nests = sum(entry.copies for entry in entries)
    pots = sum(entry.copies * len(entry.models) for entry in entries)
    return f"TOTAL {nests} nests {pots} pots"
