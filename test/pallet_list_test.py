#!/usr/bin/env python3
"""Tests the old Python module by itself."""

import sys
import unittest
from pathlib import Path

sys.dont_write_bytecode = True
sys.path.insert(0, str(Path(__file__).resolve().parent.parent / "legacy"))

from pallet_list import Entry, FormatError, Item, read, write


def list_of(nest, pots):
    return f"PALLET LIST\n1 x {nest} 100mm 900g\nTOTAL 1 nests {pots} pots\n"


class Reader(unittest.TestCase):
    def assert_refused(self, text, line, reason):
        with self.assertRaises(FormatError, msg=text) as caught:
            read(text)
        self.assertEqual((caught.exception.line, caught.exception.reason), (line, reason))

    def test_reads_mixed_nests_with_either_line_ending(self):
        text = list_of("A[B[C[C]]]", 4)
        for variant in [text, text.replace("\n", "\r\n"), text.rstrip("\n")]:
            self.assertEqual(read(variant), [Entry(1, ("A", "B", "C", "C"), 100, 900)])

    def test_refuses_a_fourth_level(self):
        self.assert_refused(list_of("A[A[A[A[A]]]]", 5), 2, "brackets go more than 3 deep")

    def test_refuses_malformed_nests(self):
        for nest in ["A[B", "A[B]]", "A[]", "[A]", "A[B]C", "A[B][C]", "A[B,C]", "A]", "É"]:
            self.assert_refused(list_of(nest, 2), 2, "the nest is malformed")

    def test_refuses_malformed_lines(self):
        for line in ["", "0 x A 1mm 1g", "1 x A 1mm", "1 x A B 1mm 1g", "1 x A 1.5mm 1g"]:
            text = f"PALLET LIST\n{line}\nTOTAL 1 nests 1 pots\n"
            self.assert_refused(text, 2, "expected a count, a nest, a height and a weight")

    def test_refuses_a_list_that_is_cut_short_or_adds_up_wrongly(self):
        self.assert_refused("", 1, "expected PALLET LIST")
        self.assert_refused("PALLET LIST\n", 1, "the total is missing or wrong")
        self.assert_refused("PALLET LIST\n1 x A 1mm 1g\n", 2, "the total is missing or wrong")
        self.assert_refused(list_of("A[B]", 3), 3, "the total is missing or wrong")


class Writer(unittest.TestCase):
    def test_nests_only_identical_pots_within_the_depth_and_the_weight(self):
        order = [
            Item("LIGHT", 9, 200, 50, 1000),
            Item("HEAVY", 4, 400, 90, 12500),
            Item("TUBE", 2, 300, None, 2000),
        ]
        self.assertEqual(
            write(order, 25000),
            "PALLET LIST\n"
            "2 x LIGHT[LIGHT[LIGHT[LIGHT]]] 350mm 4000g\n"
            "1 x LIGHT 200mm 1000g\n"
            "2 x HEAVY[HEAVY] 490mm 25000g\n"
            "2 x TUBE 300mm 2000g\n"
            "TOTAL 7 nests 15 pots\n",
        )

    def test_every_pot_reads_back(self):
        for quantity in range(10):
            entries = read(write([Item("A", quantity, 200, 50, 1000)], 3500))
            self.assertEqual(sum(e.copies * len(e.models) for e in entries), quantity)

    def test_refuses_what_it_cannot_list(self):
        for item in [Item("A", 1, 200, 50, 1001), Item("A B", 1, 200, 50, 1000)]:
            with self.assertRaises(ValueError):
                write([item], 1000)


unittest.main()
