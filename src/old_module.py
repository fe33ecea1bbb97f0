"""The Python side of old_module.stet."""

import pallet_list
from stet import Entry, Unreadable


def read(text):
    try:
        entries = pallet_list.read(text)
    except pallet_list.FormatError as error:
        raise Unreadable(error.line, error.reason) from error
    return [Entry(e.copies, list(e.models), e.height_mm, e.grams) for e in entries]


def write(order, lifting_grams):
    items = [pallet_list.Item(i.model, i.quantity, i.height_mm, i.rise_mm, i.grams) for i in order]
    return pallet_list.write(items, lifting_grams)
