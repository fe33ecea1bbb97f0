# nestpots
Works out which terracotta pots in an order can travel inside others, and prints the packing list.
It replaces the writer in legacy/pallet_list.py, which only nests identical pots, and checks every
list through that module's reader before printing it.

    $ stet build    # needs Python 3.11 and cc. Keep tmp/main.foreign beside tmp/main.
    $ tmp/main examples/catalogue.csv examples/order.csv --padding 10 --lift 30
    PALLET LIST
    2 x CONCA-60[VASO-40[CIOTOLA-35[VASO-20]]] 470mm 29700g
    1 x CONCA-60[VASO-40[VASO-30]] 450mm 29200g
    1 x VASO-50[VASO-50[VASO-30[VASO-20]]] 547mm 29300g
    1 x VASO-40[VASO-40[VASO-30[VASO-30]]] 509mm 20400g
    1 x CILINDRO-30[VASO-30[VASO-30[VASO-20]]] 509mm 13500g
    1 x CILINDRO-30[VASO-20[VASO-20[VASO-20]]] 360mm 9300g
    1 x CILINDRO-30[VASO-20[VASO-20]] 320mm 8200g
    TOTAL 8 nests 30 pots

`--padding` is the least straw between two pots, in millimetres, and `--lift` is the most that a
nest may weigh, in kilograms. Each line has a number of identical nests, the pots in one from the
outside in, and its height and weight.

The widest pot that's left starts each nest. It takes its own model first, and then the widest
others that fit, each as low as its padding allows. That saves floor space, but isn't always the
best possible packing.

It exits with 1 if a pot is too heavy by itself, 2 for bad input, 3 if the list couldn't be written
out, and 4 if the list failed its check.

## Input
Both files are CSV with a header. The order has the columns `model` and `quantity`. The catalogue
has these, in whole numbers. A pot is taken to be round, with straight sides and a collar at the top.

| Column | Meaning |
|-|-|
| `model` | Its code, made of A-Z, a-z, 0-9 and `. _ / -` |
| `height_mm` | From the ground to the top of the rim |
| `base_mm`, `top_mm` | The outside diameters of the base and of the rim |
| `rim_width_mm` | From the rim's outer edge to the mouth |
| `rim_height_mm` | From the top of the rim to its underside |
| `wall_mm` | The thickness of the sides and of the floor |
| `weight_g` | One pot's weight |

## How sure it is
**Proved,** of the nests that are planned for any order:
- Every ordered pot is in them exactly once, and no other pot is.
- A pot has its padding under its base and its rim, and beside it at every millimetre of height,
  against every pot around it. At least half of it is inside the pot that holds it.
- No nest has more than four pots, or is over the lifting weight.
- A nest's height is that of its highest rim.
- The packer only refuses an order that has a pot over the lifting weight.

**Checked on every run:** the old reader accepts the list, and finds in it the planned nests and the
ordered number of each model. It's proved that a list is only printed after that check.

**Only tested:** reading the files and options, copying each nest's models, height and weight into
the list, the check's own counting, and all of the Python. So is the quality of the packing: that
pots sit as low as they can, and never take more nests or floor than with the old writer at
the same padding.

An order with 1,000 models takes under a second, whatever its quantities, and one with 5,000 takes a
few seconds.
