# nestpots
Shipping empty terracotta planters wastes most of a truck, so the works puts them one inside another,
with straw between. Such a stack is called a nest. nestpots works out which pots in an order can
share a nest. It prints the packing list, or a plan for loading the nests onto pallets.

The list is in the works' pallet format, which the Python module legacy/pallet_list.py defines. That
module has the *old writer*, which only nests identical pots and which this program replaces. It also
has the *old reader*, through which this program checks every list before printing it.

## Making a packing list
You need two CSV files. The catalogue gives each model's measures and weight, as in
examples/catalogue.csv:

    model,height_mm,base_mm,top_mm,rim_width_mm,rim_height_mm,wall_mm,weight_g
    CONCA-60,450,340,600,40,45,20,19000
    VASO-50,430,280,500,30,40,16,12500
    VASO-40,350,220,400,25,35,14,7000
    VASO-30,260,160,300,20,28,11,3200
    VASO-20,180,105,200,14,20,8,1100
    CIOTOLA-35,140,180,350,20,20,10,2600
    CILINDRO-30,320,280,300,22,25,12,6000

The order says how many of each model to ship, as in examples/order.csv:

    model,quantity
    CONCA-60,3
    VASO-50,2
    VASO-40,5
    VASO-30,6
    VASO-20,9
    CIOTOLA-35,2
    CILINDRO-30,3

Build the program, which takes Stet, Python 3.11 and cc, and run it on those files. If you move
tmp/main, keep tmp/main.foreign beside it.

    $ stet build
    $ tmp/main examples/catalogue.csv examples/order.csv --padding 10 --lift 30
    PALLET LIST
    2 x CONCA-60[VASO-40[CIOTOLA-35[VASO-20]]] 470mm 29700g
    1 x CONCA-60[VASO-40[VASO-30]] 450mm 29200g
    1 x VASO-50[VASO-50[VASO-30[VASO-20]]] 547mm 29300g
    1 x VASO-40[VASO-40[VASO-30[VASO-30]]] 509mm 20400g
    1 x CILINDRO-30[VASO-30[VASO-30[VASO-20]]] 509mm 13500g
    1 x CILINDRO-30[VASO-20[VASO-20[VASO-20]]] 360mm 9300g
    1 x CILINDRO-30[VASO-20[VASO-20]] 320mm 8200g
    TOTAL 8 nests 30 pots

Each line has a number of identical nests, the pots in one from the outside in, and its height and
weight. So `CONCA-60[VASO-40[VASO-30]]` is a CONCA-60 that holds a VASO-40, which holds a VASO-30.

- `--padding MM` is the least straw between two pots, in millimetres, measured straight across and
  straight down. Square to a sloping wall, the straw can be up to 30% thinner.
- `--lift KG` is the most that a nest may weigh, in kilograms.
- `--straw GRAMS` is the weight of the straw round one pot that's inside another. It's a whole number
  from 0 to 10,000, and is 0 if it's left out. A nest of four weighs its pots and three lots of straw,
  and a pot by itself has none. The straw counts toward `--lift`, and toward a plan's `--load`, so it
  can change which pots share a nest, and add nests or pallets.

The program exits with 1 if a pot is too heavy by itself or doesn't fit on an empty pallet, 2 for bad
input, 3 if the list or plan couldn't be written out, and 4 if a list failed its check.

## How pots are nested
A nest has up to four pots. The widest pot that's left starts each one. It takes its own model first,
and then the widest others that fit, each as low as its padding allows. That saves floor space, but
isn't always the best possible packing. The order of the lines in either file doesn't change the list.

A pot has to be at least half inside its holder, or at least a quarter inside one with the same model
code. So with thick padding, the list can have more nests than the old writer's.

A jar always travels by itself, since the catalogue doesn't give its shape. A pot is a jar if its
mouth is narrower than the inside of its base, or if its `belly_mm` is more than its `top_mm`.

## Loading pallets
With `--pallet LENGTHxWIDTHxHEIGHT` and `--load KG`, the program prints a loading plan instead of the
list. Each measure is from 1 to 3,000 mm, and HEIGHT is the most that the load may stand above the
deck. `--load` is the most that one pallet's nests may weigh, with the straw in them. No nest is made
taller or heavier than that.

    $ tmp/main examples/catalogue.csv examples/order.csv --padding 10 --lift 30 \
        --pallet 1200x800x1800 --load 600
    1 x PALLET 1586mm 169300g
    LAYER 0mm
    300,300 CONCA-60[VASO-40[CIOTOLA-35[VASO-20]]]
    877,498 CONCA-60[VASO-40[CIOTOLA-35[VASO-20]]]
    LAYER 500mm
    300,300 CONCA-60[VASO-40[VASO-30]]
    802,549 VASO-50[VASO-50[VASO-30[VASO-20]]]
    897,150 CILINDRO-30[VASO-30[VASO-30[VASO-20]]]
    LAYER 1077mm
    200,200 VASO-40[VASO-40[VASO-30[VASO-30]]]
    150,557 CILINDRO-30[VASO-20[VASO-20[VASO-20]]]
    446,463 CILINDRO-30[VASO-20[VASO-20]]
    PALLET LIST
    2 x CONCA-60[VASO-40[CIOTOLA-35[VASO-20]]] 470mm 29700g
    1 x CONCA-60[VASO-40[VASO-30]] 450mm 29200g
    1 x VASO-50[VASO-50[VASO-30[VASO-20]]] 547mm 29300g
    1 x VASO-40[VASO-40[VASO-30[VASO-30]]] 509mm 20400g
    1 x CILINDRO-30[VASO-30[VASO-30[VASO-20]]] 509mm 13500g
    1 x CILINDRO-30[VASO-20[VASO-20[VASO-20]]] 360mm 9300g
    1 x CILINDRO-30[VASO-20[VASO-20]] 320mm 8200g
    TOTAL 8 nests 30 pots

    SHIPMENT 1 pallets 8 nests 30 pots

Identical pallets in a row share a block, which has their number, and one pallet's highest top and
weight. Then come its layers, each with its level and its nests' centres, and its own list. A centre
is `x,y` from one corner, with x along LENGTH. The last line counts every copy.

From above, a nest is a circle as wide as its widest rim, or a jar's belly, rounded up to even. Each
layer goes once through the waiting nests, widest first and then in the list's order. It takes each
that fits, at the least x and then the least y, with the padding between circles. The next layer
stands on a 20 mm board, which is the padding above the highest top. A pallet has at most 1,000
nests, and is full when a new layer would take none.

## The two files
Both files are CSV with a header, and a row is one line. A file is refused if any cell has a line
break (LF or CR), even in the header or in a column that isn't used. A ditto mark (`"`) opens a
quoted cell, so it's refused too. A quoted cell on one line may hold separators and doubled quotes.

Lines end in LF or CR LF. A file is refused if it has U+2028, U+2029, U+0085, a vertical tab or a
form feed anywhere. They're looked for as UTF-8, so a Windows-1252 `…` is still just text. That's the
lone byte 0x85, which is text even in a header. Latin-1 writes U+0085 as that same byte, so lines that
end in it are read as one, and such an order can pass for an empty one. The only sign of that is the
warning that the file may be cut short, and there's none if it ends in LF.

The order has the columns `model` and `quantity`, and its lines for the same model add up. The
catalogue has the columns below, with its measures and weights in whole numbers. Any pot but a jar is
taken to be round, with straight sides and a collar at the top.

| Column | Meaning |
|-|-|
| `model` | Its code, made of A-Z, a-z, 0-9 and `. _ / -` |
| `height_mm` | From the ground to the top of the rim |
| `base_mm`, `top_mm` | The outside diameters of the base and of the rim |
| `rim_width_mm` | From the rim's outer edge to the mouth |
| `rim_height_mm` | From the top of the rim to its underside |
| `wall_mm` | The thickness of the sides and of the floor |
| `weight_g` | One pot's weight |
| `belly_mm` | Optional. The pot's greatest width |

The belly of every pot that's ordered is read, for a list or a plan. A missing column gives no belly,
and so does a cell with no digit from 1 to 9, such as an empty one, `0` or `n/a`. Any other cell has
to be a measure that's at least the pot's base and its top. A plan needs a belly for each jar that's
ordered. Two columns named `belly_mm` always refuse the catalogue.

## Warnings
When the program prints a list or a plan, it also warns on standard error of signs that a file may
have been misread. A warning never changes the list, the plan or the exit code. The two rules are
simple, so a good file can get a warning, and a damaged one may get none.

- **Cut short:** the file doesn't end in a line ending (LF or CR LF). A file that's cut just after
  one has lost whole lines, and gets no warning. Nor does one that was cut and then saved again by an
  editor that ends the last line.
- **Thousands:** in a file separated by commas, a row's `quantity` or `weight_g` is one to three
  digits, and its next cell is exactly three. So `VASO-20,1,000` is read as one pot with the note
  `000`, and its line is named. A good weight of 900 just before a belly of 421 is named too. A comma
  in another column gets no warning, and nor does `1,000 pots`.

## How long it takes
A list for 1,000 models takes under a second, whatever its quantities, and one for 5,000 takes up to
about ten seconds. A plan for 200 models on 1200x800x1800 pallets takes a tenth of a second for
ordinary pots, but a plan can take much longer. These are the two slowest that are known, and another
order could be slower still.

- A plan for 200 models of every size from 20 to 500 mm took 4 s, and up to 5.5 s in other runs.
- A plan for 5,000 nearly identical models on a low pallet took 29 s, and up to 54 s in other runs.

## What is proved
The proofs begin at the rows that are read from the two files and the options that are read from the
command line. They end at the bytes that are written out. `is_right_list` and `is_right_plan` in
src/promise.stet say what a right list and a right plan are, and the claims on `run` and `main` in
src/main.stet say that nothing else is printed. `stet prove` checks them all.

The proofs take any pot but a jar to have straight sides. So a bellied pot with a wide mouth is only
kept apart if the catalogue gives its belly.

The following is proved of every list that's printed, and of a plan's lists taken together.
- It has as many of each model as the order's lines add up to, and no other pot.
- Each line spells out a nest of the catalogue's pots from the outside in, with the height of its
  highest rim. Its weight is that of its pots, plus the stated straw once for each pot that's inside
  another. The last line has the right totals.
- A pot has the stated padding beside it at every millimetre of height, and straight under its base,
  its wall and its rim, against every pot around it. Its rim is also that far from the edge of each
  of their mouths, either across or up.
- Each pot sits as low as it can: at any lower millimetre, it would lack some of that padding.
- At least half of a pot is below its holder's rim, or a quarter if they have the same model code.
- A pot with a narrow mouth, or with a belly wider than its top, is alone in its nest. No pot has a
  belly that couldn't be read, or that's less than its base or its top.
- No nest has more than four pots, or is over the stated lifting weight with its straw.

The following is proved of every plan that's printed.
- Every ordered pot is on exactly one pallet, and each pallet's list has just the nests placed on it.
- Each nest lies within the deck, by the rim and the belly of every pot in it.
- A nest is at least the padding from every other in its layer, and from the boards above it.
- No pallet is empty, has more than 1,000 nests, is higher than allowed, or is over `--load` with
  the straw in its nests.
- A pallet's heading has its highest top and the sum of its nests' weights, straw included. The last
  line has the right totals.

The following is proved of every run.
- It prints at most one list or plan. Apart from `--help`, it only exits with 0 once that's written.
- If the options and the rows can be read, it prints a list unless a model is listed twice or is
  unknown, there are more than 2^56 of one, an ordered pot has a bad belly or is too heavy by itself,
  the old reader disagrees, or the write fails.
- A plan is only refused for those reasons and two more: an ordered jar has no belly, or an ordered
  pot doesn't fit on an empty pallet.
- The packing and the loading always finish, and the packing never crashes. Nothing in this program's
  Stet code overflows or indexes out of range. That leaves out running out of memory, the libraries'
  own code, and the Python. If the Python crashes, so does the run, with no list.

## What is checked on every run
The old reader has to accept the list, and find in it the planned nests and the ordered number of each
model. In a plan, it has to accept each pallet's list, and find in it the nests placed on that pallet.
It's proved that a list or a plan is only printed after those checks.

## What is only tested
`stet test --scripts` runs the tests, which cover these things that no proof does.
- A file's text is turned into the right rows, a cell into the right belly, and the command line into
  the right options. Generated files, in every layout that NOTES.md allows, have to give back each of
  their rows. They have to be refused if they have a line break in a cell, or one of another kind
  anywhere. So it's tested, and not proved, that no line is dropped or read as part of another.
- The right files and lines get a warning, and a warning changes nothing else, even if it can't be
  written.
- No other pot is mistaken for a jar, and so left by itself or refused for having no belly.
- Each failure has the right message and exit code.
- The Python works, and its limit on brackets is the same as this program's.
- The packing nests what it can in the order described above, whatever the order of the lines. It
  takes no more nests or floor than the old writer, if that too keeps to the padding and only nests a
  pot that's at least a quarter inside, and the straw has no weight.
- `--straw 0` gives the same list or plan as leaving it out.
- The loading follows the order described above, which decides where each nest goes, the level of
  each layer, and which pallets share a block. It's compared with a model that tries every millimetre.

## Where to read more
NOTES.md has the rules that must always hold, and the finer ones that this page leaves out. In the
code, start at `run` in src/main.stet, which calls each step in turn. A module's tests are in the
.tests file beside it. Those in src/end_to_end/ run the whole command, and the scripts in test/ run
the built program.
