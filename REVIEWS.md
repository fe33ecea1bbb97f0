# Reviews
The owner has since decided every case below. README.md and NOTES.md have the rules that hold today.

## 2027-01-09, of db11357
**No bug found.**

### For the owner to decide
The program does as its tickets say in each of these, but each could hurt. The worst is first.

1. **A pot with a belly and a wide mouth is taken to have straight sides, even if the catalogue gives
   its belly.** It's only a jar if its mouth is narrower than the inside of its base, and a jar on a
   narrow foot isn't. I added `belly_mm` to the example catalogue's columns, with the row
   `ORCIO,600,300,400,40,40,20,30000,700`, and used `--padding 10 --lift 50`. Both runs exit with 0
   and no warning.
   - One ORCIO and one CONCA-60 give `1 x CONCA-60[ORCIO] 641mm 49000g`. The belly is 700 mm, and the
     CONCA-60's mouth is 520.
   - Two ORCIO with `--pallet 1200x800x1800 --load 600` stand at `200,200` and `290,600`. Both
     overhang the deck by 150 mm, and their bellies overlap by 290.

   Should any pot whose `belly_mm` is more than its top count as a jar?
2. **A file that's cut short in its last number is read as if it were whole.** Without its last three
   bytes, the example catalogue gives CILINDRO-30 a weight of 60 g. One of those and one CONCA-60, with
   `--padding 10 --lift 20`, give `1 x CONCA-60[CILINDRO-30] 450mm 19060g`, which really weighs 25 kg.
   The only sign is that the last line has no line ending, and files typed by hand often have none
   either. Should that be refused, or warned of?
3. **The straw counts toward `--lift` and `--load`,** which is still the open question in NOTES.md.
   With `--straw 150`, the README's example takes 9 nests instead of 8. That's the safer reading.

### What I tried
- About 3,700 random small orders, as lists and as plans, with jars, ties, twin models, straw and tight
  limits. Each matched, byte for byte, a separate model that tries every millimetre, one nest and one
  pallet at a time. The model first needed one rule that README.md didn't give: a rim is kept the
  padding from the edge of a mouth, either across or up. It errs toward more straw.
- Each option at its limits, just past them, repeated and misspelt. Nests and pallets exactly at
  `--lift`, `--load` and the pallet's size, and a gram or a millimetre over.
- Numbers such as `1.000`, `1,000`, `1e3` and `010`, model codes such as `TOTAL`, `-` and `007`, and
  missing or bad bellies. Files with a byte order mark, Latin-1, UTF-16, stray CRs, ditto marks, a
  second header, a 5 MB cell, 20,000 columns and a million lines.
- Files that were swapped, piped in or reached by a link, a closed or full output, six runs at once,
  another `pallet_list.py` on the Python path, and a missing main.foreign.
- Speed, with quantities up to a billion. Lists for 5,000 models took up to 3.6 s. Plans for 200 models
  took up to 1.9 s on 1200x800x1800 pallets, and 3.6 s on the largest.

## 2027-01-09, second review, of 2b21de1
**No bug found.** The three cases above are still open.

### For the owner to decide
The worst is first. The first two use the example catalogue and `--padding 10 --lift 30`, and exit
with 0 and no warning.

1. **A thousands comma can pass for a separator.** Under the header `model,quantity,note`, the
   hand-typed row `VASO-20,1,000` gives `1 x VASO-20 180mm 1100g`, since `000` is read as the note.
   It's valid CSV, and needs two slips, the comma and the missing last cell. Either alone is refused.
   Should a cell of just three digits, straight after a quantity, be refused?
2. **An order whose lines end in U+2028 or U+0085 can pass for an empty one.** With either after
   `model,quantity,note` and after `VASO-20,2,a`, the whole file is read as its header, and the list is
   `TOTAL 0 nests 0 pots`. The ticket only calls LF and CR line breaks, and such files are rare.
3. **Some plans are slower than the last paragraph of README.md suggests.** Neither order is a likely
   one. Both use `--padding 1 --lift 30 --load 600`.
   - 200 models on 1200x800x1800 pallets took 5.5 s, where README.md says up to about three, and the
     ticket "a few". The slowest in test/large_plans.py took 3.4 s here. Model i, from 0 to 199, has a
     top of 20 × 25^(i/199), half of that for its base and height, a quarter for its grams, 1 for its
     other measures, and a quantity of 10^(9 − 6i/199) − 1, all rounded down.
   - 5,000 models on 1200x800x540 pallets took 54 s, and 1,000 took 1.9 s. Model i has the measures
     `400,200+i%7,400+i%5,20,30,12,1000`, and a random quantity of up to a billion.

### What I tried
- 300 orders of 30 to 200 models, with jars, ties and straw, on three sizes of pallet. The nests of
  each list were loaded by a separate model that tries every millimetre, a pallet at a time. All the
  plans matched byte for byte. They had 6,914 pallets, of which 19 reached 1,000 nests.
- The true distance between the two pots of 58,000 nests, from their printed heights. The least was
  71% of the padding, so the README's "up to 30% thinner" held.
- A search of 320 orders for the slowest plan of 200 models, and plans for 1,000 and 5,000 models.
- Signals while it works and while it writes, its Python process killed, a slow non-blocking pipe, and
  an output file that can't grow. It never exited with 0 without the whole plan.
- An empty environment, other locales, Python's own variables, closed standard streams, the program
  reached by a link on the PATH, and file names with accents, Latin-1 or a line break.
- Broken UTF-8 and control characters at a line's end, `sep=;`, a totals row, files joined end to end,
  one file as both catalogue and order, and a list given as the order.
