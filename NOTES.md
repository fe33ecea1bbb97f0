# Notes

## Open questions
- Should the lone byte 0x85 be refused in a header? It's `…` in Windows-1252, which has to be read as
  text, but it's U+0085 in Latin-1. So an order in Latin-1 whose lines end in it, and whose last
  column isn't used, still passes for an empty one. It gets the warning that it may be cut short,
  unless it also ends in LF, which is a gap in rule 8.

## Rules that must always hold
1. Every pot that I ordered is on the list exactly once, and no other pot is. In a plan, it's on
   exactly one pallet.
2. A pot goes inside another only when the padding fits at its base and at the outer pot's rim.
3. No two pots in a nest touch: there's room for the straw all the way up, and under every part.
4. No nest has more levels of brackets than the pallet format allows.
5. No nest weighs more than I said we can lift, with its straw.
6. A nest's height on the list is the height of its highest rim, with each pot as low as it can go.
7. I never get a list that the old reader refuses, or reads as something else. That goes for each
   pallet's list too.
8. No line of either file is ever dropped, or read as part of another, without my being told.
9. A jar is always alone in its nest, and has the room of its belly on a pallet. Any pot whose belly
   is wider than its top is a jar.
10. Every nested pot is at least half inside its holder, or a quarter inside a holder of its own
    model.
11. Each pallet's list has just the nests placed on it.
12. No nest overhangs the deck, or is closer than the padding to another nest or to the board above.
13. No pallet is higher or heavier than I allowed, with the straw in its nests.
14. Every nest's and pallet's weight that's printed counts the straw of each nested pot exactly once.
15. Without `--straw`, or with 0, every list and plan is as it was before there was such an option.
16. A warning never changes the list, the plan or the exit code.

## Other rules
- A pot holds one pot, which may hold another, up to four in all. None stand side by side.
- Each pot that's inside another adds `--straw` grams to its nest, whatever its model and even if the
  padding is 0. Straw between nests, boards and posts have no weight.
- A nest's height is only limited in a plan.
- A jar is listed as a nest of one, in its place by its rim's width and not its belly's.
- Only the same model code counts as a pot's own model, even if another has the same measures.
  Exactly a quarter inside, or exactly half, will do.
- A catalogue is refused if it lists a model twice, or has a pot whose measures can't be real, such
  as one with no mouth, even if it isn't ordered.
- Order lines for the same model add up. A quantity may be 0, and an order with just its header gives
  an empty list. A model's code has to match the catalogue's exactly, case included.
- Cells may be separated by commas, semicolons, tabs or bars. Columns may come in any order, and their
  names in any case. Other columns and empty rows are ignored. A file is refused if a column that's
  used appears twice, or if a row has more or fewer cells than its header.
- A file is also refused if it's in UTF-16, if its lines end in CR alone, or if any column has a
  stray quote, as in `12" pot`.
- Of the other line breaks, such as U+2028, the first is reported, before any other mistake in its
  file. Its line is counted by LFs. A Windows-1252 `Â…` has the bytes of U+0085, and is refused too.
- A CR alone isn't a line ending, so a file that's cut between its last CR and LF is refused.
- Warnings come after the list or plan, with the catalogue's first. A run that's refused, or whose
  output is lost, has none.
- Each row that may have a thousands comma gets its own warning, even if its pot isn't ordered.
  Spaces and quotes round its cells don't count. `quantity` and `weight_g` are looked for in both
  files.
- In a file with tabs, a quoted cell that holds a tab doesn't count as empty, since it may be two
  ditto marks.
- The order of the lines in either file doesn't change the list.
- So that nothing overflows, a measure is at most 100 m, a weight at most 1,000 tonnes, and a line's
  quantity at most 1,000,000,000. An order whose lines add up to more than 2^56 of one model is
  refused.
- In a plan, a pot that would make its nest too tall in one position may still go in at another,
  further out.
- Widths are rounded up to even before anything else. So nests of 399 and 400 mm tie, and a pot of
  599 mm is too wide for a deck of 599.
- `--pallet` takes only digits and a small `x`.
- `belly_mm` is written like the catalogue's other measures, so one of 3,001 mm is valid, and too
  wide for any pallet. A bad one is reported before any pot that's too heavy or doesn't fit.
- If several pots can't be loaded, or lack a good belly, the message names one of them.
