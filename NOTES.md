# Notes

## Rules that must always hold
1. Every pot that I ordered is on the list exactly once, and no other pot is. In a plan, it's on
   exactly one pallet, and each pallet's list has just the nests placed on it.
2. No two pots in a nest touch. A pot goes inside another only when the padding fits at its base, at
   the outer pot's rim, all the way up, and under every part.
3. Every nested pot is at least half inside its holder, or a quarter inside a holder of its own
   model.
4. A jar is always alone in its nest, and has the room of its belly on a pallet. Any pot whose belly
   is wider than its top is a jar.
5. A nest's height on the list is the height of its highest rim, with each pot as low as it can go.
6. No nest weighs more than I said we can lift, and no pallet more than I said it can carry. Those
   weights, and every weight that's printed, count the straw of each nested pot exactly once.
7. No pallet is higher than I allowed. No nest overhangs the deck, or is closer than the padding to
   another nest or to the board above.
8. I never get a list that the old reader refuses, or reads as something else, so no nest has more
   levels of brackets than the pallet format allows. That goes for each pallet's list too.
9. No line of either file is ever dropped, or read as part of another, without my being told. The
   one exception is that the lone byte 0x85 is text, even in a header. So Latin-1 lines that end in
   it are read as one, and if the file ends in LF there's no warning.
10. A warning never changes the list, the plan or the exit code.

## Other rules
### Nests
- A pot holds one pot, which may hold another. None stand side by side.
- A nested pot's straw weighs the same whatever its model, and even if the padding is 0. Straw
  between nests, boards and posts have no weight.
- A jar is listed as a nest of one, in its place by its rim's width and not its belly's.

### Plans
- A nest's height is only limited in a plan. There, a pot that would make its nest too tall in one
  position may still go in at another, further out.
- Widths are rounded up to even before they're compared. So nests of 399 and 400 mm tie, and a pot of
  599 mm is too wide for a deck of 599.
- `--pallet` takes only digits and a small `x`.

### Files
- Cells may be separated by commas, semicolons, tabs or bars. Columns may come in any order, and their
  names in any case. Other columns and empty rows are ignored.
- In a file with tabs, a quoted cell that holds a tab doesn't count as empty, since it may be two
  ditto marks.
- A quantity may be 0, and an order with just its header gives an empty list. A model's code has to
  match the catalogue's exactly, case included.
- So that nothing overflows, a measure is at most 100 m, a weight at most 1,000 tonnes, and a line's
  quantity at most 1,000,000,000.
- `belly_mm` is written like the catalogue's other measures, so one of 3,001 mm is valid, and too
  wide for any pallet.

### Refusals
- A catalogue is refused if it lists a model twice, or has a pot whose measures can't be real, such
  as one with no mouth, even if that model isn't ordered.
- A file is refused if a column that's used appears twice, if a row has more or fewer cells than its
  header, if it's in UTF-16, or if any column has a stray quote, as in `12" pot`.
- A CR alone isn't a line ending. So a file is refused if its lines end in one, or if it's cut
  between its last CR and LF.
- Of the other line breaks, such as U+2028, the first is reported, before any other mistake in its
  file. Its line is counted by LFs. A Windows-1252 `Â…` has the bytes of U+0085, and is refused too.
- A bad belly is reported before any pot that's too heavy or doesn't fit. If several pots can't be
  loaded, or lack a good belly, the message names one of them.

### Warnings
- Warnings come after the list or plan, with the catalogue's first. A run that's refused, or whose
  output is lost, has none.
- Each row that may have a thousands comma gets its own warning, even if its pot isn't ordered.
  Spaces and quotes round its cells don't count. `quantity` and `weight_g` are looked for in both
  files.
