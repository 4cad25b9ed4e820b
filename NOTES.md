# Notes

## Open questions about the spec

None.

## Rules that must always hold

1. A slope ends where it first meets the ground, even if it only touches it.
2. No stake is invented. Each one is on the ground, within the surveyed profile.
3. Every location that I ask for appears exactly once, with either a result or a reason.
4. Cut and fill are the areas between the section and the ground, and never cancel each other.
5. The branch that's printed is the one that placed the stake.
6. A mistake in a section or a survey is reported, and never hangs or crashes the command.
7. No piece of a result, and no stake, lies beyond the right of way.
8. An undone attempt leaves no trace in the stakes, the areas or the branch.
9. A fallback is used only when every earlier attempt doesn't fit, and never hides a mistake.
10. Every stake that's printed is exactly the setback further out than the edge of the earthworks.
11. A setback changes no result's areas or branch.
12. Every line of an accepted survey, but for the heading and blank rows, gives its ground point.

## Other rules

- A location between two profiles has its ground blended from them, only over the offsets that both
  cover, and its row says `interpolated`. `--max-gap 0` forbids this. Ground is never extended past a
  survey.
- If only one side finds the ground, the location gets a reason and no stakes. `--side` asks for the
  good side alone.
- Rounding may decide an exact tie. Meetings are judged exactly, but from the slope's rounded start
  and over blended heights that are rounded. A slope down at 3h:1v from height 10 passes offset 2 at
  9⅓, so it misses a peak that's blended to 9.333333, and goes on. Likewise, a slope that would meet
  the ground exactly at its size can end a millionth short, and get another shelf. And it's a piece's
  rounded end that's compared with the right of way.
- Numbers have six decimal places. A survey's extra places are rounded, and a section's or an
  option's are refused. Results print with three, but a station prints with six if it needs them.
- Offsets, heights, sizes, rights of way and the numbers in a slant are within 1,000,000 of zero, so
  that the geometry can be exact. Stations and other numbers may have 12 digits before the point.
- A point that's within half a millionth of the ground is `grounded`.
- If rounding the end of a slope with a size takes it through the ground, it has met the ground there.
- A piece that seeks the ground and starts on it has no length.
- Pieces may follow a meeting, as for a ditch at the toe of a fill. The edge of the earthworks is at
  the very end.
- A meeting at the survey's outermost point counts. A fixed piece that goes beyond it gives a reason.
- A piece or a setback that would pass both the right of way and the survey's edge is reported for
  the nearer, and for the right of way if they're at the same offset.
- A piece that both crosses the right of way and reaches a height beyond 1,000,000 is reported as
  crossing, so a `try` falls back. One that leaves the survey is also reported for that.
- A setback may end exactly on the right of way, or on the survey's outermost point. The right of way
  is the one that the side ends with, even if it was run after the last piece.
- A right of way outlasts the block or part that it's in, unless that's in an attempt that's undone.
- `try` is a reserved word, but `of` and `way` aren't.
- An attempt's default label has its position in its `try`, counting those that have labels too.
- `along` gives a reason outside its first and last stations, so that no design is made up either. A
  `let` is worked out where it stands, even if nothing uses it.
- A side that hasn't ended after 10,000 statements and loop passes gives a reason. So does one whose
  blocks and parts run 500 deep. Text that nests more than 100 deep is refused. A whole `try` is one
  statement, as a whole `if` is, and the steps inside its undone attempts count too. An attempt with
  no statements is one step, kept or not. An empty last `else` isn't an attempt, and takes none.
- A piece's time grows with the ground points that it passes, even in an attempt that's undone. So an
  endless loop of attempts that each run to the survey's edge is slower on a detailed survey.
- A section's line, and so its comment, ends at any of Unicode's line breaks, such as a lone CR.
- A name can't be declared again while it's in scope, and a part can't call itself.
- Each side starts with fresh variables.
- A side that entered no arm, loop or kept attempt has the branch `none`.
- Areas are measured to the section's own outline, with no allowance for pavement or topsoil.
- Only digits make a whole number in a station such as `1+200`, so `1.0+200` is a sum. But any `+` in
  a longer sum can be refused, as the second is in `0.5+10+20`.
- A survey is refused if a station has only one point, or two heights at one offset. Give a cliff a
  small width. Column names ignore case, and other columns are ignored.
- Rows are printed together at the end. Until then, CSV takes about as much memory as it prints, and a
  table about twice that and 0.5 KB a row. That's why `--every` is refused beyond a million steps.
- If the output can't be written, the exit code is 3, or 141 for a closed pipe.
