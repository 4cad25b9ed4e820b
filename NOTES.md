# Notes

## Open questions about the spec

None.

## Rules that must always hold

1. A slope ends where it first meets the ground, even if it only touches it.
2. No stake is invented. Each one is on the ground, within the surveyed profile, and exactly the
   setback further out than the edge of the earthworks. Neither it nor any piece of a result lies
   beyond the right of way.
3. Every location that I ask for appears exactly once, with either a result or a reason.
4. Cut and fill are the areas between the section and the ground, and never cancel each other.
5. The branch that's printed is the one that placed the stake.
6. An undone attempt leaves no trace in the stakes, the areas or the branch, and a setback leaves
   none in the areas or the branch.
7. A fallback is used only when every earlier attempt doesn't fit.
8. A mistake in a section or a survey is reported. No `try` hides it, and it never hangs or crashes
   the command.
9. Every line of an accepted survey, but for the heading and blank rows, gives its ground point.

## Other rules

### Numbers

- Numbers have six decimal places. A survey's extra places are rounded, and a section's or an
  option's are refused. Results print with three, but a station prints with six if it needs them.
- Offsets, heights, sizes, rights of way and the numbers in a slant are within 1,000,000 of zero, so
  that the geometry can be exact. Stations and other numbers may have 12 digits before the point.
- Rounding may decide an exact tie. A meeting is judged exactly, but from the slope's rounded start
  and over rounded heights. It's a piece's rounded end that's compared with the right of way, and
  that's `grounded` if it's within half a millionth of the ground. So a slope with a size has met
  the ground if rounding its end takes it through, and one that would meet it exactly at its size
  can end a millionth short, and get another shelf.

### The ground

- A survey is refused if a station has only one point, or two heights at one offset. Give a cliff a
  small width. Column names ignore case, and other columns are ignored.
- Ground is never extended past a survey, so a blend covers only the offsets that both of its
  profiles do. `--max-gap 0` forbids blending.

### Pieces and stakes

- A piece that seeks the ground and starts on it has no length.
- Pieces may follow a meeting, as for a ditch at the toe of a fill.
- A piece or a setback may end exactly on the right of way, or on the survey's outermost point. One
  that would go further gives a reason, which names the nearer of the two, or the right of way if
  they're at the same offset. That's the reason even if the piece also reaches a height beyond
  1,000,000, so a `try` falls back.
- A right of way outlasts the block or part that it's in, and holds for the setback even if it was
  run after the last piece.
- If only one side finds the ground, the location gets a reason and no stakes. `--side` asks for the
  good side alone.
- Areas are measured to the section's own outline, with no allowance for pavement or topsoil.

### The section's text and statements

- A line, and so its comment, ends at any of Unicode's line breaks, such as a lone CR.
- Only digits make a whole number in a station such as `1+200`, so `1.0+200` is a sum. But any `+`
  in a longer sum can be refused, as the second is in `0.5+10+20`.
- The language's own words, such as `try`, are reserved, apart from `of`, `way`, `h` and `v`. A name
  can't be declared again while it's in scope, and a part can't call itself.
- Each side starts with fresh variables. A `let` is worked out where it stands, even if nothing uses
  it.
- `along` gives a reason outside its first and last stations, so that no design is made up.
- An attempt's default label has its position in its `try`, counting those that have labels too. A
  side that entered no arm, loop or kept attempt has the branch `none`.

### Limits

- A side that hasn't ended after 10,000 steps gives a reason. Each statement and each loop pass is a
  step, even inside an undone attempt, and a whole `if` or `try` is one statement. An attempt with
  no statements is one step, kept or not, but an empty last `else` is none.
- A side whose blocks and parts run 500 deep gives a reason. Text that nests more than 100 deep is
  refused.
- A piece's time grows with the ground points that it passes, even in an attempt that's undone. So
  an endless loop of attempts that each run to the survey's edge is slower on a detailed survey.
- Rows are printed together at the end. Until then, CSV takes about as much memory as it prints, and
  a table about twice that and 0.5 KB a row. That's why `--every` has its limit.
- If the output can't be written, the exit code is 3, or 141 for a closed pipe.
