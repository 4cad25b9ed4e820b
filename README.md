# stakeout

Tells a highway crew where to drive the slope stakes. An engineer writes the road's cross-section as
connected pieces, with conditions and loops. `stakeout` runs it along a ground survey, and prints
the stakes' offsets and heights, the cut and fill areas, and the branch taken.

```
$ stet release -o out/stakeout
$ out/stakeout examples/hillside.section examples/hillside.csv --from 20 --to 100 --every 30
station  ground        L offset  L height  R offset  R height      cut   fill  branch or reason
 20.000  interpolated   -12.529    98.388     8.421   101.091    2.941  7.863  left: low_fill | right: cut
 50.000  interpolated   -13.866    98.654    13.643   106.318   32.188  2.191  left: low_fill | right: cut
 80.000  surveyed        -8.524   102.394    30.994   116.484  194.340  0.000  left: cut | right: cut; bench x2
100.000  -                    -         -         -         -        -      -  NO STAKES: left: line 27: the slope leaves the survey at offset -18.000 before it meets the ground
stakeout: no stakes at 1 of 4 locations
```

| Option | Meaning |
|-|-|
| `--every D` | Stake at this interval, and at the last station. It may take up to 1,000,000 steps. |
| `--from S`, `--to S` | Where `--every` starts and ends. They default to the survey's ends. |
| `--at S` | Stake at this station too. It can be repeated. |
| `--max-gap D` | Don't blend the ground between profiles that are more than D apart. |
| `--setback D` | Put each stake D further out than the edge of the earthworks. |
| `--side left`, `--side right` | Do one side alone. The areas are then that side's. |
| `--csv` | Print CSV in place of a table. |
| `--why` | Add a last column, which says why each undone attempt didn't fit. |

With neither `--every` nor `--at`, it does each surveyed station. It exits with 0 if every location
has a result, 1 if any has a reason, and 2 if a file or an option is wrong.

### Setting the stakes back

A stake at the very edge of a cut or a fill is soon knocked out. `--setback D` moves each one D further
from the center line, measured level, and prints its new offset and the ground's height there. One
whose section ends on the center line moves toward its own side. A setback isn't a piece, so a result
has the same areas, branch and `--why` as without it.

A stake still has to be within the right of way and the survey. If there's no room for the whole
setback, the location gets a reason, and no `try` falls back to make room:

```
left: the setback crosses the right of way at offset -14.000
```

## The survey

A CSV file with the columns `station`, `offset` and `height`, and a row for each ground point, in any
order. Offsets are negative left of the center line. Use one unit throughout, such as meters or feet.
The ground runs straight between points, and is blended between one profile and the next. The row of
a location between two profiles says `interpolated`.

Each row has to be on one line. A survey is refused if a quoted cell, even a heading, holds a line
feed or a carriage return, and the message names the line where that quote opens. So write out a note
in place of a ditto mark (`"`), and keep it to one line.

## The section

```
# Meters. The lane widens between stations 40 and 100.
let width = along(0: 3.5, 40: 3.5, 100: 5, 120: 5)
center height along(0: 100, 120: 102.4)

lane out width at -2%
if cut {
  ditch down 0.5 at 3h:1v
  slope up 6 at 1h:1v
  while not grounded as bench {
    shelf out 3
    slope up 6 at 1h:1v
  }
} else as fill {
  slope down at 2h:1v
}
```

A section runs once for each side, outward from the center line. Each piece starts where the last
one ended. The last one has to end on the ground, at the edge of the earthworks, and the stake goes
there unless it's set back.

A piece is `KIND out|up|down [SIZE] [at SLANT] [until ground]`.

- **Kind.** A `slope` or a `shelf` ends at its first meeting with the ground, or at its size if that
  comes sooner. A `lane`, `shoulder`, `curb`, `ditch` or `wall` keeps its size and may pass through
  the ground, unless it says `until ground`. A piece that ends at the ground needs no size.
- **Size.** It's a width after `out`, and a height after `up` or `down`.
- **Slant.** Write `2%`, `3h:1v` or `1v:3h`. After `out`, a negative slant, such as `-2%` or
  `3h:-1v`, falls away from the center. With no slant, `out` is level, and `up` and `down` are
  vertical.

| Statement | Meaning |
|-|-|
| `center height N` | The road's height at the center line. Only `let` and `part` may come before it. |
| `let name = N`, `set name = N` | Declare a variable for the rest of its block, or change it. |
| `if C { … } else if C { … } else { … }` | Choose a branch. |
| `try { … } else try { … } else { … }` | Keep the first attempt that fits. |
| `while C { … }` | Repeat. |
| `left { … }`, `right { … }` | Run on that side only. |
| `part name(a, b) { … }`, `name(1, 2)` | Define a group of statements, and use it further down. |
| `right of way N` | For the rest of this side, a piece that would go further than N from the center line gives a reason. If several are run, the nearest counts. |
| `refuse "why"` | Give this location a reason in place of a result. |

A statement ends at a new line or a `;`, and `#` starts a comment. The printed branch lists each arm
and loop pass that was entered, by its condition, or by a label if `as label` comes before its `{`.
It lists a kept attempt too.

- **Numbers** (N) have `+ - * /`, parentheses, `min(…)` and `max(…)`. `along(station: N, …)` varies
  evenly from each of its stations to the next. `station` is the location. `distance` (from the
  center line), `height`, `ground` and `depth` (`ground - height`) are measured where the last piece
  ended, or at the center line if none has. `height` and `depth` can't be used until after
  `center height`.
- **Stations** are plain numbers, such as `1200`. A section is refused if a whole number, `+` and two
  or more digits come with no space between, as in `1+200` or `12+50.00`, except in a comment or the
  text of `refuse`. Write such a sum with spaces. `1+2`, `0.5+10` and `w1+10` are sums.
- **Conditions** (C) have `< <= == != >= >`, `and`, `or` and `not`. `cut`, `fill` and `grounded` say
  that the last piece ended below, above or on the ground.

### Falling back

```
right of way 14
lane out 4
try as flat {
  slope down at 4h:1v
} else try as steep {
  slope down at 2h:1v
} else as wall {
  wall down until ground
}
```

The first attempt that fits is kept, and a later failure doesn't reopen the choice. An attempt doesn't
fit if a piece leaves the survey, heads away from the ground or crosses the right of way, if it's
already past a right of way, if it runs `refuse`, or if it ends off the ground. Its pieces, variables,
labels and rights of way are then undone. Any other reason, such as division by zero, is a mistake,
and no `try` catches it.

If no attempt fits, the last `else` runs, and needn't end on the ground. Without one, the `try` fails
with its last attempt's reason, which an attempt around it takes as its own. The default labels are
`try 1`, `try 2` and so on, and `fallback`.

`--why` shows whether a wall calls for more land or a wider survey. For a result, it lists the undone
attempts in order, left side first, and leaves out any that were inside another undone attempt:

```
left: flat: line 5: the slope crosses the right of way at offset -14.000 | right: flat: …
```

NOTES.md has the limits and the finer rules.

## What's proved, and what's tested

Positions are worked out to a millionth of a unit, and "on the ground" and "on its line" allow half a
millionth each way. The proofs start from the options, section and survey as they were read, so they
can't tell if a file was misread. They say what a run gives if it doesn't crash.

These are proved:

- **Locations.** The report has one row for each station that the options ask for, in order, and no
  others. `--every` is refused just when it runs backward or takes more than a million steps.
  Working out each row always ends. A row has a reason only if that station has no ground, or if a
  side that was asked for got no stake from the section, or has no room for the setback.
- **Stakes.** A result has a stake for each side that was asked for. It's on that side of the center
  line, and on the survey's ground at the row's station, within the surveyed width.
- **Ground.** A surveyed profile is used as it is. A blend has the width that its two neighbors share
  and all their bends within it, and its heights are theirs in proportion, but for rounding. It's
  refused only if they share no width, or are further apart than `--max-gap`.
- **Pieces.** `center height` starts the section on the center line, at that height. Each piece
  that's run starts where the last one ended, and follows the slant that it was given. A fixed one
  has its size. A `slope`, a `shelf` or a piece that says `until ground` ends at the ground or at its
  size, and goes past neither. A touch is a meeting. Such a piece, if it's level or sloping, is only
  said to leave the survey if it meets the ground nowhere ahead in that profile.
- **Right of way.** A `right of way` takes effect at its distance, unless there's a nearer one, and
  is only lifted by undoing an attempt that it's in. No piece of a result goes beyond it, and nor does
  the stake. A level or sloping piece is only stopped by it if neither its size nor the ground would
  end it by then, and if the survey's edge isn't nearer.
- **Fallbacks.** An attempt that isn't kept changes nothing but the count of steps and the list for
  `--why`. One that's kept ends on the ground, and the section goes on from its pieces, variables,
  labels and right of way. A later attempt or the last `else` is only used if each earlier attempt was
  made, and had a statement that didn't fit or ended off the ground. A side has no stake if a
  statement in any attempt, kept or not, fails for its arithmetic, a bad size, slant or right of way,
  a height out of range, or the limits on steps and nesting. Every attempt that's kept or undone
  takes at least one step, so a side never holds more undone attempts than it has taken steps.
- **Setback.** A stake is exactly the setback further out than the end of its side's last piece, at
  the ground's height there. A location that has a result with a setback also has one without it, with
  the same areas, branch and undone attempts. A section that ends on the ground is only refused its
  stake if the setback would pass the right of way or the survey's edge.
- **Areas.** Cut and fill are measured separately, along the pieces from the center line to the
  end of the last. Each is the area between the pieces and the ground, but for rounding. For a cutting
  30 wide and 10 deep, the error is under 0.001 before it's printed.
- **Branch.** An arm is run only if its condition holds, and its label is then recorded. One that
  isn't run records nothing, and no label is dropped, except with an undone attempt. A result keeps
  those labels, in order. Printing them is only tested.
- **Output.** The CSV is the headings and one record for each row. In both formats each number is in
  its own column, to the nearest thousandth, a station is exact, and a reason comes with no stakes.
  Once all the rows are written, the exit code is 1 if any has a reason, and 0 if none has. If a file
  is refused, no rows are printed.
- **No overflow or crash** in blending the ground, drawing a piece, setting a stake back or measuring
  the areas.

**The proof of the first meeting stops at rounding.** It's exact for the slope from its rounded start,
over the rounded ground. Each piece's end is rounded to a millionth, and a blended height can be off
by a millionth. So a slope that would only just touch a peak can miss it, and go on to a meeting much
further out, and one that would only just miss it can stop there. A millionth can also decide `cut`,
`fill` or `grounded`, or whether an attempt fits, and so the branch. For example, a slope down at
3h:1v from height 10 passes offset 2 at 9⅓, so it misses a peak that's blended to 9.333333.

These are only tested:

- Reading the options and both files, including that a bad file is refused and that no ground point
  is lost. So are handing what was read to the proved code, and passing its exit code on.
- The values of formulas and conditions, including `distance`, `height`, `ground` and `depth`, and
  which statements run in what order. So it's also only tested that nothing but a piece extends the
  section, and that a section which should give a stake does give one.
- That each of the listed ways not to fit does lead to the next attempt, that an attempt starts from
  where its `try` did, and which reason a `try` with no `else` gives.
- The text of the branch, with its counts such as `x2`, the wording of the reasons and the headings,
  and what `--why` lists.
- The table's last column for a result, and laying the table's cells out as lines.
- That a long road with long branches takes at most three times the memory that it prints, and that
  a piece takes about as long however much ground is beyond its size or the right of way.
- That nothing else crashes, and that reading the files ends.

The tests compare whole locations, generated statements, fallbacks and setbacks, and the printed table
with independent models, try odd and damaged input, and run 100 km of road through the built program.

These are checked at run time: a profile's offsets and a survey's stations increase, and a parsed
`slope` or `shelf` is marked as seeking the ground. The limits on steps and nesting are too.
