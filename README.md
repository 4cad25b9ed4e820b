# stakeout

`stakeout` tells a highway crew where to drive the stakes that mark the edge of a road's earthworks.
You give it a survey of the ground and a cross-section of the road. At each location along the road,
it extends the section's slopes until they meet the ground, and prints where they do.

## A first run

The survey is a CSV file with a row for each ground point. A point's *station* is its distance along
the road, and its *offset* is its distance from the center line, which is negative on the left. The
points at one station make up a *profile*. This is examples/simple.csv, which has three profiles:

```
station,offset,height
0,-20,97
0,0,98
0,20,98.5
40,-20,99
40,0,101
40,20,104
80,-10,95
80,0,97
80,20,99
```

The section says how to build the road outward from the center line, and is run once for each side.
This is examples/simple.section. It draws a lane that's 4 wide. If that ends below the ground, the
road is in a *cut*, and a slope climbs to the ground. Otherwise it's on a *fill*, and a slope falls.

```
center height 100
lane out 4 at -2%
if cut {
  slope up at 1h:1v
} else as fill {
  slope down at 2h:1v
}
```

Build the program, and ask for stakes at every 20 along the road:

```
$ stet release -o out/stakeout
$ out/stakeout examples/simple.section examples/simple.csv --every 20
station  ground        L offset  L height  R offset  R height     cut    fill  branch or reason
  0.000  surveyed        -8.711    97.564     7.467    98.187   0.000  24.028  left: fill | right: fill
 20.000  interpolated    -5.694    99.073     4.119    99.860   0.000   4.194  left: fill | right: fill
 40.000  surveyed        -4.618   100.538     5.976   101.896  10.590   0.000  left: cut | right: cut
 60.000  interpolated    -8.343    97.749     4.672    99.584   0.000  11.322  left: fill | right: fill
 80.000  -                    -         -         -         -       -       -  NO STAKES: left: line 6: the slope leaves the survey at offset -10.000 before it meets the ground
stakeout: no stakes at 1 of 5 locations
```

Every location gets one row. A *result* has the offset and height of the left and right stakes, the
areas of cut and fill, and the *branch*, which is the choices that the section made. The ground is
`interpolated` if the location is between two profiles. A location that can't be staked gets a
*reason* in place of a result. At station 80 the survey stops too soon on the left, and no stake is
made up.

For a fuller road, with a widening lane, a ditch and shelves, run examples/hillside.section on
examples/hillside.csv.

## Options

| Option | Meaning |
|-|-|
| `--every D` | Stake at this interval, and at the last station. It may take up to 1,000,000 steps. |
| `--from S`, `--to S` | Where `--every` starts and ends. They default to the survey's ends. |
| `--at S` | Stake at this station too. It can be repeated. |
| `--max-gap D` | Don't blend the ground between profiles that are more than D apart. |
| `--setback D` | Put each stake D further out than the edge of the earthworks. |
| `--side left`, `--side right` | Do one side alone. The areas are then that side's. |
| `--csv` | Print CSV in place of a table. |
| `--why` | Add a last column, which says why each undone attempt didn't fit. |

With neither `--every` nor `--at`, it does each surveyed station. It exits with 0 if every location
has a result, 1 if any has a reason, and 2 if a file or an option is wrong.

## The survey

The survey needs the columns `station`, `offset` and `height`, and its rows may come in any order.
Use one unit throughout, such as meters or feet. The ground runs straight between a profile's
points, and is blended between one profile and the next.

Each row has to be on one line. A survey is refused if a quoted cell, even a heading, holds a line
feed or a carriage return, and the message names the line where that quote opens. So write out a
note in place of a ditto mark (`"`), and keep it to one line.

## The section

This section widens its lane along the road, and adds a level shelf whenever a cut climbs by 6:

```
# Meters. The lane widens between stations 40 and 100.
let width = along(0: 3.5, 40: 3.5, 100: 5, 120: 5)
center height along(0: 100, 120: 102.4)

lane out width at -2%
if cut {
  ditch down 0.5 at 3h:1v
  slope up 6 at 1h:1v
  while not grounded as bench {
    shelf out 3
    slope up 6 at 1h:1v
  }
} else as fill {
  slope down at 2h:1v
}
```

A section runs once for each side, outward from the center line. Each piece starts where the last
one ended. The last one has to end on the ground, at the edge of the earthworks, and the stake goes
there unless it's set back.

A piece is `KIND out|up|down [SIZE] [at SLANT] [until ground]`.

- **Kind.** A `slope` or a `shelf` ends at its first meeting with the ground, or at its size if that
  comes sooner. A `lane`, `shoulder`, `curb`, `ditch` or `wall` keeps its size and may pass through
  the ground, unless it says `until ground`. A piece that stops at the ground is said to *seek* it,
  and needs no size.
- **Size.** It's a width after `out`, and a height after `up` or `down`.
- **Slant.** Write `2%`, `3h:1v` or `1v:3h`. After `out`, a negative slant, such as `-2%` or
  `3h:-1v`, falls away from the center. With no slant, `out` is level, and `up` and `down` are
  vertical.

| Statement | Meaning |
|-|-|
| `center height N` | The road's height at the center line. Only `let` and `part` may come before it. |
| `let name = N`, `set name = N` | Declare a variable for the rest of its block, or change it. |
| `if C { … } else if C { … } else { … }` | Choose a branch. |
| `try { … } else try { … } else { … }` | Keep the first attempt that fits. |
| `while C { … }` | Repeat. |
| `left { … }`, `right { … }` | Run on that side only. |
| `part name(a, b) { … }`, `name(1, 2)` | Define a group of statements, and use it further down. |
| `right of way N` | For the rest of this side, a piece that would go further than N from the center line gives a reason. If several are run, the nearest counts. |
| `refuse "why"` | Give this location a reason in place of a result. |

A statement ends at a new line or a `;`, and `#` starts a comment. The printed branch lists each arm
and loop pass that was entered, by its condition, or by a label if `as label` comes before its `{`.
It lists a kept attempt too.

- **Numbers** (N) have `+ - * /`, parentheses, `min(…)` and `max(…)`. `along(station: N, …)` varies
  evenly from each of its stations to the next. `station` is the location. `distance` (from the
  center line), `height`, `ground` and `depth` (`ground - height`) are measured where the last piece
  ended, or at the center line if none has. `height` and `depth` can't be used until after
  `center height`.
- **Stations** are plain numbers, such as `1200`. A section is refused if a whole number, `+` and
  two or more digits come with no space between, as in `1+200` or `12+50.00`, except in a comment or
  the text of `refuse`. Write such a sum with spaces. `1+2`, `0.5+10` and `w1+10` are sums.
- **Conditions** (C) have `< <= == != >= >`, `and`, `or` and `not`. `cut`, `fill` and `grounded` say
  that the last piece ended below, above or on the ground.

### Falling back

The *right of way* is the land that the road may use. A `try` lists designs in order of preference,
and each of them is an *attempt*. This one builds a steeper slope where a flat one doesn't fit, and
a wall where neither does:

```
right of way 14
lane out 4
try as flat {
  slope down at 4h:1v
} else try as steep {
  slope down at 2h:1v
} else as wall {
  wall down until ground
}
```

The first attempt that fits is kept, and a later failure doesn't reopen the choice. An attempt
doesn't fit if a piece leaves the survey, heads away from the ground or crosses the right of way, if
it's already past a right of way, if it runs `refuse`, or if it ends off the ground. Its pieces,
variables, labels and rights of way are then undone. Any other reason, such as division by zero, is
a mistake, and no `try` catches it.

If no attempt fits, the last `else` runs, and needn't end on the ground. Without one, the `try`
fails with its last attempt's reason, which an attempt around it takes as its own. The default
labels are `try 1`, `try 2` and so on, and `fallback`.

`--why` shows whether a wall calls for more land or a wider survey. For a result, it lists the
undone attempts in order, left side first, and leaves out any that were inside another undone
attempt:

```
left: flat: line 5: the slope crosses the right of way at offset -14.000 | right: flat: …
```

## Setting the stakes back

A stake at the very edge of a cut or a fill is soon knocked out. `--setback D` moves each one D
further from the center line, measured level, and prints its new offset and the ground's height
there. One whose section ends on the center line moves toward its own side. A setback isn't a piece,
so a result has the same areas, branch and `--why` as without it.

A stake still has to be within the right of way and the survey. If there's no room for the whole
setback, the location gets a reason, and no `try` falls back to make room:

```
left: the setback crosses the right of way at offset -14.000
```

## Limits

- **Rounding can move a stake a long way.** Each piece's end is rounded to a millionth of a unit,
  and a blended height can be off by a millionth. So a slope that would only just touch a peak can
  miss it and meet the ground much further out, and one that would only just miss it can stop there.
  For example, a slope down at 3h:1v from height 10 passes offset 2 at 9⅓, so it misses a peak
  that's blended to 9.333333. A millionth can also decide `cut`, `fill` or `grounded`, or whether an
  attempt fits, and so change the branch.
- **A survey that's cut short inside its last number can't be noticed.** If a last height of `109`
  arrives as `10`, it's read as 10. Check the end of a file that may not have been copied whole.
- **A very long label or `refuse` text can take memory for each step that uses it.** A step is one
  statement or one pass of a loop, and a side may take 10,000 of them. So a text of several
  megabytes inside a loop can use up the memory.

NOTES.md has the other limits and the finer rules.

## What's proved, and what's tested

### Proved

The compiler proves these for every input, as long as the run doesn't crash. The proofs start from
the options, the section and the survey as they were read, so they can't tell if a file was misread.
They are about the rounded positions that are described under Limits, and "on the ground" allows
half a millionth each way.

- **Every location gets one row.** The rows are those that the options ask for, in order, and
  working one out always ends. `--every` is refused just when it runs backward or passes its limit.
- **No stake is invented.** A result has a stake for each side that was asked for. It's on that side
  of the center line, and on the surveyed or blended ground at that station.
- **A reason has a cause.** A location only gets one if it has no ground, if the section gave a side
  no stake, or if there's no room for the setback.
- **The ground comes from the survey.** A surveyed profile is used as it is. A blend lies in
  proportion between its two neighbors, and has their shared width and all their bends within it.
  It's only refused if they share no width, or are further apart than `--max-gap`.
- **Pieces join up.** The section starts at the center's height, and each piece goes on from the
  last one at its own slant. A piece that doesn't seek the ground has the size that was written.
- **A slope stops at the first ground that it touches,** or at its size if that comes sooner. So
  does any piece that seeks the ground. Unless it's vertical, it's only said to leave the survey if
  there's no ground in its way.
- **Nothing in a result lies beyond the right of way.** The nearest one counts, and only undoing an
  attempt lifts it. A level or sloping piece is only stopped by it if the piece wouldn't have ended
  by then, and the survey's edge isn't nearer.
- **A fallback is only used if every earlier attempt was made and didn't fit.** An undone attempt
  changes only the count of steps and the list for `--why`. A kept one ends on the ground, and the
  section goes on from there. Each takes at least one step, so the limit on steps limits attempts
  too.
- **No `try` hides a mistake.** A side has no stake if any statement fails for its arithmetic, for a
  bad size, slant, height or right of way, or for the limits on steps and nesting.
- **A setback changes nothing in a result but the stakes.** Each one is exactly that much further
  out, at the ground's height there. It's only refused if it would pass the right of way or the
  survey's edge.
- **Cut and fill are the areas between the pieces and the ground,** and each is measured separately.
  For a cutting 30 wide and 10 deep, rounding changes the area by less than 0.001 before it's
  printed.
- **The branch records what was run.** An arm of an `if` or a `while` is only run if its condition
  holds, and its label is then recorded. One that isn't run records nothing. Labels stay in order,
  and only undoing an attempt drops one.
- **Each number is in its own column.** It's given to the nearest thousandth, a station is exact,
  and a reason comes with no stakes. The CSV is the headings and one line for each row.
- **The exit code tells the truth.** Once the rows are written, it's 1 if any has a reason, and 0 if
  none has. If a file is refused, no rows are printed.
- **The geometry can't overflow or crash.** That covers blending the ground, drawing a piece,
  setting a stake back and measuring the areas.

### Only tested

- The options and both files are read correctly, a bad file is refused, and no ground point is lost.
  What was read reaches the proved code, and its exit code is passed on.
- Formulas and conditions have the right values, and statements run in the right order. So it's also
  only tested that nothing but a piece extends the section, and that a section which should give a
  stake does give one.
- An attempt starts from where its `try` did, and each way of not fitting leads to the next one. A
  `try` with no `else` gives its last attempt's reason.
- The headings, the reasons, the branch and the list for `--why` have the right words, and the table
  is laid out in lines.
- A long road with long branches takes at most three times the memory that it prints. A piece takes
  about as long however much ground is beyond its size or the right of way.
- Nothing else crashes, and reading the files ends.

The tests compare generated sections, locations and tables with independent models. They also try
odd and damaged input, and run 100 km of road through the built program.

### Checked on every run

The program checks that a profile's offsets and a survey's stations increase, and that each `slope`
and `shelf` was read as seeking the ground. It also checks the limits on steps and nesting as it
goes.

## Working on the code

A row is made by these files in src/, in this order:

| File | Its job |
|-|-|
| main.stet | Reads the options, and has parser.stet and survey_file.stet read the two files. |
| staking.stet | Gives a location its result or its reason, on the ground from survey.stet. |
| stake.stet | Places one side's stake, and has areas.stet measure its cut and fill. |
| runner.stet | Runs the section's statements and attempts. reasons.stet words what goes wrong. |
| pieces.stet | Works out a piece's formulas. pen.stet draws it, and meeting.stet finds the ground. |
| report.stet | Formats the rows as a table or as CSV. |

Each .tests file is named for the module or the subject that it tests. Before you commit, run
`stet prove --thorough` and `stet test --thorough --scripts`.
