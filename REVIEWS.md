# Reviews

## 2027-01-09, after `--setback`

### Bug: ditto marks in three columns silently drop a ground point, and move the stake

The section is `center height 10; lane out 4; slope down at 2h:1v`, with no options, and this survey:

```
station,offset,height,code,crew,date
0,-30,0,rock,A,Jan 4
0,0,0,rock,A,Jan 4
0,8,0,",","
0,12,7,",","
0,30,0,grass,A,Jan 4
```

- **The right answer** is to refuse the survey, with exit code 2. NOTES.md says so for ditto marks that
  join two ground points into one row, and that's what happens with a single column of them. With
  `rock,A,Jan 4` written out, the right stake is at offset 11.556 and height 6.222, and the fill is
  230.222.
- **The program** exits with 0 and no warning. It loses the point at offset 12, and prints a right stake
  at offset 24.000 and height 0.000, with a fill of 280.000. That's 12 further out than the first
  meeting, and 2.3 below the surveyed ground there, which breaks rules 1, 2 and 6.

It also happens with four or five such columns. If they come before the offset, it's the first of the
two points that's lost. A point is lost with one ditto mark on each line too, if the first line leaves
off its last cell: `0,8,0,"` and then `0,12,7,",B`, under `station,offset,height,code,crew`.

### Known gaps that could hurt, for the owner to decide

README.md or NOTES.md names each of these, so they aren't counted as bugs. Ground is given as
(offset, height), and the runs that give one side's answer use `--side right`.

1. **Rounding can move a stake by meters, with no warning.**
   - `center height 10; slope down at 3h:1v`, with `--at 1`. Station 0 has (0, 0), (2, 9), (3, 0) and
     (40, 0), and station 3 has the same with its peak at 10. The slope touches the blended peak at
     offset 2, but the stake is printed at 30.000.
   - `center height 0`, twice `lane out 1 at 3h:1v`, `slope up 6 at 1h:1v`, and then
     `while not grounded { shelf out 3; slope up 6 at 1h:1v }`, with `--at 2`. The ground is level at 6 at
     station 0, and at 7 at station 3. The slope meets it at offset 8, but the stake is at 11.000.
   - It can also refuse a section that closes exactly. On level ground at 0, `center height 2;
     slope down at 2h:1v`, twice `ditch out 1 at 3h:-1v`, and `ditch out 2 at 3h:1v` gives "the section
     ends 0.000001 above the ground". In a `try`, such a miss brings on the next attempt.
2. **A setback can cost a location its stakes, though a fallback has room.** On level ground at 0,
   `center height 2; right of way 9; try { slope down at 4h:1v } else { slope down at 2h:1v }` has no
   stake with `--setback 1.5`. A wall on the right of way has none with any setback. This is the open
   question in NOTES.md.
3. **Undone attempts take memory even without `--why`.** On ground that's level at 0, this search for
   the flattest slope that fits undoes 300 attempts on each side. It took 1.9 GB for 10,001 locations,
   so each meter of 100 km would need about 19 GB.

   ```
   center height 1; let w = 4; right of way 5
   while not grounded { try { lane out 4; slope down at w h:1v } else { set w = w - 0.01 } }
   ```

Two more things give a wrong answer quietly, though neither breaks a rule:

- A station that's written as surveyors do, as in `if station > 1+200`, is read as the sum 201. The
  survey, the options and the stations of `along` refuse that notation.
- A survey that's cut short inside its last number is accepted. With the example's last height cut from
  109 to 10, the right stake at station 100 moves from 23.814 to 21.191.

### What else was tried, and was right

- 6,000 random sections with `if`, `try`, rights of way and setbacks, at 42,000 surveyed and blended
  locations, against a separate model in exact fractions. Stakes, areas, branches and the attempts that
  `--why` lists agreed at all but one, where an attempt missed the ground by a millionth (gap 1).
- Odd, extreme and repeated options, and a full or closed output. Files that were doubled, swapped,
  piped or linked, a section cut short, the program's own CSV as a survey, odd numbers, and reasons
  that aren't ASCII.
- Endless loops, 600 nested parts and 100,000 open parentheses, which each give a reason or an error.
- A survey of a million points at 20,001 locations (3 s), an `along` of 100,001 stations (under 1 s), and
  a million locations with `--why` and `--setback` (2 s and 1.6 GB).

## 2027-01-09, a second look at the same code

The bug above is still there. Ground is given as (offset, height).

### Bug 1: a ditto mark after a note of two lines silently drops a ground point

This is a relative of the bug above, but it needs only one column of ditto marks, and no cell is left
off. The section is `center height 10; lane out 4; slope down at 2h:1v`, with no options:

```
station,offset,height,note,crew
0,-30,0,rock,A
0,0,0,rock,A
0,8,0,"old fence
and gate","
0,12,7,rock,"
0,30,0,grass,A
```

- **The right answer** is to refuse the survey, with exit code 2. NOTES.md allows a note of several
  lines, and refuses a row in which two lines look like ground points. It is refused if the note is on
  one line. With `A` for the ditto marks, the right stake is at offset 11.556 and height 6.222, and the
  fill is 230.222.
- **The program** exits with 0 and no warning. It loses the point at offset 12, and prints a right stake
  at offset 24.000 and height 0.000, with a fill of 280.000. That breaks rules 1, 2 and 6.

Each of these loses the same point in the same way, with the one extra column `note`:

- The hidden line has a mistake that's refused anywhere else: `0,8,0,"` and then `0,12,7O,"` (a letter
  O), or `0,8,0,"` and then `,12,7,"` (no station).
- A lone CR ends the first of the lines `0,8,0,"` and `0,12,7,"`. A lone CR outside quotes is refused.
- The quote opens in the heading: `station,offset,height,"note` and then `0,12,7,pipe 6"`.

### Bug 2: on a detailed survey, an endless loop takes minutes to report

The survey is level at 0, with a point every 0.1 from offset -100 to 100, as a laser scan gives, at
stations 0 and 10000. The option is `--every 1`, and the section has a width of 0 by mistake:

```
center height 3; lane out 4
while not grounded { shelf out 0 }
```

- **The right answer** is 10,001 rows of "the section hasn't ended after 10,000 steps", in seconds, since
  by rule 6 a mistake never hangs the command. The very same output takes 3 s with `lane` for `shelf`,
  and 5 s if the same ground is given by its two ends.
- **The program** prints nothing for 250 s, and then gives that answer. A release build is no faster.

A loop that heads the wrong way, `while not grounded { slope up 0.01 at 1h:1v }`, was stopped after
100 s on a survey as detailed. Sections that do end, with up to 400 such pieces a side, took under 7 s.

### Known gaps that could hurt, for the owner to decide

1. **A long branch takes memory too, with no `try` at all.** NOTES.md says that a row takes about 1 KB,
   and more only for undone attempts. On ground that's level at 0, this took 1.4 GB for 10,001
   locations, or 140 KB a row. It printed 247 MB, since labels that alternate aren't counted up.

   ```
   center height 3; lane out 4
   while not grounded { if distance < 6 { slope out 0.02 at -10% } else { slope out 0.02 at -50% } }
   ```

2. **One narrow profile can turn a slope into a wall, all the way to its neighbors.** The section is
   `center height 2; lane out 4; try { slope down at 4h:1v } else as wall { wall down until ground }`.
   The ground is level at 0, surveyed to 40 each side at station 0, and to 10 at station 50. Station 0
   has its stakes at 12.000, but `--at 0.001` has a wall at 4.000, with exit code 0. The branch says
   `wall`, and only `--why` would say that it's for want of survey.

### What else was tried, and was right

- 8,000 random sections with what the first review's left out: parts, `let` and `set`, `while`, `left`
  and `right`, `along`, nested formulas and conditions, and comments and line breaks inside them. At
  64,000 locations, of which 42,801 had results, the stakes, areas, branch text and the labels in
  `--why` were compared with a separate model. Two differed, and in both the model's rounding was wrong.
- 30,000 surveys with stray quotes and odd notes in up to three columns. 19 were accepted with a wrong
  answer, all with two or three such columns, which is how bug 1 was found.
- Options before the files, negative stations, odd file names, a folder for a file, UTF-16, Latin-1, a
  survey with CRs for line ends, and a closed or full standard error. Most runs used the release build.
- 485 nested attempts around a deeply nested condition, an `else if` of 10,001 arms at 10,001 locations
  (1.4 s), and a shuffled survey of 5 million points (1.6 s and 0.6 GB).
