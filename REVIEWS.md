# Reviews

## 2027-01-09, after `--setback`

### Bug: ditto marks in three columns silently drop a ground point, and move the stake

The section is `center height 10; lane out 4; slope down at 2h:1v`, with no options, and this survey:

```
station,offset,height,code,crew,date
0,-30,0,rock,A,Jan 4
0,0,0,rock,A,Jan 4
0,8,0,",","
0,12,7,",","
0,30,0,grass,A,Jan 4
```

- **The right answer** is to refuse the survey, with exit code 2. NOTES.md says so for ditto marks that
  join two ground points into one row, and that's what happens with a single column of them. With
  `rock,A,Jan 4` written out, the right stake is at offset 11.556 and height 6.222, and the fill is
  230.222.
- **The program** exits with 0 and no warning. It loses the point at offset 12, and prints a right stake
  at offset 24.000 and height 0.000, with a fill of 280.000. That's 12 further out than the first
  meeting, and 2.3 below the surveyed ground there, which breaks rules 1, 2 and 6.

It also happens with four or five such columns. If they come before the offset, it's the first of the
two points that's lost. A point is lost with one ditto mark on each line too, if the first line leaves
off its last cell: `0,8,0,"` and then `0,12,7,",B`, under `station,offset,height,code,crew`.

### Known gaps that could hurt, for the owner to decide

README.md or NOTES.md names each of these, so they aren't counted as bugs. Ground is given as
(offset, height), and the runs that give one side's answer use `--side right`.

1. **Rounding can move a stake by meters, with no warning.**
   - `center height 10; slope down at 3h:1v`, with `--at 1`. Station 0 has (0, 0), (2, 9), (3, 0) and
     (40, 0), and station 3 has the same with its peak at 10. The slope touches the blended peak at
     offset 2, but the stake is printed at 30.000.
   - `center height 0`, twice `lane out 1 at 3h:1v`, `slope up 6 at 1h:1v`, and then
     `while not grounded { shelf out 3; slope up 6 at 1h:1v }`, with `--at 2`. The ground is level at 6 at
     station 0, and at 7 at station 3. The slope meets it at offset 8, but the stake is at 11.000.
   - It can also refuse a section that closes exactly. On level ground at 0, `center height 2;
     slope down at 2h:1v`, twice `ditch out 1 at 3h:-1v`, and `ditch out 2 at 3h:1v` gives "the section
     ends 0.000001 above the ground". In a `try`, such a miss brings on the next attempt.
2. **A setback can cost a location its stakes, though a fallback has room.** On level ground at 0,
   `center height 2; right of way 9; try { slope down at 4h:1v } else { slope down at 2h:1v }` has no
   stake with `--setback 1.5`. A wall on the right of way has none with any setback. This is the open
   question in NOTES.md.
3. **Undone attempts take memory even without `--why`.** On ground that's level at 0, this search for
   the flattest slope that fits undoes 300 attempts on each side. It took 1.9 GB for 10,001 locations,
   so each meter of 100 km would need about 19 GB.

   ```
   center height 1; let w = 4; right of way 5
   while not grounded { try { lane out 4; slope down at w h:1v } else { set w = w - 0.01 } }
   ```

Two more things give a wrong answer quietly, though neither breaks a rule:

- A station that's written as surveyors do, as in `if station > 1+200`, is read as the sum 201. The
  survey, the options and the stations of `along` refuse that notation.
- A survey that's cut short inside its last number is accepted. With the example's last height cut from
  109 to 10, the right stake at station 100 moves from 23.814 to 21.191.

### What else was tried, and was right

- 6,000 random sections with `if`, `try`, rights of way and setbacks, at 42,000 surveyed and blended
  locations, against a separate model in exact fractions. Stakes, areas, branches and the attempts that
  `--why` lists agreed at all but one, where an attempt missed the ground by a millionth (gap 1).
- Odd, extreme and repeated options, and a full or closed output. Files that were doubled, swapped,
  piped or linked, a section cut short, the program's own CSV as a survey, odd numbers, and reasons
  that aren't ASCII.
- Endless loops, 600 nested parts and 100,000 open parentheses, which each give a reason or an error.
- A survey of a million points at 20,001 locations (3 s), an `along` of 100,001 stations (under 1 s), and
  a million locations with `--why` and `--setback` (2 s and 1.6 GB).
