#!/bin/sh
# Runs the built program on 100 km of road, with a million ground points.
set -eu

# The ground is level across the road, and rises and falls along it. A stretch of it is too narrow.
awk 'BEGIN {
  print "station,offset,height"
  for (station = 0; station <= 100000; station += 20) {
    spacing = (station >= 50000 && station <= 50100) ? 0.01 : 1
    for (i = -100; i <= 100; i++) printf "%d,%.2f,%.3f\n", station, i * spacing, 20 * sin(station / 300)
  }
}' > ground.csv

cat > road.section <<'END'
center height 0
lane out 4
if cut {
  slope up 6 at 1h:1v
  while not grounded as bench { shelf out 3; slope up 6 at 1h:1v }
} else {
  slope down at 2h:1v
}
END

code=0
"$PROGRAM" road.section ground.csv --every 5 --csv > rows.csv 2> errors || code=$?
[ "$code" = 1 ] || { echo "expected exit code 1, but got $code"; cat errors; exit 1; }
[ "$(cat errors)" = "stakeout: no stakes at 27 of 20,001 locations" ] || { cat errors; exit 1; }

# On level ground, the stake's offset follows from its height. A height that prints as a multiple of
# 6 may have been rounded from either side of a shelf, so either offset is right for it.
awk -F, '
  function wrong(what) { print "wrong " what ": " $0; failed = 1; exit 1 }
  function near(a, b) { return a - b < 0.002 && b - a < 0.002 }
  NR == 1 { next }
  $1 != (NR - 2) * 5 { wrong("station") }
  $1 > 49980 && $1 < 50120 { if ($11 == "" || $3 $4 $5 $6 $7 $8 != "") wrong("reason"); next }
  $11 != "" || $3 != -$5 || $4 != $6 { wrong("result") }
  $6 <= 0 { if (!near($5, 4 - 2 * $6)) wrong("fill stake"); next }
  {
    offset = 4 + $6 + 3 * int($6 / 6)
    if (!near($5, offset) && !($6 == 6 * int($6 / 6) && near($5, offset - 3))) wrong("cut stake")
  }
  END { if (!failed && NR != 20002) wrong("count of rows") }
' rows.csv

# The most locations that --every allows: each meter of 1,000 km.
printf 'station,offset,height\n0,-9,-1\n0,9,-1\n1000000,-9,-1\n1000000,9,-1\n' > level.csv
"$PROGRAM" road.section level.csv --every 1 --csv > rows.csv
awk -F, 'NR > 1 && ($1 != NR - 2 || $5 != 6) { failed = 1 } END { exit failed || NR != 1000002 }' \
  rows.csv || { echo "wrong rows for 1,000 km"; exit 1; }

# The same again, with the stakes set back to the survey's very edge.
"$PROGRAM" road.section level.csv --every 1 --csv --setback 3 > moved.csv
awk -F, -v OFS=, 'NR > 1 { $3 = "-9.000"; $5 = "9.000" } { print }' rows.csv | cmp -s - moved.csv ||
  { echo "wrong rows for 1,000 km with a setback"; exit 1; }

# The same again, where every side undoes two attempts and builds a wall.
cat > walled.section <<'END'
center height 0
right of way 5
lane out 4
try { slope down at 4h:1v } else try { slope down at 2h:1v } else as wall { wall down until ground }
END
"$PROGRAM" walled.section level.csv --every 1 --csv --why |
  awk -F, '
    NR > 1 && ($1 != NR - 2 || $5 != 4 || $10 != "wall" || split($12, undone, "|") != 4) { failed = 1 }
    END { exit failed || NR != 1000002 }
  ' || { echo "wrong rows for 1,000 km of wall"; exit 1; }

# Long branches over 10 km, which print 145 MB and 247 MB. Every location has the same stakes.
printf 'station,offset,height\n0,-100,0\n0,100,0\n10000,-100,0\n10000,100,0\n' > wide.csv
cat > flattest.section <<'END'
center height 1; let w = 4; right of way 5
while not grounded { try { lane out 4; slope down at w h:1v } else { set w = w - 0.01 } }
END
cat > rounded.section <<'END'
center height 3; lane out 4
while not grounded { if distance < 6 { slope out 0.02 at -10% } else { slope out 0.02 at -50% } }
END
for expected in "flattest 5.000" "rounded 11.600"; do
  set -- $expected
  stakes=$("$PROGRAM" "$1.section" wide.csv --every 1 --csv | cut -d, -f5 | grep -cx "$2")
  [ "$stakes" = 10001 ] || { echo "wrong rows for $1.section"; exit 1; }
done

# Endless loops along a survey that has a point every 0.1.
awk 'BEGIN {
  print "station,offset,height"
  for (i = -1000; i <= 1000; i++) printf "0,%.1f,0\n10000,%.1f,0\n", i / 10, i / 10
}' > detailed.csv
for piece in "shelf out 0" "slope up 0.01 at 1h:1v"; do
  echo "center height 3; lane out 4; while not grounded { $piece }" > endless.section
  reasons=$("$PROGRAM" endless.section detailed.csv --every 10 2> errors | grep -c "10,000 steps")
  [ "$reasons" = 1001 ] || { echo "wrong rows for an endless $piece"; exit 1; }
done

# A crew mustn't take a part of the list for all of it.
if [ -w /dev/full ]; then
  code=0
  "$PROGRAM" road.section ground.csv > /dev/full 2> errors || code=$?
  [ "$code" = 3 ] || { echo "expected exit code 3 for lost output, but got $code"; exit 1; }
  grep -q "the output is incomplete" errors || { cat errors; exit 1; }
fi
