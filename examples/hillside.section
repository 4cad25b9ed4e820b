# A two-lane road in meters, which widens on the right for a climbing lane.
let climbing_lane = along(0: 0, 40: 0, 100: 3.5, 120: 3.5)

part roadway(width) {
  lane out width at -2%
  shoulder out 1.5 at -4%
}

part cutting() {
  ditch down 0.5 at 3h:1v
  ditch out 0.6
  slope up 6 at 1h:1v
  while not grounded as bench {
    shelf out 3
    slope up 6 at 1h:1v
  }
}

center height along(0: 100, 120: 102.4)

left { roadway(3.5) }
right { roadway(3.5 + climbing_lane) }

if cut {
  cutting()
} else if depth > -2 as low_fill {
  slope down at 4h:1v
} else as high_fill {
  slope down at 2h:1v
}
