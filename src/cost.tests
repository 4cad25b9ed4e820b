// Tests how much time and memory a run takes.
import runtime
import server/scenarios { CommandResult }
import ./ground { Point, Profile }
import ./helpers { outcome, profile }
import ./main { stakeout }
import ./section { Side }

// This is 10 km of level ground.
const wide_and_level = "station,offset,height\n0,-100,0\n0,100,0\n10000,-100,0\n10000,100,0\n"

// Each way in which a pass of a loop can leave something behind, whether it's printed or not.
table Pass           | text: Str {
  same_label         | ""
  other_label        | `if n > 0 {}`
  kept               | `try { try {} }`
  undone             | `try { refuse "no" } else {}`
  undone_inside_kept | `try { try { refuse "no" } else {} }`
  many_undone        | `try as pass { wall up 1 } else try as pass { lane out 999 } else as pass {}`
  corner             | "lane out 0.1"
}

// Level ground from offset -100 to 100, with a point every 0.1.
fn detailed() -> Profile {
  Profile { points: List.filled_by(2001, i => Point { offset: (i - 1000) * 100_000, height: 0 }) }
}

// The work is the test runner's own count of calls and loop passes, so it's the same on any
// machine.
fn work_of(source: Str, ground: Profile, side: Side) -> Int {
  start = runtime.read(:test_steps) else panic("a test has a count")
  expect outcome(source, ground, side) == "line 1: the section hasn't ended after 10,000 steps"
  (runtime.read(:test_steps) else panic("a test has a count")) - start
}

fn expect_as_quick_in_detail(endless: Str, side: Side = :right) {
  expect work_of(endless, detailed(), side)
    < 2 * work_of(endless, profile([(-100, 0), (100, 0)]), side)
}

test "an endless loop is about as quick on a detailed survey as on a plain one" {
  piece = each("shelf out 0", "slope up 0.01 at 1h:1v")
  expect_as_quick_in_detail("center height 3; lane out 4; while not grounded \{ {piece} }")
}

test "no piece's work grows with the ground beyond its size or the right of way" {
  piece = each(
    "shelf out 0.001",
    "slope out 0.001 at -1%",
    "slope down 0.00001 at 9h:1v",
    "slope up 0.001",
    "ditch out 0.001 until ground",
    "lane out 0.001",
    `try { slope down 0.01 at 1h:1v } else {}`,
    `try { right of way 0.5; shelf out } else {}`,
    `try { right of way 0.5; slope down at 9h:1v } else {}`,
    `try { right of way 0.5; slope up 90 at 1h:1v } else {}`,
  )
  (height, side) = each((30, Side.left), (-30, Side.right))
  expect_as_quick_in_detail("center height {height}; while not grounded \{ {piece} }", side)
}

test "a long road takes at most three times the memory that it prints" with scenarios {
  flattest = """
    center height 1; let w = 4; right of way 5
    while not grounded \{ try \{ lane out 4; slope down at w h:1v } else \{ set w = w - 0.01 } }
    """
  rounded = """
    center height 3; lane out 4
    while not grounded \{ if distance < 6 \{ slope out 0.02 at -10% } else \{ slope out 0.02 at -50% } }
    """
  (section, least_printed) = each((flattest, 1_450_000), (rounded, 2_470_000))
  options = "--every 100 {each("", "--csv")}"
  ran = stakeout(section, wide_and_level, options, memory: 3 * least_printed)
  expect ran.exit_code == 0
  expect ran.stdout.size >= least_printed
}

test "memory grows with what's printed, and not with the work behind it" with scenarios {
  pass: Pass = each(Pass.all)
  section = "center height 0; let n = 0; while n < 200 as pass \{ set n = n + 1; {pass.text} }"
  options = "--every 100 {each("", "--csv")} {each("", "--why")}"
  printed = stakeout(section, wide_and_level, options, memory: 1 << 30).stdout
  expect printed.lines().size == 102 and not printed.contains("NO STAKES")

  one_location = 500_000
  expect stakeout(section, wide_and_level, options, memory: 3 * printed.size + one_location)
    == CommandResult { stdout: printed }
}

test "an endless loop of 20,000 empty attempts gives a reason" with scenarios {
  section = "center height 100\nwhile 1<2 \{ {`try { } else `.repeat(20_000)}\{ } }"
  ran = stakeout(section, wide_and_level, "--at 0 --csv", memory: 64 << 20)
  expect ran.exit_code == 1
  expect ran.stdout.lines()[1..]
    == [`0.000,,,,,,,,,,"both sides: line 2: the section hasn't ended after 10,000 steps"`]
}
