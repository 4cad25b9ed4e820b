// Tests that a section's text is run as it's written: its lines, its comments and its sums.
import server/scenarios
import ./helpers { from_above, hillside, outcome, profile }
import ./main { flat_survey, hillside_section, partly_staked, refusal, stakeout, survey_of }

// These are all of Unicode's line breaks.
table Break           | text: Str {
  lf                  | "\n"
  cr_lf               | "\r\n"
  cr                  | "\r"
  vertical_tab        | "\u{b}"
  form_feed           | "\u{c}"
  next_line           | "\u{85}"
  line_separator      | "\u{2028}"
  paragraph_separator | "\u{2029}"
}

test "a comment ends at a lone carriage return" {
  expect from_above("lane out 3 # the lane\rshoulder out 2\nslope down at 2h:1v")
    == "9.000 100.000 cut 0.000 fill 14.000"
}

test "every line is run and counted, whatever its comment and its ending" (
  lines: List<(Text?, Break)>,
) {
  var source = "center height 0; "
  for (comment, ending) in lines {
    source.add("lane out 1")
    if comment is some(words) {
      source.add(" # {if Break.all.any(other => words.contains(other.text)) { "" } else { words }}")
    }

    source.add(ending.text)
  }

  level = profile([(0, 0), (1_000_000, 0)])
  expect outcome(source, level) == "{lines.size}.000 0.000 cut 0.000 fill 0.000"
  expect outcome(source + `refuse "here"`, level) == "line {lines.size + 1}: here"
}

test "`try` is a reserved word" with scenarios {
  section = "let try = 2\ncenter height 100\nslope down at 2h:1v\n"
  expect stakeout(section, flat_survey) == refusal("road:1:5: `try` is a reserved word")
}

test "a station that's written as surveyors do is refused" with scenarios {
  section = """
    center height 100
    if station > 1+200 as steep \{ slope down at 2h:1v } else as flat \{ slope down at 4h:1v }
    """
  survey = survey_of("0,-40,98 0,40,98 2000,-40,98 2000,40,98")
  expect stakeout(section, survey, "--at 500")
    == refusal("road:2:14: write a station as a plain number, or a sum with spaces around its `+`")
}

test "other sums are sums, and a comment or a reason may hold such a station" with scenarios {
  section = """
    # The bridge starts at 1+200.
    let w1 = 2
    center height 90 + 10
    lane out 1+2
    lane out 0.5+10 - 10
    lane out w1+10 - 11.5
    if station > 1000 +200 \{ refuse "bridge from 1+200" }
    slope down at 2h:1v
    """
  printed = """
    station,ground,left_offset,left_height,right_offset,right_height,cut_area,fill_area,left_branch,right_branch,reason
    500.000,surveyed,-8.000,98.000,8.000,98.000,0.000,24.000,none,none,
    1500.000,,,,,,,,,,both sides: line 7: bridge from 1+200

    """
  survey = survey_of("500,-40,98 500,40,98 1500,-40,98 1500,40,98")
  expect stakeout(section, survey, "--csv") == partly_staked(printed, "1 of 2")
}

test "a damaged section is refused or run, without a panic" (
  position: u16,
  removed: u8,
  inserted: Text,
) {
  at = Int(position) % hillside_section.size
  damaged = concat([
    hillside_section[..at],
    inserted,
    hillside_section[min(at + removed % 8, hillside_section.size)..],
  ])
  _ = outcome(damaged.utf8_lossy(), hillside()) catch _ { "refused" }
}
