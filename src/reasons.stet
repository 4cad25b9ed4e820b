// The ways in which a side can fail to get a stake, and the words that the crew reads for them.
import ./numbers { Length, Number }
import ./pen { Distance, Pen, Stuck }
import ./section { Side }

// Says why there's no stake.
pub data Halt { reason: Text }

// Says why the section doesn't fit this place. It's the only failure that a `try` recovers from,
// and becomes a Halt if none does. Every mistake is a Halt from the start.
pub data Misfit { reason: Text }

pub table BadNumber     | message: Str {
  too_large             | "a size, height or slant is beyond 1,000,000"
  negative_size         | "the size is negative"
  negative_right_of_way | "the right of way is negative"
  bad_run               | "the slant's h has to be more than 0"
  bad_rise              | "a piece that goes up or down needs a slant of more than 0"
}

pub fn halt(line: Int, reason: Str) -> Halt { Halt { reason: "line {line}: {reason}" } }
pub fn misfit(line: Int, reason: Str) -> Misfit { Misfit { reason: "line {line}: {reason}" } }

// `name` is the kind of piece, or "setback".
pub fn stuck_text(stuck: Stuck, pen: Pen, side: Side, name: Str, seeks: Bool) -> Text {
  edge = offset_text(pen.ground.right_edge(), side)
  match stuck {
    :left_survey if seeks =>
      "the {name} leaves the survey at offset {edge} before it meets the ground"
    :left_survey => "the {name} leaves the survey at offset {edge}"
    :crossed(right_of_way) =>
      "the {name} crosses the right of way at offset {offset_text(right_of_way, side)}"
    :away_from_ground => "the {name} heads away from the ground"
    :out_of_range => "the {name} reaches a height beyond 1,000,000"
  }
}

pub fn already_past_text(right_of_way: Distance, side: Side) -> Text {
  "the section is already past the right of way at offset {offset_text(right_of_way, side)}"
}

// Returns text such as "0.500 above the ground".
pub fn depth_text(depth: Int) -> Text {
  amount = numbers.exact_text(Number.units(depth.abs()))
  "{amount} {if depth > 0 { "below" } else { "above" }} the ground"
}

fn offset_text(distance: Length, side: Side) -> Text { numbers.rounded_text(distance * side.sign) }
