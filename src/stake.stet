// Finds the stake and the areas on one side of the road, at one station.
import ./areas { Areas }
import ./branch { Branch }
import ./ground { Point, Profile, is_on_ground }
import ./numbers { NonNegative, Number }
import ./pen { Pen, Stuck }
import ./pieces
import ./reasons { Halt, Misfit }
import ./runner { Run, Undone }
import ./section { Section, Side }

pub data Staked { stake: Point, areas: Areas, branch: Branch, undone: List<Undone> }

// Runs the section outward from the center line, and then sets the stake back from its end.
pub fn stake_side(
  section: Section,
  station: Number,
  side: Side,
  ground: Profile,
  setback: NonNegative = 0,
) -> Staked fails Halt {
  // No stake is invented.
  claim if succeeds {
    ground.covers(result.stake.offset) and is_on_ground(ground, result.stake)
  }

  // It's on its own side of the center line.
  claim if succeeds and side is :left { result.stake.offset <= 0 }
  claim if succeeds and side is :right { result.stake.offset >= 0 }

  // The areas are those of an outline from the center line, over this side's ground. The stake is
  // exactly the setback further out than its end, and with no setback it's that very point.
  claim if succeeds {
    any areas.between(outward, outline) returned measured {
      result.areas == measured
        and faces(ground, side, outward)
        and pen.is_outline(outward, outline)
        and outline[outline.size - 1].offset + setback.units == result.stake.offset.abs()
        and is_on_ground(outward, outline[outline.size - 1])
        and result.stake.height
          == if setback == 0 {
            outline[outline.size - 1].height
          } else {
            outward.height_at(result.stake.offset.abs())
          }
    }
  }

  // The outline and the branch are those that the section's statements left.
  claim if succeeds {
    any Run.block(run, statements) returned _ {
      statements == section.statements
        and result.branch == run.branch
        and any areas.between(_, outline) returned measured {
          result.areas == measured and outline == run.pen.outline
        }
    }
  }

  // Neither the stake nor any corner before it is beyond the right of way.
  claim if succeeds {
    any Run.block(run, statements) returned _ {
      statements == section.statements
        and pen.is_within(run.pen.right_of_way, result.stake.offset.abs())
        and any areas.between(_, outline) returned measured {
          result.areas == measured
            and every corner in outline { pen.is_within(run.pen.right_of_way, corner.offset) }
        }
    }
  }

  // A section that ends on the ground has a stake, unless there's no room for the setback.
  claim if fails and ground.covers(0) {
    (any Run.block(_, statements) failed _ { statements == section.statements })
      or any Run.block(run, statements) returned _ {
        statements == section.statements and (run.pen.depth != 0 or not run.pen.has_room(setback))
      }
  }

  // No `try` hides a mistake, however deep it is.
  claim if runner.has_met_mistake() { fails }

  // Only a piece draws anything, and it does so over this side's ground.
  claim never uses Pen.draw except [pieces.draw]
  claim never uses Pen.seek except [pieces.draw]
  claim never uses Pen.draw_plumb except [pieces.draw]
  claim never uses Pen.seek_plumb except [pieces.draw]
  claim before pieces.draw(drawing, _, place) {
    place.station == station and faces(ground, side, drawing.ground)
  }

  outward = if side is :left { ground.mirrored() } else { copy ground }
  pen = Pen.at_center(outward) else fail Halt { reason: "the center line is outside the survey" }
  var run = Run.new(section, station, side, pen)
  run.block(section.statements) catch e {
    fail match e {
      TooDeep(_) => panic("the outermost block is one deep")
      Misfit(unfit) => Halt { reason: unfit.reason }
      Halt(halted) => halted
    }
  }

  if run.pen.depth != 0 {
    fail Halt { reason: "the section ends {reasons.depth_text(run.pen.depth)}" }
  }

  // The section is over, so no `try` falls back to make room for the setback.
  stake = run.pen.stake(setback) catch Stuck(stuck) {
    fail Halt { reason: reasons.stuck_text(stuck, run.pen, side, "setback", seeks: false) }
  }

  Staked {
    stake: if side is :left { Point { ..stake, offset: -stake.offset } } else { stake },
    areas: areas.between(run.pen.ground, run.pen.outline),
    branch: run.branch,
    undone: run.undone,
  }
}

// `outward` is the ground as it's seen from the center line, looking to this side.
pub spec fn faces(ground: Profile, side: Side, outward: Profile) -> Bool {
  if side is :right { return outward == ground }

  outward.points.size == ground.points.size and every i, point in outward.points {
    point.offset == -ground.points[ground.points.size - 1 - i].offset
      and point.height == ground.points[ground.points.size - 1 - i].height
  }
}
