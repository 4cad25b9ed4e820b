// Runs a section's statements and attempts on one side of the road, at one station.
import ./branch { Branch }
import ./formula { Formula, Place }
import ./ground { Point }
import ./numbers { Number }
import ./pen { Distance, Pen, Stuck }
import ./pieces
import ./reasons { BadNumber, Halt, Misfit, halt, misfit }
import ./section { Arm, Attempt, Part, Piece, Section, Side, Statement }

// An attempt that didn't fit, and wasn't inside another that didn't.
pub data Undone { label: Text, reason: Text }

// A loop that never finds the ground has to end in a reason, like any other location. Each
// statement, each pass of a loop and each attempt that has no statements is one step. A real
// section takes some tens.
const max_steps = 10_000

// The pen always works rightward, so on the left its ground is a mirror image.
pub type Run {
  parts: [Part],
  station: Number,
  side: Side,
  pub readonly pen: Pen,
  variables: List<Number>,
  pub readonly branch: Branch = Branch.new(),
  pub readonly undone: List<Undone> = [],
  steps: Size = 0,
}

pub fn Run.new(section: Section, station: Number, side: Side, take pen: Pen) -> Run {
  variables = List.filled(section.variable_count, Number(0))
  Run { parts: section.parts, station, side, pen, variables }
}

// Statements hold other statements, so the methods that run them call each other, and a proof can't
// look inside those calls. Each of them therefore makes the same two promises: the run follows from
// what it was, and a mistake anywhere inside halts it, so that no `try` can hide one.

// Whether its statements succeed or fail, a run only ever goes forward.
spec fn Run.follows_from(self, earlier: Run) -> Bool {
  keeps_steps = @steps >= earlier.steps
  keeps_labels = earlier.branch.labels().is_prefix_of(@branch.labels())
  keeps_right_of_way = pen.is_no_wider(@pen.right_of_way, earlier.pen.right_of_way)

  // Each undone attempt has taken a step, so the limit on steps limits their list too.
  has_step_for_each_undone = @undone.size - earlier.undone.size <= @steps - earlier.steps
  keeps_steps and keeps_labels and keeps_right_of_way and has_step_for_each_undone
}

// Some statement that was run had a bad number, went too deep or too high, or was a step too many.
pub spec fn has_met_mistake() -> Bool {
  Run.perform failed formula.Fault(_)
    or Run.perform failed BadNumber(_)
    or Run.perform failed TooDeep(_)
    or pieces.draw failed Stuck.out_of_range
    or Run.take_step failed _
}

pub fn Run.block(edit self, statements: [Statement]) {
  max_depth 500
  claim @follows_from(old self)
  claim if has_met_mistake() { fails Halt }
  claim if (succeeds or fails Misfit) and not statements.is_empty() { @steps > old @steps }
  claim before pieces.draw(drawing, _, place) {
    place.station == old @station and drawing.ground == old @pen.ground
  }

  for statement in statements {
    @take_step(statement.line)
    @perform(statement) catch e {
      fail match e {
        formula.Fault(fault) => halt(statement.line, fault.message)
        BadNumber(bad) => halt(statement.line, bad.message)
        TooDeep(_) => halt(statement.line, "parts and blocks are nested too deeply")
        Halt(halted) => halted
        Misfit(unfit) => fail unfit
      }
    }
  }
}

fn Run.take_step(edit self, line: Int) {
  if @steps >= max_steps {
    fail halt(line, "the section hasn't ended after {max_steps.with_commas()} steps")
  }

  @steps += 1
}

// Runs the arm if its condition holds, and returns whether it did.
fn Run.enter_arm(edit self, arm: Arm) -> Bool {
  claim @follows_from(old self)
  claim if has_met_mistake() { fails Halt }
  claim if succeeds {
    result == (arm.condition is not some(condition) or (old self).place().holds(condition))
  }

  // The branch names the arm if it ran, ahead of any inside it. An arm that didn't leaves no trace.
  claim if succeeds and result {
    ((old @branch).labels() + [arm.label.bytes]).is_prefix_of(@branch.labels())
  }

  claim if succeeds and not result { identical(self, old self) }

  if arm.condition is some(condition) and not @place().holds(condition) { return false }

  @branch.enter(arm.label)
  @block(arm.body)
  true
}

// Keeps the first attempt that fits. If none does, it runs the fallback, or fails as the last did.
fn Run.first_fit(edit self, attempts: [Attempt], fallback: Arm?) {
  claim @follows_from(old self)
  claim if has_met_mistake() { fails Halt }

  // Each attempt before the one that's kept, or before the fallback, was made and didn't fit.
  claim if succeeds and not attempts.is_empty() {
    any kept in 0..=attempts.size {
      are_undone(attempts, kept)
        and if kept < attempts.size {
          goes_on_with(old @branch, attempts[kept].label, @branch)
            and any Run.attempt(ended, made) returned _ {
              made == attempts[kept] and identical(self, ended)
            }
        } else {
          fallback is some(arm)
            and any Run.enter_arm(ended, made) returned _ { made == arm and identical(self, ended) }
        }
    }
  }

  for i, attempt in attempts {
    invariant are_undone(attempts, i)
    invariant identical(self, Run { ..old self, steps: @steps, undone: @undone })

    @attempt(attempt) catch Misfit(unfit) {
      if i == attempts.size - 1 and fallback is none { fail unfit }
      @undone.push(Undone { label: attempt.label, reason: unfit.reason })
      continue
    }

    return
  }

  if fallback is some(arm) { _ = @enter_arm(arm) }
}

// The attempt is made in a run of its own, so one that fails changes nothing here but the steps.
fn Run.attempt(edit self, attempt: Attempt) {
  claim @follows_from(old self)
  claim if has_met_mistake() { fails Halt }
  claim if fails { identical(self, Run { ..old self, steps: @steps }) }

  // No attempt is free, so the limit on steps limits the attempts too.
  claim if succeeds or fails Misfit { @steps > old @steps }

  // One that's kept ends on the ground, and the section goes on from all that its statements left.
  claim if succeeds {
    @pen.depth == 0
      and any Run.block(ended, body) returned _ {
        body == attempt.body
          and identical(@pen, ended.pen)
          and @variables == ended.variables
          and @steps == ended.steps
          and @branch.labels()
            == (old @branch).labels() + [attempt.label.bytes] + ended.branch.labels()
      }
  }

  // It only doesn't fit if one of its statements didn't, or if they ended off the ground.
  claim if fails Misfit {
    (any Run.block(_, body) failed Misfit(_) { body == attempt.body })
      or any Run.block(ended, body) returned _ { body == attempt.body and ended.pen.depth != 0 }
  }

  if attempt.body.is_empty() { @take_step(attempt.line) }

  // Its branch and its list start empty, or a loop of attempts would copy more on each pass.
  var trial = Run { ..self, branch: Branch.new(), undone: [] }
  trial.block(attempt.body) catch e {
    @steps = trial.steps
    fail e
  }

  @steps = trial.steps
  if trial.pen.depth != 0 {
    fail misfit(attempt.line, "the attempt ends {reasons.depth_text(trial.pen.depth)}")
  }

  @pen = take trial.pen
  @variables = take trial.variables
  @branch.enter(attempt.label)
  @branch.append(trial.branch)
  @undone.append(take trial.undone)
}

fn Run.perform(edit self, statement: Statement) {
  claim @follows_from(old self)
  claim if has_met_mistake() { fails Halt }

  // The outline starts on the center line, at the height that was written.
  claim if succeeds and statement.action is :center(height) {
    @pen.outline == [@pen.at]
      and @pen.at.offset == 0
      and pieces.millionths((old self).place(), height) == @pen.at.height
  }

  // A right of way takes effect where it was written, unless there's a nearer one already.
  claim if succeeds and statement.action is :right_of_way(distance) {
    pieces.millionths((old self).place(), distance) is some(written)
      and @pen.right_of_way is some(nearest)
      and nearest == min(written, (old @pen.right_of_way) else written)
  }

  // A piece is drawn as it was written, from where the last one ended.
  claim if succeeds and statement.action is :piece(piece) {
    pieces.is_drawn(piece, (old self).place(), @pen.ground, old @pen.at, @pen.at)
  }

  // Its end is the outline's next corner, unless it has no length.
  claim if succeeds and statement.action is :piece(_) {
    @pen.outline == old @pen.outline or @pen.outline == old @pen.outline + [@pen.at]
  }

  match statement.action {
    :assign(slot, value) => @variables[slot] = @value(value)
    :center(height) => @pen.start_at(pieces.length(@place(), height))
    :right_of_way(distance) => @keep_within(distance, statement.line)
    :choose(arms) => for arm in arms {
      if @enter_arm(arm) { break }
    }
    :first_fit(attempts, fallback) => @first_fit(attempts, fallback)
    :repeat(arm) => while @enter_arm(arm) {
      decreases max(max_steps - @steps, 0)

      @take_step(statement.line)
    }
    :call(part, arguments) => @call(@parts[part], arguments)
    :only(side, body) => if side == @side { @block(body) }
    :refuse(reason) => fail misfit(statement.line, reason)
    :piece(piece) => @draw(piece, statement.line)
  }
}

fn Run.call(edit self, part: Part, arguments: [Formula]) {
  for i, slot in part.parameters { @variables[slot] = @value(arguments[i]) }
  @block(part.body)
}

fn Run.draw(edit self, piece: Piece, line: Int) {
  // `@place()` would borrow the whole run, and so the pen that's about to move.
  place = place_at(@station, @pen.at, @pen.depth, @variables)
  pieces.draw(edit @pen, piece, place) catch Stuck(stuck) {
    reason = reasons.stuck_text(stuck, @pen, @side, piece.kind.name, piece.seeks)
    match stuck {
      :left_survey | :crossed(_) | :away_from_ground => fail misfit(line, reason)
      :out_of_range => fail halt(line, reason)
    }
  }
}

fn Run.keep_within(edit self, formula: Formula, line: Int) {
  right_of_way =
    Distance.of(pieces.length(@place(), formula)) else fail BadNumber.negative_right_of_way
  if not @pen.keep_within(right_of_way) {
    fail misfit(line, reasons.already_past_text(right_of_way, @side))
  }
}

fn Run.place(self) -> Place { place_at(@station, @pen.at, @pen.depth, @variables) }

fn place_at(station: Number, at: Point, depth: Int, variables: [Number]) -> Place {
  Place {
    station,
    distance: Number.units(at.offset),
    height: Number.units(at.height),
    depth: Number.units(depth),
    variables,
  }
}

fn Run.value(self, formula: Formula) -> Number { @place().value(formula) }

// The first so many attempts were all made, and didn't fit.
spec fn are_undone(attempts: [Attempt], count: Int) -> Bool {
  every i in 0..count {
    any Run.attempt(_, made) failed Misfit(_) { made == attempts[i] }
  }
}

// The later branch is the earlier one, then this label, and then any others.
spec fn goes_on_with(earlier: Branch, label: Str, later: Branch) -> Bool {
  (earlier.labels() + [label.bytes]).is_prefix_of(later.labels())
}
