// A cross-section as the engineer wrote it. Its statements run once for each side of the road.
import ./formula { Condition, Formula, Slot }

pub data Section { statements: List<Statement>, parts: List<Part>, variable_count: Size }

// A part can only call earlier ones, so it never runs inside itself and its slots can be fixed.
pub data Part { parameters: List<Slot>, body: List<Statement> }

pub data Statement { line: Int, action: Action }

pub type Action =
  | assign(Slot, Formula)
  | center(Formula)
  | piece(Piece)
  | right_of_way(Formula)
  | choose(List<Arm>)  // Runs the first arm whose condition holds, if any.
  | first_fit(attempts: List<Attempt>, fallback: Arm?)
  | repeat(Arm)
  | call(part: Size, arguments: List<Formula>)
  | only(Side, List<Statement>)
  | refuse(Text)

// The label stands for the arm in the printed branch. An `else` has no condition.
pub data Arm { condition: Condition?, label: Text, body: List<Statement> }

// One of the ways in which a `try` may go on. The line is that of its own `try`.
pub data Attempt { line: Int, label: Text, body: List<Statement> }

pub table Side | sign: Int {
  left         | -1
  right        | 1
}

pub table Kind | always_seeks: Bool {
  lane         | false
  shoulder     | false
  curb         | false
  ditch        | false
  wall         | false
  shelf        | true
  slope        | true
}

// The way in which a piece's size is measured.
pub type Heading = out | up | down

// With no slant, a piece is level if it heads out, and vertical otherwise. One that `seeks` ends at
// its first meeting with the ground.
pub data Piece { kind: Kind, heading: Heading, size: Formula?, slant: Slant?, seeks: Bool }
  where seeks or size is not none, seeks or not kind.always_seeks

pub data Slant { run: Formula, rise: Formula }
