// Parses a section, and resolves its names.
import scan
import ./formula { Formula, Measure, Slot }
import ./formula_parser { Standing, Variables }
import ./section {
  Action, Arm, Attempt, Heading, Kind, Part, Piece, Section, Side, Slant, Statement,
}
import ./tokens { Tokens }

type Parser {
  input: Tokens,
  variables: Variables = Map(),
  variable_count: Size = 0,
  parts: List<Part> = [],
  part_indexes: Map<Text, Size> = Map(),
  has_center: Bool = false,
}

// The reserved words that aren't the cases of some type.
const keywords = "along and as at center else if let max min not or part refuse set try until while"

pub fn parse(source: Str) -> Section fails scan.ParseError {
  var parser = Parser { input: tokens.split(source) }
  statements = parser.statements(is_top: true) catch TooDeep {} {
    fail parser.input.error_at(parser.input.peek(), "this is nested too deeply")
  }

  if parser.input.peek().kind is not :file_end { fail parser.input.expected("a statement") }
  if not parser.has_center { fail parser.input.expected("`center height`") }
  Section { statements, parts: parser.parts, variable_count: parser.variable_count }
}

fn Parser.statements(edit self, is_top: Bool = false) -> List<Statement> {
  var statements = List<Statement>()
  loop {
    @input.skip_line_ends()
    if @is_at_block_end() { return statements }

    line = @input.peek().line
    if is_top and @input.eat("part") {
      @part()
    } else if is_top and not @has_center {
      statements.push(Statement { line, action: @opening_action() })
    } else {
      statements.push(Statement { line, action: @action() })
    }

    if not @is_at_statement_end() { fail @input.expected("the end of the line") }
  }
}

fn Parser.is_at_block_end(self) -> Bool { @input.peek().kind is :file_end or @input.is_next("}") }

fn Parser.is_at_statement_end(self) -> Bool {
  @input.peek().kind is :line_end or @is_at_block_end()
}

fn Parser.block(edit self) -> List<Statement> {
  max_depth 100

  first_inner = @variable_count
  @input.demand("\{")
  body = @statements()
  @input.demand("}")
  @forget_variables(first_inner)
  body
}

// Takes the variables that have this slot or a later one out of scope.
fn Parser.forget_variables(edit self, first: Slot) {
  if first < @variable_count { @variables.retain((_, slot) => slot < first) }
}

// Nothing can be drawn until the center has its height, and nor can the road be measured.
fn Parser.opening_action(edit self) -> Action {
  is_let = @input.eat("let")
  if not is_let {
    if not @input.eat("center") { fail @input.expected("`center height`, `let` or `part`") }
    @input.demand("height")
    @has_center = true
  }

  start = @input.position
  action: Action = if is_let { @declaration() } else { :center(@formula()) }
  for token in @input.since(start) {
    if Measure.from_name(token.text) is some(:height | :depth) {
      fail @input.error_at(token, "`{token.text}` isn't known until after `center height`")
    }
  }

  action
}

fn Parser.action(edit self) -> Action {
  start = copy @input.peek()
  if start.text is "center" | "part" {
    fail @input.error_at(
      start,
      if start.text == "part" {
        "a part can't be defined inside a block"
      } else {
        "the center's height is given once, outside any block"
      },
    )
  }

  if @input.eat("let") { return @declaration() }
  if @input.eat("set") { return @assignment() }
  if @input.eat("if") { return @choice() }
  if @input.is_next("try") { return @first_fit() }
  if @input.eat("while") { return :repeat(@arm().0) }
  if @input.eat("left") { return :only(:left, @block()) }
  if @input.eat("right") {
    return if @input.eat("of") { @right_of_way() } else { :only(:right, @block()) }
  }

  if @input.eat("refuse") { return @refusal() }
  if @part_indexes.get(start.text) is some(index) { return @call(index) }

  kind = Kind.from_name(start.text)
    else fail @input.expected("a piece, a statement or a part that's defined above")
  _ = @input.next()
  :piece(@piece(kind))
}

fn Parser.formula(edit self) -> Formula { formula_parser.parse_formula(edit @input, @variables) }

// Parses "NAME(PARAMETERS) BLOCK".
fn Parser.part(edit self) {
  name = @new_name()
  first_inner = @variable_count
  var parameters = List<Slot>()
  @input.demand("(")
  while not @input.eat(")") {
    parameters.push(@declare(@new_name()))
    formula_parser.end_item(edit @input)
  }

  body = @block()
  @forget_variables(first_inner)
  @part_indexes[name] = @parts.size
  @parts.push(Part { parameters, body })
}

fn Parser.call(edit self, index: Size) -> Action {
  name = @input.next()
  arguments = formula_parser.parse_arguments(edit @input, @variables)
  wanted = @parts[index].parameters.size
  if arguments.size != wanted {
    fail @input.error_at(name, "`{name.text}` takes {wanted.with_noun("number", "numbers")}")
  }

  :call(index, arguments)
}

fn Parser.right_of_way(edit self) -> Action {
  @input.demand("way")
  :right_of_way(@formula())
}

fn Parser.refusal(edit self) -> Action {
  quoted = copy @input.peek()
  if quoted.kind is not :quoted { fail @input.expected("a reason in quotes") }

  reason = @input.next().text.trim_chars("\"").trim()
  if reason.is_empty() { fail @input.error_at(quoted, "the reason is blank") }
  if reason.char_list().any(c => c.is_unsafe_to_print()) {
    fail @input.error_at(quoted, "the reason has a control character")
  }

  :refuse(reason)
}

fn Parser.choice(edit self) -> Action {
  var arms = List<Arm>()
  loop {
    (arm, written) = @arm()
    arms.push(arm)
    if not @input.eat_across_lines("else") { break }
    if @input.eat("if") { continue }

    label =
      @label(if Standing.from_name(written) is none { "not ({written})" } else { "not {written}" })
    arms.push(Arm { condition: none, label, body: @block() })
    break
  }

  :choose(arms)
}

// Parses "try [as LABEL] BLOCK", then any more of those after `else`, and then any last `else`.
fn Parser.first_fit(edit self) -> Action {
  var attempts = List<Attempt>()
  while @input.is_next("try") {
    line = @input.next().line
    label = @label("try {attempts.size + 1}")
    attempts.push(Attempt { line, label, body: @block() })
    if not @input.eat_across_lines("else") { return :first_fit(attempts, none) }
  }

  label = @label("fallback")
  :first_fit(attempts, Arm { condition: none, label, body: @block() })
}

// Parses "CONDITION [as LABEL] BLOCK". Returns the arm, and its condition as it was written.
fn Parser.arm(edit self) -> (Arm, Text) {
  start = @input.position
  condition = formula_parser.parse_condition(edit @input, @variables)
  written = @input.text_since(start)

  // A spreadsheet would take a label that starts with a sign for a formula.
  label = @label(if written[0] is '-' | '+' { "({written})" } else { copy written })
  (Arm { condition, label, body: @block() }, written)
}

fn Parser.label(edit self, default_label: Str) -> Text {
  if not @input.eat("as") { return default_label }
  if @input.peek().kind is not :word { fail @input.expected("a word to name this branch") }
  @input.next().text
}

// The name comes into scope after its value, so no variable is read before it's given one.
fn Parser.declaration(edit self) -> Action {
  name = @new_name()
  @input.demand("=")
  value = @formula()
  :assign(@declare(name), value)
}

fn Parser.assignment(edit self) -> Action {
  slot = @variables.get(@input.peek().text) else fail @input.expected("a name that `let` gave")
  _ = @input.next()
  @input.demand("=")
  :assign(slot, @formula())
}

fn Parser.new_name(edit self) -> Text {
  if @input.peek().kind is not :word { fail @input.expected("a name") }

  name = @input.next()
  if is_reserved(name.text) {
    fail @input.error_at(name, "`{name.text}` is a reserved word")
  }

  if @variables.has(name.text) or @part_indexes.has(name.text) {
    fail @input.error_at(name, "`{name.text}` is already in use")
  }

  name.text
}

fn is_reserved(word: Str) -> Bool {
  keywords.words().has(word)
    or Kind.from_name(word) is not none
    or Side.from_name(word) is not none
    or Heading.from_name(word) is not none
    or Measure.from_name(word) is not none
    or Standing.from_name(word) is not none
}

fn Parser.declare(edit self, name: Str) -> Slot {
  slot = @variable_count
  @variables[name] = slot
  @variable_count += 1
  slot
}

// Parses "out|up|down [SIZE] [at SLANT] [until ground]".
fn Parser.piece(edit self, kind: Kind) -> Piece {
  heading = Heading.from_name(@input.peek().text) else fail @input.expected("`out`, `up` or `down`")
  _ = @input.next()

  after_heading = copy @input.peek()
  has_size = not (@is_at_statement_end() or after_heading.text is "at" | "until")
  size = if has_size { some(@formula()) } else { none }
  slant = if @input.eat("at") { some(@slant()) } else { none }
  says_until = @input.eat("until")
  if says_until { @input.demand("ground") }

  seeks = says_until or kind.always_seeks
  if not seeks and size is none {
    fail @input.error_at(after_heading, "a {kind.name} needs a size, or `until ground`")
  }

  Piece { kind, heading, size, slant, seeks }
}

// Countries disagree about which way round 2:1 is, so each number has to say which it is.
fn Parser.slant(edit self) -> Slant {
  first = @formula()
  if @input.eat("%") { return Slant { run: :constant(100), rise: first } }
  if @eat_letter("h") { return Slant { run: first, rise: @second_of_ratio("v") } }
  if @eat_letter("v") { return Slant { run: @second_of_ratio("h"), rise: first } }

  fail @input.expected("`%`, `h` or `v`, as in 2% or 2h:1v")
}

fn Parser.second_of_ratio(edit self, letter: Str) -> Formula {
  @input.demand(":")
  second = @formula()
  if not @eat_letter(letter) { fail @input.expected("`{letter}`") }
  second
}

fn Parser.eat_letter(edit self, letter: Str) -> Bool {
  @input.eat(letter) or @input.eat(letter.upper_ascii())
}
