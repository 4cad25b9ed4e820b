fn mistake(source: Str) -> Text {
  _ = parse(source) catch e { return "{e.line}:{e.column}: {e.message}" }
  "none"
}

fn mistake_in_body(body: Str) -> Text { mistake("center height 0\n{body}") }

fn piece(source: Str) -> Piece {
  :piece(parsed) = parse("center height 0; {source}").statements[1].action else panic("not a piece")
  parsed
}

test "a slant can be written either way round, or as a percentage" {
  expect piece("slope up at {each("2h:1v", "1v:2h", "2H : 1V")}").slant
    == Slant { run: :constant(2), rise: :constant(1) }
  expect piece("lane out 3 at 2%").slant == Slant { run: :constant(100), rise: :constant(2) }
}

test "slopes and shelves always seek the ground, and other pieces do if they say so" {
  expect piece(each("slope up 6 at 1h:1v", "shelf out 3", "ditch down until ground")).seeks
  expect not piece("{each("lane", "shoulder", "curb", "ditch", "wall")} out 3").seeks
}

test "the center's height is given once, before any piece" {
  expect mistake("# empty\n") == "2:1: expected `center height`, but found the end of the file"
  expect mistake("lane out 3").starts_with("1:1: expected `center height`")
  expect mistake_in_body("center height 1")
    == "2:1: the center's height is given once, outside any block"
  expect mistake(`part p() { center height 1 }`).starts_with("1:12: the center's height is given")
}

test "the road can't be measured before its center has a height" {
  expect mistake("let dig = depth\ncenter height 5")
    == "1:11: `depth` isn't known until after `center height`"
  expect mistake("center height height + 1")
    == "1:15: `height` isn't known until after `center height`"
}

test "a mistake in a piece is reported with its place" {
  expect mistake_in_body("lane 3") == "2:6: expected `out`, `up` or `down`, but found `3`"
  expect mistake_in_body("lane out at 2%") == "2:10: a lane needs a size, or `until ground`"
  expect mistake_in_body("slope up at 2:1")
    == "2:14: expected `%`, `h` or `v`, as in 2% or 2h:1v, but found `:`"
  expect mistake_in_body("slope up at 2h:1h") == "2:17: expected `v`, but found `h`"
  expect mistake_in_body("lane out 3 4") == "2:12: expected the end of the line, but found `4`"
  expect mistake_in_body("lnae out 3").starts_with("2:1: expected a piece")
}

test "a name is declared once, before it's used" {
  expect mistake_in_body("let a = a") == "2:9: no number is named `a` here"
  expect mistake_in_body("let a = 1; let a = 2") == "2:16: `a` is already in use"
  expect mistake_in_body("set a = 1") == "2:5: expected a name that `let` gave, but found `a`"
  expect mistake_in_body("let 1 = 1") == "2:5: expected a name, but found `1`"
  word = each("depth", "lane", "up", "cut", "along", "left", "try")
  expect mistake_in_body("let {word} = 1") == "2:5: `{word}` is a reserved word"
}

expect mistake_in_body("let a = " + "(".repeat(999)) == "2:109: this is nested too deeply"

test "a block has to be opened and closed, and keeps its names to itself" {
  expect mistake_in_body("if cut lane out 3") == "2:8: expected `\{`, but found `lane`"
  expect mistake_in_body("if cut \{") == "2:9: expected `}`, but found the end of the file"
  expect mistake_in_body("}") == "2:1: expected a statement, but found `}`"
  expect mistake_in_body("if cut as \{}")
    == "2:11: expected a word to name this branch, but found `\{`"
  expect mistake_in_body(`if cut { let a = 1 }; lane out a`) == "2:32: no number is named `a` here"
  expect mistake_in_body(`if cut { let a = 1 } else { let a = 2 }`) == "none"
  expect mistake_in_body("if cut \{".repeat(999)).ends_with("this is nested too deeply")
}

test "a part is defined at the top, before it's used, and can't call itself" {
  expect mistake_in_body(`part p() { p() }`).starts_with("2:12: expected a piece")
  expect mistake_in_body(`left { part p() {} }`) == "2:8: a part can't be defined inside a block"
  expect mistake_in_body(`part p() {}; part p() {}`) == "2:19: `p` is already in use"
  expect mistake_in_body(`part p(a, a) {}`) == "2:11: `a` is already in use"
  expect mistake_in_body(`part p(a) {}; p(1, 2)`) == "2:15: `p` takes 1 number"
  expect mistake_in_body(`part p(a) {}; p(a)`) == "2:17: no number is named `a` here"
}

test "a right of way goes wherever a piece can, and reserves no words" {
  expect mistake_in_body(`let of = 1; let way = 2; right { right of way way + of }`) == "none"
  expect mistake(`part p() { right of way 9 }; center height 0`) == "none"
  expect mistake("right of way 9").starts_with("1:1: expected `center height`")
  expect mistake_in_body("right of 9") == "2:10: expected `way`, but found `9`"
  expect mistake_in_body("right of way") == "2:13: expected a number, but found the end of the file"
}

test "a `try` has blocks, which keep their names to themselves, and at most one last `else`" {
  expect mistake_in_body("try lane out 3") == "2:5: expected `\{`, but found `lane`"
  expect mistake_in_body(`try {} else if cut {}`) == "2:13: expected `\{`, but found `if`"
  expect mistake_in_body(`try {} else {} else {}`)
    == "2:16: expected the end of the line, but found `else`"
  expect mistake_in_body(`try {} try {}`) == "2:8: expected the end of the line, but found `try`"
  expect mistake_in_body(`try { let a = 1 } else { lane out a }`)
    == "2:35: no number is named `a` here"
  expect mistake_in_body("try \{".repeat(999)).ends_with("this is nested too deeply")
}

test "a refusal has to give a reason" {
  expect mistake_in_body("refuse 1") == "2:8: expected a reason in quotes, but found `1`"
  expect mistake_in_body(`refuse " "`) == "2:8: the reason is blank"
  expect mistake_in_body("refuse \"a\u{1b}b\"") == "2:8: the reason has a control character"
}

// The start of a sum, and the whole number that it ends with, if any.
table Before    | text: Str | whole: Str {
  digit         | "1"       | "1"
  digits        | "120"     | "120"
  zero          | "0"       | "0"
  negative      | "-12"     | "12"
  product       | "2*3"     | "3"
  sum           | "0.5+10"  | "10"
  fraction      | "0.5"     | ""
  long_fraction | "1.25"    | ""
  named         | "w1"      | ""
  closed        | "(1)"     | ""
}

table After | text: Str | starts_with_two_digits: Bool {
  hundreds  | "200"     | true
  zeros     | "00"      | true
  feet      | "50.00"   | true
  digit     | "2"       | false
  fraction  | "2.50"    | false
  named     | "w1"      | false
  opened    | "(20)"    | false
  signed    | "-20"     | false
}

// Each kind of place where a formula can be, which `@` marks.
const formula_places: List<Text> = [
  `if station > @ {}`,
  `while cut and (@ < station) {}`,
  `let start = @`,
  `set w1 = min(9, @)`,
  `lane out along(0: @, 9: 1)`,
  `slope down at @ h:1v`,
  `part p(a) {}; p(@)`,
  `try { right of way @ }`,
]

test "a sum is refused just if a surveyor would read it as a station" {
  for place in formula_places {
    for before in Before.all {
      for after in After.all {
        for operator in ["+", " +", "+ ", "\t+", " + ", "-", "*"] {
          line = place.replace("@", "{before.text}{operator}{after.text}")
          found = mistake_in_body("let w1 = 1\n{line}")
          if operator == "+" and before.whole != "" and after.starts_with_two_digits {
            column = place.cut('@').0.size + before.text.size - before.whole.size + 1
            expect found.starts_with("3:{column}: write a station as a plain number")
          } else {
            expect found == "none"
          }
        }
      }
    }
  }
}
