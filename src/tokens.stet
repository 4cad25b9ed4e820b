// Splits a section's text into tokens, and steps through them for the parser.
import scan

pub type Kind = word | number | quoted | symbol | line_end | file_end

// `start` is a byte offset. A quoted token's text includes its quotes.
pub data Token { kind: Kind, text: Text, start: Size, line: Int }

pub type Tokens { source: Text, list: List<Token>, pub readonly position: Size = 0 }

const blanks = ascii_set(" \t")
const digits = ascii_set("0123456789.")
const word_bytes = ascii_set_where(c => c is 'a'..='z' | 'A'..='Z' | '0'..='9' | '_')
const quote_ends = ascii_set("\"\n")

// A symbol comes before any that it starts with.
const symbols: List<Text> = [
  "<=",
  ">=",
  "==",
  "!=",
  "<",
  ">",
  "=",
  "+",
  "-",
  "*",
  "/",
  "%",
  ":",
  ",",
  "(",
  ")",
  "\{",
  "}",
]

// An editor may show any of these as the end of a line, so a comment mustn't run on past one.
const line_breaks: List<Text> = ["\r\n", "\r", "\u{b}", "\u{c}", "\u{85}", "\u{2028}", "\u{2029}"]

pub fn split(take source: Text) -> Tokens {
  for line_break in line_breaks { source = source.replace(line_break, "\n") }

  var input = scan.new(source), list = List<Token>(), line = 1, open_parentheses = 0
  loop {
    input.skip_while(blanks)
    if input.eat("#") { _ = input.eat_until('\n') }

    start = input.offset()
    kind = eat_token(edit input)
    text = input.text_since(start)
    if text == "(" { open_parentheses += 1 }
    if text == ")" { open_parentheses -= 1 }

    // A line goes on for as long as a parenthesis is open.
    if text != "\n" or open_parentheses <= 0 { list.push(Token { kind, text, start, line }) }
    if text == "\n" { line += 1 }
    if kind is :file_end { return Tokens { source, list } }
  }
}

fn eat_token(edit input: scan.Scanner) -> Kind {
  start = input.offset()
  if input.is_at_end() { return :file_end }
  if input.eat("\n") or input.eat(";") { return :line_end }

  number = input.eat_while(digits)
  if is_station_notation(number, input.rest) {
    fail input.error_at(
      start,
      "write a station as a plain number, or a sum with spaces around its `+`",
    )
  }

  if not number.is_empty() { return :number }
  if not input.eat_while(word_bytes).is_empty() { return :word }

  if input.eat("\"") {
    _ = input.eat_until_one_of(quote_ends)
    if not input.eat("\"") {
      fail input.error_at(start, "this quote isn't closed on its line")
    }

    return :quoted
  }

  for symbol in symbols {
    if input.eat(symbol) { return :symbol }
  }

  fail input.error("unexpected character")
}

// Surveyors write station 1200 as 1+200 or 12+00, which mustn't be taken for a sum.
fn is_station_notation(number: Str, rest: Str) -> Bool {
  is_whole = not number.is_empty() and not number.has('.')
  is_whole and rest.bytes is ['+', '0'..='9', '0'..='9', ..]
}

pub fn Tokens.peek(self, ahead: Size = 0) -> read Token {
  @list[min(@position + ahead, @list.size - 1)]
}

pub fn Tokens.is_next(self, text: Str) -> Bool { @peek().text == text }

// Stays on the last token, which marks the end of the file.
pub fn Tokens.next(edit self) -> Token {
  token = copy @peek()
  if token.kind is not :file_end { @position += 1 }
  token
}

pub fn Tokens.eat(edit self, text: Str) -> Bool {
  if not @is_next(text) { return false }
  @position += 1
  true
}

pub fn Tokens.skip_line_ends(edit self) {
  while @peek().kind is :line_end { @position += 1 }
}

// Consumes a word if it's next on this line or a later one.
pub fn Tokens.eat_across_lines(edit self, word: Str) -> Bool {
  start = @position
  @skip_line_ends()
  if @eat(word) { return true }
  @position = start
  false
}

pub fn Tokens.since(self, start: Size) -> [Token] { @list[start..@position] }

// Returns the tokens since an earlier position as one line, with a space for each gap.
pub fn Tokens.text_since(self, start: Size) -> Text {
  var text = ""
  for i in start..@position {
    if i > start and @list[i].start > @list[i - 1].start + @list[i - 1].text.size { text.push(' ') }
    text.add(@list[i].text)
  }

  text
}

pub fn Tokens.demand(edit self, text: Str) {
  if not @eat(text) { fail @expected("`{text}`") }
}

pub fn Tokens.error_at(self, token: Token, message: Str) -> scan.ParseError {
  scan.new(@source).error_at(token.start, message)
}

pub fn Tokens.expected(self, what: Str) -> scan.ParseError {
  token = @peek()
  found = match token.text {
    "" => "the end of the file"
    "\n" => "the end of the line"
    else => "`{token.text}`"
  }

  @error_at(token, "expected {what}, but found {found}")
}

fn texts(source: Str) -> Text { split(source).list.map(token => token.text).join("|") }

expect texts("slope up 6.5 at 2h:1v # why\r\nx<=-2%") == "slope|up|6.5|at|2|h|:|1|v|\n|x|<=|-|2|%|"
expect texts("f(1,\n  2); \"é # b\"") == "f|(|1|,|2|)|;|\"é # b\"|"
expect split("(\n\n) a").list[2].line == 3
expect split("a\n  é") fails scan.ParseError { line: 2, column: 3, .. }
expect split("\"a\nb\"") fails scan.ParseError { line: 1, column: 1, .. }
