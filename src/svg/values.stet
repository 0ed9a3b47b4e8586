// Reads the numbers in SVG attributes.
import scan { Scanner }

// What's wrong with an attribute. The caller adds which element it's on.
pub data Invalid { message: Text }

const digits = ascii_set("0123456789")
pub const separators = ascii_set(" \t\r\n,")

table pixels_per(unit: Str) -> F64? {
  "" or "px" => 1.0
  "pt"       => 96.0 / 72.0
  "pc"       => 16.0
  "mm"       => 96.0 / 25.4
  "cm"       => 96.0 / 2.54
  "in"       => 96.0
  else       => none
}

pub fn skip_separators(edit input: Scanner) { input.skip_while(separators) }

pub fn is_at_number(edit input: Scanner) -> Bool {
  skip_separators(edit input)
  input.peek_byte() is some('0'..='9' | '+' | '-' | '.')
}

// Numbers need no separator where there's no doubt, so "1-2.5.5" is three of them.
pub fn read_number(edit input: Scanner) -> F64 {
  skip_separators(edit input)
  start = input.offset()
  _ = input.eat("+") or input.eat("-")
  input.skip_while(digits)
  if input.eat(".") { input.skip_while(digits) }
  if input.eat("e") or input.eat("E") {
    _ = input.eat("+") or input.eat("-")
    input.skip_while(digits)
  }

  if input.text_since(start).to_float() is some(number) and number.is_finite() { return number }
  fail Invalid { message: "expected a number at \"{input.text[start..].first_bytes(12)}\"" }
}

pub fn numbers(text: Str) -> List<F64> {
  var input = scan.new(text), found = List<F64>()
  loop {
    skip_separators(edit input)
    if input.is_at_end() { return found }
    found.push(read_number(edit input))
  }
}

// A length in user units, such as "12" or "3mm". A percentage is of `whole`, if there is one.
pub fn length(text: Str, whole: F64?) -> F64 {
  var input = scan.new(text.trim())
  number = read_number(edit input)
  if input.rest == "%" and whole is some(size) { return number / 100.0 * size }
  number
    * (pixels_per(input.rest) else fail Invalid { message: "can't tell how long \"{text}\" is" })
}

expect numbers(" 1-2.5.5, +3e2\n4. ") == [1.0, -2.5, 0.5, 300.0, 4.0]
expect numbers(each("1 x", "-", "1e999", "NaN")) fails Invalid { .. }
expect length(each("96", "96px", "1in", "48%"), 200.0) == 96.0
expect length(each("50%", "2vw", ""), none) fails Invalid { .. }
