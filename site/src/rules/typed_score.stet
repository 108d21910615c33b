// A threshold or a floor as a person types it, which means the same in every browser's language.
import unicode

// Gives the number in hundredths, with a half going away from zero, or none if it isn't a number.
pub fn read(typed: Str) -> Int? {
  var text = ""
  for c in unicode.trim(typed).chars { text.push_char(respelled(c)) }
  unsigned = text.strip_prefix("-") else text.strip_prefix("+") else text
  (whole, after_mark) = unsigned.cut('.')
  decimals = after_mark else ""
  digits = whole + decimals
  if digits.is_empty() or not digits.bytes.all(byte => byte.is_digit()) { return none }

  // No decimal after the third can change the rounding. A number that's too long for an Int is
  // still a number, and is over every limit.
  thousandths = (whole + decimals.pad_end(3, fill: '0')[..3]).to_int() else Int.max_value()
  size = thousandths / 10 + Int(thousandths % 10 >= 5)
  if text.starts_with("-") { -size } else { size }
}

// A keyboard may give its own script's digits and marks.
fn respelled(c: Char) -> Char {
  if unicode.digit_value(c) is some(digit) { return Char(u8(digit) + '0') }
  match c {
    ',' | '٫' | '．' | '，' => '.'
    '−' | '－' => '-'
    else => c
  }
}
