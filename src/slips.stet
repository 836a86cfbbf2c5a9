// The ways that a figure could have been mistyped.
import ./figure

// Lists each text that differs in one digit, or in the order of two neighboring digits.
pub fn undoings(text: [u8]) -> List<List<u8>> {
  claim every other in result { is_one_slip(text, other) }

  var found = List<List<u8>>()
  for at, byte in text {
    if not byte.is_digit() { continue }
    for next in at + 1..=at + 4 {
      if are_neighbors(text, at, next) and text[next] != byte {
        var swapped = copy text
        swapped.swap(at, next)
        found.push(swapped)
      }
    }

    for digit in "0123456789".bytes {
      if digit != byte {
        var changed = copy text
        changed[at] = digit
        found.push(changed)
      }
    }
  }

  found
}

// Digits are neighbors across a decimal point or a thousands separator too.
fn are_neighbors(text: [u8], at: Size, next: Int) -> Bool {
  at < next < text.size and text[next].is_digit() and match text[at + 1..next] {
    [] | ['.' | ',' | ' '] => true
    [0xc2, 0xa0] | [0xe2, 0x80, 0x89 | 0xaf] => true  // a no-break or thin space
    else => false
  }
}

pub spec fn is_one_slip(text: [u8], other: [u8]) -> Bool {
  any at in 0..text.size {
    is_change_at(text, other, at)
      or is_swap_at(text, other, at, at + 1)
      or is_swap_at(text, other, at, at + 2)
      or is_swap_at(text, other, at, at + 3)
      or is_swap_at(text, other, at, at + 4)
  }
}

spec fn is_change_at(text: [u8], other: [u8], at: Int) -> Bool {
  other.size == text.size
    and 0 <= at < text.size
    and '0' <= text[at] <= '9'
    and '0' <= other[at] <= '9'
    and other[at] != text[at]
    and every i in 0..text.size { i == at or other[i] == text[i] }
}

spec fn is_swap_at(text: [u8], other: [u8], at: Int, next: Int) -> Bool {
  other.size == text.size
    and 0 <= at < next < text.size
    and '0' <= text[at] <= '9'
    and '0' <= text[next] <= '9'
    and (next == at + 1
      or (next == at + 2 and text[at + 1] is '.' | ',' | ' ')
      or (next == at + 3 and text[at + 1] == 0xc2 and text[at + 2] == 0xa0)
      or (next == at + 4
        and text[at + 1] == 0xe2
        and text[at + 2] == 0x80
        and text[at + 3] is 0x89 | 0xaf))
    and other[at] == text[next]
    and other[next] == text[at]
    and other[at] != text[at]
    and every i in 0..text.size { i == at or i == next or other[i] == text[i] }
}

test "lists every change of one digit, and every swap" {
  all = undoings("$1,22.3").map(bytes => bytes.utf8_lossy())
  expect all.size == 4 * 9 + 2
  expect all.has(each("$2,12.3", "$1,23.2", "$7,22.3", "$1,22.0"))
}

test "any two neighboring digits may be swapped, however thousands are marked" (tenths: u32) {
  separator = each(figure.group_separators)
  text = "{(Int(tenths) / 10).with_commas().replace(",", separator)}.{tenths % 10}"
  digits = List.filled_by(text.size, at => at).filter(at => text[at].is_digit())
  for n in 1..digits.size {
    var swapped = copy text.bytes
    swapped.swap(digits[n - 1], digits[n])
    expect swapped == text.bytes or undoings(text).has(swapped)
  }

  expect not undoings(text).has(text.bytes)
}
