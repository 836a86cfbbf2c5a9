// Reads what a table's notes say about how its figures were rounded, and its size.
import unicode
import ./figure { Figure }
import ./labels { is_in_word }

// `notes` has one paragraph on each line.
pub fn steps(notes: Str) -> List<Int> {
  unicode.lower(notes)
    .lines()
    .flat_map(paragraph => { paragraph.split_text("nearest")[1..].filter_map(step_at) })
}

pub fn mention_significant_figures(notes: Str) -> Bool {
  unicode.lower(notes).lines().any(paragraph => {
    pieces = paragraph.split_text("significant")
    (pieces.size - 1).any_below(at => {
      begins_a_word = pieces[at].chars.last() is not some(char) or not is_in_word(char)
      begins_a_word and next_word(pieces[at + 1]).0 is "figure" | "figures" | "digit" | "digits"
    })
  })
}

// Finds the first size in a heading or a caption, such as the 1,200 of "N = 1,200".
pub fn size_in(text: Str) -> Figure? {
  pieces = text.split('=').list()
  for at in 1..pieces.size {
    is_size = labels.words_of(pieces[at - 1]).last() is some("n")
    if is_size and whole_number_at(unicode.trim(pieces[at])) is some(size) { return size }
  }

  none
}

fn whole_number_at(text: Str) -> Figure? {
  var rest = text[text.skip(0, ascii_set("0123456789"))..]
  while next_group(rest) is some((_, after_group)) { rest = after_group }
  goes_on = rest.bytes is ['.' | ',', '0'..='9', ..] | ['%' | 'a'..='z' | 'A'..='Z', ..]
  if goes_on { none } else { figure.parse(text[..text.size - rest.size]) }
}

// Reads what follows a "nearest". A step of 1 says no more than the figures do, and is left out.
fn step_at(text: Str) -> Int? {
  (lead, start) = unicode.split_prefix_where(text, char => not is_in_word(char))
  if lead.find_in(ascii_set(".,;%")) is not none { return none }

  var rest = start
  var step = try read_number(edit rest)
  while multiplier(next_word(rest).0) is some(factor) {
    step = try step.checked_mul(factor)
    rest = next_word(rest).1
  }

  if step > 1 and not begins_with_percent(rest) { step } else { none }
}

fn read_number(edit rest: Str) -> Int? {
  (word, after) = next_word(rest)
  rest = after
  if word == "twenty" and next_word(rest) is ("five", after_five) {
    rest = after_five
    return 25
  }

  if number_word(word) is some(number) { return number }

  var digits: Text = word
  while next_group(rest) is some((group, after_group)) {
    digits.add(group)
    rest = after_group
  }

  has_decimals = rest.bytes is ['.' | ',', '0'..='9', ..]
  if has_decimals { none } else { digits.parse_digits(10) }
}

fn number_word(word: Str) -> Int? {
  match word {
    "five" => 5
    "ten" => 10
    "twenty" => 20
    "fifty" => 50
    else => multiplier(word)
  }
}

table multiplier(word: Str) -> Int? {
  "hundred"  => 100
  "thousand" => 1000
  "million"  => 1_000_000
  "billion"  => 1_000_000_000
  else       => none
}

fn begins_with_percent(text: Str) -> Bool {
  (word, after) = next_word(text)
  word is "percent" | "percentage"
    or (word == "per" and next_word(after).0 == "cent")
    or (word.is_empty() and after.starts_with("%"))
}

// Returns the word after a space or a hyphen, and the rest. Other punctuation ends a phrase, so
// there the word is empty.
fn next_word(text: Str) -> (Str, Str) {
  start = text.strip_prefix("-") else unicode.split_prefix_where(text, char => char.is_space()).1
  unicode.split_prefix_where(start, is_in_word)
}

// Returns the three digits after a separator of thousands, and the rest.
fn next_group(text: Str) -> (Str, Str)? {
  separator = try figure.group_separators.first_where(each => text.starts_with(each))
  (group, rest) = unicode.split_prefix_where(text[separator.size..], is_in_word)
  if group.size == 3 and group.parse_digits(10) is not none { (group, rest) } else { none }
}
