// What the wording of a row's label or a column's heading says about it.
import unicode
import ./figure

pub type Wording =
  | ordinary
  | inclusive  // "All regions" is often a total, but "All Saints" isn't
  | named      // "Total assets"
  | subtotal
  | total
  | grand_total

pub fn words_of(label: Str) -> List<Text> {
  unicode
    .split_where(unicode.lower(label), char => not is_in_word(char))
    .filter(word => not word.is_empty())
    .map(word => "{word}")
}

pub fn is_in_word(char: Char) -> Bool { unicode.is_letter(char) or char.is_digit() }

fn has_any(words: [Text], choices: Str) -> Bool {
  choices.words().any(choice => words.any(word => word == choice))
}

fn begins_with_any(label: Str, phrases: [Str]) -> Bool {
  start = "{words_of(label).join(" ")} "
  phrases.any(phrase => start.starts_with("{phrase} "))
}

pub fn wording(label: Str) -> Wording {
  if is_statistic(label) { return :ordinary }
  words = words_of(without_footnote(label.cut('(').0))
  if begins_with_any(label, ["grand total", "overall total"]) { return :grand_total }
  if has_any(words, "subtotal subtotals") or begins_with_any(label, ["sub total"]) {
    return :subtotal
  }

  if words.size == 1 and has_any(words, "total totals sum") { return :total }
  if has_any(words, "total totals") { return :named }
  if begins_with_any(label, ["all other", "all others"]) { return :ordinary }
  if begins_with_any(label, ["all", "both", "overall", "combined"]) {
    :inclusive
  } else {
    :ordinary
  }
}

// In plain text, a footnote's number may be an ordinary digit, as in "Total1".
fn without_footnote(label: Str) -> Str {
  unmarked = figure.without_footnotes(label)
  if unmarked.bytes is [.., 'a'..='z' | 'A'..='Z', '0'..='9'] {
    unmarked[..unmarked.size - 1]
  } else {
    unmarked
  }
}

// What a total is the total of, such as "current assets", for matching it to a heading.
pub fn subject(label: Str) -> Text {
  words_of(label)
    .filter(word => not has_any([word], "total totals subtotal sub for of all"))
    .join(" ")
}

pub fn is_subtracted(label: Str) -> Bool {
  begins_with_any(label, ["less", "minus", "deduct"])
    and not begins_with_any(label, ["less than", "less developed", "less often", "less likely"])
}

pub fn is_partial_list(label: Str) -> Bool {
  // Without its slash, "o/w" may be somebody's initials.
  (_, start) = unicode.split_prefix_where(label, char => not is_in_word(char))
  begins_with_any(label, ["of which", "of whom", "including"])
    or (begins_with_any(label, ["o w"]) and start.lower_ascii().starts_with("o/w"))
}

// True of a row that describes the other rows, and so isn't added in with them.
pub fn is_statistic(label: Str) -> Bool {
  label.starts_with("%") or label.contains(" % of ") or begins_with_any(label, [
    "average", "mean", "median", "memo", "percent", "percentage", "per cent", "share of",
  ])
}

// These two find the statistics in a table with counted cells, such as "Age, mean (SD)" and "P
// value".
pub fn names_a_summary(label: Str) -> Bool {
  (label.has('(') or label.has(')')) and has_any(words_of(label), "mean median")
}

pub fn names_an_inference(heading: Str) -> Bool {
  has_any(words_of(figure.without_footnotes(heading)), "p ci")
}

pub fn names_a_percentage(heading: Str) -> Bool {
  words = words_of(heading)
  heading.words().any(word => word.has('%') and not word.bytes.any(byte => byte.is_digit()))
    or has_any(words, "percent percentage pct")
    or words.join(" ").contains("per cent")
}

pub fn names_a_share(heading: Str) -> Bool { has_any(words_of(heading), "share") }

// True of a column that may well not add up.
pub fn names_a_rate(heading: Str) -> Bool {
  has_any(
    words_of(heading),
    "average avg mean median rate ratio per index price density share growth",
  )
}

test "reads the wording of a total" {
  expect wording(each("Total", "TOTALS:", "Total (£m)")) == :total
  expect wording(each("Sub-total", "North subtotal")) == :subtotal
  expect wording(each("Total assets", "North, total")) == :named
  expect wording("Grand Total") == :grand_total
  expect wording(each("All regions", "Both sexes")) == :inclusive
  expect wording(each("All other", "Allotments", "% of total", "Share of total", "Totality"))
    == :ordinary
}

expect subject("Total current assets") == subject("Current assets:")
expect is_subtracted("Less: returns") and not is_subtracted("Less than 5 years")
expect names_a_percentage("Share (%)") and not names_a_percentage("5% bonds")
expect is_partial_list(each("o/w", "O/W: project", "(o/w project)"))
expect not is_partial_list(each("O. W. Smith", "o/weight", "Loans o/w project"))
expect names_a_summary(each("Age, mean (SD)", "MEDIAN stay (days)"))
expect not names_a_summary(each("Mean age", "Age (SD)", "Means tested (%)"))
expect names_an_inference(each("P", "p-value", "Pᵃ", "OR (95% ci)"))
expect not names_an_inference(each("Placebo", "City", "P2"))
