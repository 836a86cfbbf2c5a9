// Splits each line of a manuscript into fields, and says what kind of line it is.
import unicode
import ./counted
import ./entry { Entry }
import ./figure
import ./labels { Wording }

pub type Separator = spaces | tabs | bars

pub type Kind =
  | blank
  | rule
  | caption  // begins "Table 3"
  | prose    // a sentence or a note, which can't be inside a table
  | phrase   // a few words, which may head a section of a table
  | row

// Between spaces, a field's position is in screen columns. Otherwise it counts the separators.
pub data Field { text: Text, start: Int, end: Int, entry: Entry }

pub data Line {
  number: Int,
  text: Text,
  kind: Kind,
  separator: Separator,
  indent: Int,
  fields: List<Field>,
}

const tab_width = 8

pub fn Field.overlaps(self, other: Field) -> Bool { @start < other.end and other.start < @end }

// A cell such as `70/120 (58.3)` is kept in one piece, as any other pair is.
fn Field.is_pair(self) -> Bool { @entry.is_pair() or counted.parse(@text) is not none }

fn Field.is_number_or_pair(self) -> Bool { @entry is :number(_) or @is_pair() }

pub fn Line.has_figures(self) -> Bool {
  if @kind is :phrase { return @fields[0].entry is :number(_) }
  if @kind is not :row { return false }

  // Among words, a mark such as C or NA is just another heading.
  cells = @fields[1..]
  cells.all(field => field.entry.is_figure_like())
    or cells.any(
      field => field.entry.is_figure_like() and field.entry is not (:withheld | :small(_))
    )
}

// This goes by the line's first field, so it has to have one.
pub fn Line.wording(self) -> Wording { labels.wording(@fields[0].text) }

pub fn Line.is_final_total(self) -> Bool { @wording() is :total | :grand_total }

fn field_at(text: Str, start: Int, end: Int) -> Field {
  Field { text, start, end, entry: entry.parse(text) }
}

pub fn read(manuscript: Str) -> List<Line> {
  var lines = List<Line>()
  for index, text in manuscript.trim_prefix("\u{feff}").lines() {
    lines.push(read_line(index + 1, text))
  }

  for at in 0..lines.size {
    if crowded_fields(lines, at) is some(fields) {
      lines[at].fields = fields
      lines[at].kind = :row
    }
  }

  restore_blank_labels(edit lines)
  lines
}

// Tabs that lead to a second column of labels stand for blank labels, and aren't indentation.
fn restore_blank_labels(edit lines: List<Line>) {
  var last_label = 0  // the column of the last label in the latest row that isn't indented
  for edit line in lines {
    if line.separator is not :tabs or line.kind is not :row or line.fields[0].start > 0 { continue }
    tabs = line.indent / tab_width
    if tabs == 0 {
      before_figures = line.fields[1..].find_where(field => field.entry.is_figure_like()) else 0
      last_label = line.fields[before_figures].start
    } else if tabs == last_label {
      for edit field in line.fields {
        field.start += tabs
        field.end += tabs
      }
    }
  }
}

fn read_line(number: Int, printed: Str) -> Line {
  text = printed.replace("│", "|").replace("┃", "|").replace("║", "|")
  separator: Separator = if text.has('|') {
    :bars
  } else if text.trim_end().has('\t') and not is_tab_indented(text) {
    :tabs
  } else {
    :spaces
  }

  label_side = if separator is :bars {
    text.trim_start().strip_prefix("|") else text[..]
  } else {
    text[..]
  }

  fields = match separator {
    :bars => split_at(label_side, '|')
    :tabs => split_at(without_tab_indent(text), '\t')
    :spaces => split_at_spaces(without_leaders(text.replace("\t", " ".repeat(tab_width))))
  }

  Line {
    number,
    text: text.trim(),
    kind: kind_of(text.trim(), fields),
    separator,
    indent: indent_of(label_side),
    fields,
  }
}

fn is_tab_indented(text: Str) -> Bool { not text.trim().has('\t') and text.trim().contains("  ") }

// Tabs before a label indent it. Before a figure, they stand for an empty label.
fn without_tab_indent(text: Str) -> Str {
  fields = split_at(text, '\t')
  is_labeled_row =
    fields.size > 1 and not fields[0].entry.is_figure_like() and fields[1].entry.is_figure_like()
  if is_labeled_row { text.trim_start() } else { text }
}

fn indent_of(text: Str) -> Int {
  (margin, _) = unicode.split_prefix_where(text, char => char.is_space())
  margin.char_count() + margin.count("\t") * (tab_width - 1)
}

fn split_at(text: Str, separator: Ascii) -> List<Field> {
  var fields = List<Field>()
  for index, part in text.split(separator).list() {
    content = without_bold(unicode.trim(part))
    if not content.is_empty() { fields.push(field_at(content, index, index + 1)) }
  }

  fields
}

fn without_bold(text: Str) -> Str { text.strip_prefix("**")?.strip_suffix("**") else text }

// Blanks out the dots that lead the eye from a label to its figures.
fn without_leaders(text: Str) -> Text {
  start = text.find_bytes("....") else text.find_bytes(". . .") else return text
  end = text.skip(start, ascii_set(". "))
  is_decimal_point = text[..end].ends_with("  .") and end < text.size
  width = end - start - if is_decimal_point { 1 } else { 0 }
  "{text[..start]}{" ".repeat(width)}{text[start + width..]}"
}

// Two spaces end a field. So does one, between figures that aren't a single figure or a pair.
fn split_at_spaces(text: Str) -> List<Field> {
  var fields = List<Field>(), column = 0
  for part in text.split_text("  ") {
    content = unicode.trim(part)
    start = column + indent_of(part)
    column += unicode.display_width(part) + 2
    if content.is_empty() or (fields.size > 0 and is_lone_currency_sign(content, text)) { continue }

    whole = field_at(content, start, start + unicode.display_width(content))
    if fields.size > 0 and as_run_of_figures(whole) is some(cells) {
      fields.append(cells)
    } else {
      fields.push(whole)
    }
  }

  fields
}

fn as_run_of_figures(field: Field) -> List<Field>? {
  if field.entry is not :unreadable(_) or field.is_pair() { return none }
  cells = with_pairs_joined(field.words())
  if cells.all(cell => cell.is_number_or_pair()) { cells } else { none }
}

fn with_pairs_joined(words: [Field]) -> List<Field> {
  var cells = List<Field>()
  for word in words {
    if edit cells.last() is some(last) and as_pair([last, word]) is some(pair) {
      last = pair
    } else {
      cells.push(word)
    }
  }

  cells
}

fn as_pair(words: [Field]) -> Field? {
  text = words.map(word => word.text).join(" ")
  joined = field_at(text, words[0].start, words[words.size - 1].end)
  if joined.is_pair() { joined } else { none }
}

// Accounts set the sign apart from its figure. In a line with no figures, it heads a column.
fn is_lone_currency_sign(content: Str, line: Str) -> Bool {
  figure.currency_signs.any(sign => sign == content) and line.bytes.any(byte => byte.is_digit())
}

// The words of a field that was split at spaces, each with its own position.
pub fn Field.words(self) -> List<Field> {
  var words = List<Field>(), start = @start
  for word in @text.split(' ') {
    end = start + unicode.display_width(word)
    words.push(field_at(word, start, end))
    start = end + 1
  }

  words
}

// A long label may leave just one space before its first figure. If the label ends in a figure or a
// pair that lines up with one in a nearby row, this returns the line's fields with that split off.
fn crowded_fields(lines: [Line], at: Size) -> List<Field>? {
  line = lines[at]
  if line.separator is not :spaces or line.kind is not (:phrase | :row) { return none }
  first = line.fields[0]
  if first.entry is :number(_) | :small(_) { return none }
  last = try last_cell(first)

  lines_up = lines[max(at - 2, 0)..min(at + 3, lines.size)].any(other => {
    other.kind is :row
      and other.separator is :spaces
      and other.fields.size > line.fields.size
      and other.fields[1].is_number_or_pair()
      and other.fields[1].end == last.end
  })

  if not lines_up { return none }
  label = first.text.trim_suffix(last.text).trim_end()
  [field_at(label, first.start, first.start + unicode.display_width(label)), last]
    + line.fields[1..]
}

fn last_cell(field: Field) -> Field? {
  (_, some(word)) = field.text.cut_last(' ') else return none
  last = field_at(word, field.end - unicode.display_width(word), field.end)
  if last.entry is not :number(_) { return none }

  // Marks such as * or % may come between the two figures of a pair.
  words = field.words()
  before = words[..words.size - 1].find_last_where(
    each => each.entry is :number(_) or each.text.has('/')
  ) else return last
  as_pair(words[before..]) else last
}

fn kind_of(text: Str, fields: [Field]) -> Kind {
  if is_rule(text) { return :rule }
  if fields.is_empty() {
    return if text.has('|') { :rule } else { :blank }
  }

  if is_caption(text, fields) {
    return if mentions_a_table(text) { :prose } else { :caption }
  }

  if fields[1..].any(field => field.entry.is_figure_like()) { return :row }
  if is_note(text) or fields.any(field => is_sentence(field.text)) { return :prose }
  if fields.size > 1 { :row } else { :phrase }
}

fn is_rule(text: Str) -> Bool {
  is_drawn =
    text.chars.all(char => char is '-' | '=' | '_' | '+' | '|' | ':' | ' ' | '\t' | '─'..='╿')
  is_drawn
    and (text.has('|') or ["---", "===", "___", "──", "━━", "══"].any(run => text.contains(run)))
}

// True of a line such as "Total 12 15", which would be a row if it had two spaces in it.
pub fn Line.is_stray_total(self) -> Bool {
  words = @text.words().list()
  @kind is :phrase
    and words.size > 1
    and "Total TOTAL Subtotal Grand".words().has(words[0].trim_suffix(":"))
    and figure.parse(words[words.size - 1]) is not none
}

// In a restaurant's accounts, "Table 3" may label a row of figures.
fn is_caption(text: Str, fields: [Field]) -> Bool {
  [first, second, ..] = text.trim_start_chars(ascii_set("#* ")).words().list() else return false
  first.equals_no_case_ascii("table")
    and second.bytes.any(byte => byte.is_digit())
    and (fields.size == 1 or not fields[1].is_number_or_pair())
}

// True of "Table 3 shows", where a caption would go on with a capital or a mark.
fn mentions_a_table(text: Str) -> Bool {
  [_, number, next, ..] = text.words().list() else return false
  number[number.size - 1].is_digit() and next[0] is 'a'..='z'
}

fn is_note(text: Str) -> Bool {
  start = text.lower_ascii()
  ["# ", "##", "```", "note:", "notes:", "source:", "sources:"].any(mark => start.starts_with(mark))
}

fn is_sentence(text: Str) -> Bool {
  words = text.words().count()
  (words >= 4 and text.ends_with(".")) or (words >= 12 and not text.ends_with(":"))
}
