// A plain model of when two codes are the same, and of a list in which codes have to be unique.
// It uses Stet's Unicode tables, where the server uses the database's.
import unicode

// What's left of a code once the differences that don't count are taken out.
pub fn reading(code: Str) -> Text {
  var visible = ""
  for c in code.chars {
    if not unicode.is_default_ignorable(c) { visible.push_char(c) }
  }

  var letters = "", is_on_i = false
  for c in unicode.lower_simple(unicode.nfd(unicode.words(visible).join(" "))).chars {
    // İ is a capital of i, so a dot on an i is the letter's own, even if it has a mark below.
    if is_on_i and c == '\u{307}' { continue }
    is_on_i = c == 'i' or (is_on_i and c is '\u{316}'..='\u{33c}')
    letters.push_char(by_capital(c))
  }

  letters
}

// Small letters that have the same one-letter capital are the same letter, but ı isn't i.
fn by_capital(c: Char) -> Char {
  if unicode.is_letter(c) and c != 'ı' { unicode.lower_char(unicode.upper_char(c)) } else { c }
}

// Each record's id and code, in order of id.
pub data Codes { records: List<(Int, Text)> }

pub fn Codes.same_as(self, code: Str) -> List<(Int, Text)> {
  @records.filter(((_, saved)) => reading(saved) == reading(code))
}

// The status that refuses to give this code to a record, or to a new one if `id` is none.
pub fn Codes.refusal(self, id: Int?, code: Str) -> Int? {
  if @records.any(((own, saved)) => id == own and saved == code) { return none }
  if reading(code).is_empty() { return 400 }
  if @same_as(code).any(((other, _)) => id != other) { return 409 }
  none
}

// There are few of these, so that codes made of them are often the same.
pub table Piece   | typed: Str {
  e               | "e"
  e_acute         | "\u{e9}"
  capital_e_acute | "\u{c9}"
  e_dot_below     | "\u{1eb9}"
  i               | "i"
  capital_i_dot   | "\u{130}"
  dotless_i       | "\u{131}"
  sigma           | "\u{3c3}"
  final_sigma     | "\u{3c2}"
  capital_sigma   | "\u{3a3}"
  acute           | "\u{301}"
  dot_above       | "\u{307}"
  dot_below       | "\u{323}"
  space           | " "
  no_break_space  | "\u{a0}"
  zero_width      | "\u{200b}"
  joiner          | "\u{34f}"
}

pub type Spelling = List<Piece> where it.size <= 4

// A code can't be empty or have a space at either end, so invisible characters hide that.
pub fn spell(pieces: [Piece]) -> Text {
  code = pieces.map(piece => piece.typed).join("")
  if code != "" and code == unicode.trim(code) { code } else { "\u{feff}{code}\u{2060}" }
}
