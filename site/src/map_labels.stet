// Breaks a name into lines for the map, and says how much room they need. Nothing is left out,
// since two names may only differ at their ends.

// These are in the map's own units, for its 13px type.
pub const line_height = 16.0
const wrap_width = 150.0

// Nobody knows which fonts a device has, so the map fits each line to this `width`.
pub data Line { text: Text, width: F64 }

pub data Label { lines: List<Line> }

// It only breaks between words, so one long word makes a wide label.
pub fn Label.new(name: Str) -> Label {
  var lines = List<Text>()
  for word in name.words() {
    if not lines.is_empty() and width_of("{lines[lines.size - 1]} {word}") <= wrap_width {
      lines[lines.size - 1] += " {word}"
    } else {
      lines.push(word)
    }
  }

  Label { lines: lines.map(text => Line { text, width: width_of(text) }) }
}

pub fn Label.width(self) -> F64 { @lines.map(line => line.width).max() else 0.0 }

// How much taller it is than a label of one line.
pub fn Label.extra_height(self) -> F64 { F64(@lines.size - 1) * line_height }

// About how wide the text is in a sans-serif font.
fn width_of(text: Str) -> F64 {
  var width = 0.0
  for char in text.chars {
    width += match char {
      'i' | 'j' | 'l' => 3.2
      ' ' | '.' | ',' | '\'' | 'I' => 3.8
      'f' | 'r' | 't' | '-' | '(' | ')' => 4.6
      'm' | 'w' | 'M' | 'W' | '@' | '%' => 11.0
      'A'..='Z' => 8.8
      '\u{2e80}'..='\u{10ffff}' => 13.0  // East Asian scripts and emoji
      else => 7.4
    }
  }

  width
}
