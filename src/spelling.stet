// The characters that a new or changed name may have. The types of names don't say this, since an
// earlier release may have saved any, and its data has to open.
import unicode

// Says why a stretch or a berth can't be given this name, or is none if it can. No rule catches
// every look-alike, so this one is simple, and README.md says what gets past it.
pub fn place_refusal(name: Str) -> Text? {
  var alphabets = Set<Text>(), is_after_letter = false
  for char in name.chars {
    category = unicode.category(char)
    is_accent = is_after_letter and category is :nonspacing_mark | :spacing_mark
    is_after_letter = is_accent or unicode.is_letter(char)
    is_visible = not is_invisible(char)
      and (is_after_letter or unicode.is_digit(char) or category.label.starts_with("P"))

    // A thinner space could split a word unseen.
    if not is_visible and char is not ' ' | '\u{a0}' | '\u{3000}' {
      code = Int(char).hex(4).upper_ascii()
      return "A name can only have letters with their accents, digits, spaces and ordinary punctuation. Take out the character U+{code}, which may be invisible."
    }

    script = unicode.script(char)
    if unicode.is_letter(char) and script is :latin | :greek | :cyrillic {
      alphabets.add(script.name)
    }
  }

  if alphabets.size <= 1 { return none }
  "A name can only have letters from one of the Latin, Greek and Cyrillic alphabets."
}

pub fn looks_blank(name: Str) -> Bool {
  for char in name.chars {
    if not is_invisible(char) { return false }
  }

  true
}

// Whether it draws nothing. That takes in spaces, and the few at the end, which Unicode counts as
// ordinary symbols, letters or marks. This can grow, since it only judges new names. So
// `state.place_key` mustn't use it: that one's results are saved, and it keeps a space between
// words.
fn is_invisible(char: Char) -> Bool {
  char.is_space()
    or unicode.is_default_ignorable(char)
    or unicode.category(char) is :control | :format
    or char is '\u{2800}' | '\u{fffc}' | '\u{13441}' | '\u{13442}' | '\u{16fe4}' | '\u{1d159}'
}
