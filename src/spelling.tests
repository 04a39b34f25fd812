// Each kind of character, sorted by hand.
type Kind =
  | latin
  | greek
  | cyrillic
  | other_letter
  | accent
  | digit
  | punctuation
  | space
  | symbol
  | invisible

table samples(kind: Kind) -> Str {
  :latin        => "aZßøİＤ"
  :greek        => "οΑά"
  :cyrillic     => "оАЩї"
  :other_letter => "港رאकー"
  :accent       => "\u{301}\u{308}\u{93e}\u{64e}"
  :digit        => "07٣"
  :punctuation  => ".,'’\"()-–/&#:!?、،"
  :space        => " \u{a0}\u{3000}"
  :symbol       => "🚢★€|²\u{20dd}\u{e000}\u{fffd}\u{10ffff}"
  :invisible    => "\0\t\n\u{ad}\u{34f}\u{115f}\u{200a}\u{200b}\u{200d}\u{2028}\u{202e}\u{2800}\u{3164}\u{fe0f}\u{feff}\u{ffa0}\u{fff9}\u{fffc}\u{1d159}\u{e0041}"
}

fn chars_of(kind: Kind) -> List<Char> {
  var chars = List<Char>()
  for char in samples(kind).chars { chars.push(char) }
  chars
}

fn check(name: Str, kinds: [Kind]) {
  is_lettered = every i in 0..kinds.size {
    kinds[i] is not :accent
      or i > 0 and kinds[i - 1] is :latin | :greek | :cyrillic | :other_letter | :accent
  }

  alphabets = [Kind.latin, Kind.greek, Kind.cyrillic].count(it => kinds.has(it))
  expect (place_refusal(name) is none)
    == (is_lettered and alphabets <= 1 and not kinds.has(:symbol) and not kinds.has(:invisible))
  expect looks_blank(name) == kinds.all(it => it is :space | :invisible)
}

test "a name is judged by the kinds of character in it" (picks: List<(Kind, u8)>) {
  var name = ""
  for (kind, pick) in picks {
    name.push_char(chars_of(kind)[Int(pick) % chars_of(kind).size])
  }

  check(name, picks.map(it => it.0))
}

// A long generated name nearly always has something wrong with it.
test "so is each pair of characters" {
  (first, second) = (each(Kind.all), each(Kind.all))
  for a in chars_of(first) {
    for b in chars_of(second) { check("{a}{b}", [first, second]) }
  }
}
