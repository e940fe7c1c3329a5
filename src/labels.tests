// No letter or mark that has a case or a decomposition comes after these.
fn all_chars() -> List<Char> {
  List.filled_by(0x3_0000, code => u32(code)).filter_map(code => Char.of(code))
}

test "no character's case, or the way that it's composed, makes another label" {
  set_time_limit(2m)
  var differing = List<Text>()
  for letter in all_chars() {
    text = "{letter}"
    spellings = [unicode.upper(text), unicode.lower(text), unicode.nfd(text)]
    if spellings.any(other => other != text and key(other) != key(text)) { differing.push(text) }
  }

  expect differing == []
}

test "an accent counts on every letter but a Greek one, unless it's the dot of an i" {
  set_time_limit(2m)
  for letter in all_chars().filter(letter => Int(letter) < 0x2000 and unicode.is_letter(letter)) {
    base = unicode.nfd(unicode.fold_full("{letter}")).char_list().filter(unicode.is_letter).last()
      else continue
    for accent in ['\u{300}', '\u{301}', '\u{307}', '\u{308}', '\u{313}', '\u{342}'] {
      is_ignored = unicode.script(base) == :greek or (base is 'i' | 'ı' and accent == '\u{307}')
      expect (key("{letter}{accent}") == key("{letter}")) == is_ignored
    }
  }
}

// The codes of the characters that can stand for `plain` between two letters.
fn standing_for(plain: Str) -> List<Int> {
  wanted = key("a{plain}b")
  all_chars().filter(letter => key("a{letter}b") == wanted).map(letter => Int(letter))
}

fn codes(ranges: [(Int, Int)]) -> List<Int> {
  ranges.flat_map(((first, last)) => List.filled_by(last - first + 1, at => first + at))
}

test "no other look-alike counts as an apostrophe, a hyphen, an i or nothing" {
  set_time_limit(2m)
  expect standing_for("'") == [0x27, 0x2018, 0x2019]
  expect standing_for("-") == [0x2d] + codes([(0x2010, 0x2014)])
  expect standing_for("i") == [0x49, 0x69, 0x130, 0x131]
  expect standing_for("")
    == [0xad, 0x61c]
      + codes([(0x200b, 0x200f), (0x202a, 0x202e), (0x2060, 0x2060), (0x2066, 0x2069)])
      + [0xfeff]
}
