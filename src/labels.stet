import unicode

// What people call an address or a customer.
pub type Label = Text where is_label(it), "must have 1 to 200 characters, and not be blank"

fn is_label(text: Str) -> Bool { text.char_count() <= 200 and is_visible(text) }

// Returns false if the text has nothing but white space and zero-width characters.
pub fn is_visible(text: Str) -> Bool {
  text.chars.any(letter => not letter.is_space() and not is_zero_width(letter))
}

// These include the soft hyphen, and the marks that set the direction of text.
fn is_zero_width(letter: Char) -> Bool {
  letter is '\u{ad}' | '\u{61c}' | '\u{200b}'..='\u{200f}' | '\u{202a}'..='\u{202e}' | '\u{2060}'
    | '\u{2066}'..='\u{2069}' | '\u{feff}'
}

// Labels that differ only in the ways that NOTES.md says to ignore have the same key. Keys are
// stored, so a change to this needs a migration that has them made again.
pub fn key(text: Str) -> Text {
  visible = unicode.split_where(text, is_zero_width).join("")
  folded = unicode.name_key(unicode.words(visible).join(" "))

  // In NFD, each accent is a character of its own, after the letter that it's on.
  var kept = "", base = ' '
  for letter in unicode.nfd(folded).chars {
    if unicode.category(letter) != :nonspacing_mark {
      base = plain_form(letter)
      kept.push_char(base)
    } else if not is_ignored_on(base, letter) {
      kept.push_char(letter)
    }
  }

  unicode.nfc(kept)  // Or a search for "e" would find "é".
}

fn plain_form(letter: Char) -> Char {
  match letter {
    'ı' => 'i'
    '\u{2018}' | '\u{2019}' => '\''
    '\u{2010}'..='\u{2014}' => '-'
    else => letter
  }
}

// Turkish keeps the dot of an i in capitals, and Greek drops its accents there.
fn is_ignored_on(base: Char, accent: Char) -> Bool {
  (base == 'i' and accent == '\u{307}')
    or (unicode.script(base) == :greek and unicode.is_letter(base))
}
