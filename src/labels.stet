import unicode

// What people call an address or a customer.
pub type Label = Text where is_label(it), "must have 1 to 200 characters, and not be blank"

fn is_label(text: Str) -> Bool { text.char_count() <= 200 and is_visible(text) }

// Returns false if the text has nothing but white space and zero-width characters.
pub fn is_visible(text: Str) -> Bool {
  text.chars.any(letter => not letter.is_space() and not is_zero_width(letter))
}

fn is_zero_width(letter: Char) -> Bool {
  letter is '\u{200b}'..='\u{200d}' | '\u{2060}' | '\u{feff}'
}

// Labels that differ only in case, spacing or zero-width characters have the same key. Keys are
// stored, so a change to this needs a migration that has them made again.
pub fn key(text: Str) -> Text {
  visible = unicode.split_where(text, is_zero_width).join("")
  unicode.name_key(unicode.words(visible).join(" "))
}
