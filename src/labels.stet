import unicode

// What people call an address or a customer.
pub type Label = Text where is_label(it), "must have 1 to 200 characters, and not be blank"

fn is_label(text: Str) -> Bool {
  text.char_count() <= 200 and not unicode.trim(text).is_empty()
}
