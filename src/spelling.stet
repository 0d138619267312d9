// Text that's pasted from elsewhere can differ in ways that nobody sees, such as a no-break space
// or an accent typed as two characters. Names that look the same must be one name.
import printf
import unicode

// What's left of a name once those differences are gone. It's for comparing and not for showing,
// since Persian and Indic words need their unseen joiners.
pub fn as_seen(name: Str) -> Text {
  var visible = ""
  for letter in name.chars {
    if not unicode.is_default_ignorable(letter) { visible.push_char(letter) }
  }

  printf.replace_control_chars(single_spaced(unicode.nfc(visible)))
}

fn single_spaced(name: Str) -> Text { unicode.words(name).join(" ") }

// Gives every name the spelling that it first had.
pub type Spellings { first: Map<Text, Text> }

pub fn Spellings.new() -> Spellings { Spellings { first: Map() } }

// Returns none for a name that looks blank.
pub fn Spellings.settle(edit self, name: Str) -> Text? {
  seen = as_seen(name)
  if seen.is_empty() { return none }
  @first.get_or_insert(seen, single_spaced(name))
}
