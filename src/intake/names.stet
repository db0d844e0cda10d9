// Cleans a member's or a run's name as it's read, and says which names are the same.
import unicode
import ./problems { Problem }

// Drops the invisible marks that come with a pasted name, and leaves one plain space between words.
fn clean_name(written: Str) -> Text {
  var name = "", needs_space = false
  for character in written.chars {
    if character is '\u{200b}' | '\u{200e}' | '\u{200f}' | '\u{feff}' { continue }
    if character.is_space() {
      needs_space = not name.is_empty()
      continue
    }

    if replace(edit needs_space, false) { name.push(' ') }
    name.push_char(character)
  }

  name
}

// Two clean names are the same if their keys are.
fn key_of(name: Str) -> Text { unicode.name_key(name.replace("’", "'")) }

// The name in one column of the latest row. Most rows repeat it, and then it isn't cleaned again.
pub type Name { written: Text = "", pub readonly clean: Text = "", pub readonly key: Text = "" }

pub fn Name.new() -> Name { Name {} }

pub fn Name.read(edit self, written: Str) {
  if written != @written {
    clean = clean_name(written)
    self = Name { written, key: key_of(clean), clean }
  }

  if @clean.is_empty() { fail Problem.blank_name }
}
