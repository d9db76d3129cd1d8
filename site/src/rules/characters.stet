// Who says a line, and which names are one character. Throughout the code, a `character` is a name
// as it was typed, and a `CharacterKey` is what such names are compared by.
import unicode
import ./rows { Row }

pub type CharacterKey = distinct Text

const nobody = "Unassigned"

pub fn speaker_of(row: Row) -> Text {
  if row.kind == :reply { return "Player" }
  if is_nameless(row.content.speaker) { nobody } else { unicode.trim(row.content.speaker) }
}

pub fn speaker_key_of(row: Row) -> CharacterKey { character_key(speaker_of(row)) }

// Names are one character if they differ only in case, in the kind or number of their spaces, or in
// what can't be seen, such as a pasted soft hyphen.
pub fn character_key(character: Str) -> CharacterKey {
  if is_nameless(character) { return CharacterKey(unicode.name_key(nobody)) }
  var seen = ""
  for char in character.chars {
    if not is_unseen(char) { seen.push_char(char) }
  }

  CharacterKey(unicode.name_key(unicode.words(seen).join(" ")))
}

fn is_nameless(name: Str) -> Bool { name.chars.all(char => char.is_space() or is_unseen(char)) }

fn is_unseen(char: Char) -> Bool {
  is_control = char is '\u{0}'..='\u{1f}' | '\u{7f}'..='\u{9f}'
  unicode.is_default_ignorable(char) or (is_control and not char.is_space())
}
