// Which differences between two spellings a listener or a reader can notice, and which spelling
// a scene keeps.

import unicode
import ./english { WordClass }
import ./object { SceneError }

// Returns the words of a text, without regard to case, spacing or invisible characters. A comma
// counts as a word.
pub fn words_of(text: Str) -> List<Text> {
  // After a black flag, tag characters say whose flag it is.
  has_flag = text.contains("\u{1f3f4}")
  var visible = ""
  for char in text.chars {
    if not is_invisible(char) or (has_flag and char is '\u{e0020}'..='\u{e007f}') {
      visible.push_char(char)
    }
  }

  unicode.words(unicode.name_key(visible).replace(",", " , ")).map(word => "{word}")
}

// Two terms are the same to a listener if they have the same sound.
pub fn sound_of(text: Str) -> Text { words_of(text).join(" ") }

// Returns a text as it's said, with one space between its words. It's empty if the text is blank.
fn tidied(text: Str) -> Text {
  unicode.words(text).filter(word => word.chars.any(char => not is_invisible(char))).join(" ")
}

fn is_invisible(char: Char) -> Bool {
  not char.is_space() and (unicode.is_default_ignorable(char) or char.is_unsafe_to_print())
}

// A listener can't tell "Red" from "red", so each word is kept as it was first spelled, and can
// then be compared with == to others of its class. An "ON" switch doesn't respell "on the table".
pub type Spellings { by_sound: Map<(WordClass, Text), Text> }

pub fn Spellings.new() -> Spellings { Spellings { by_sound: Map() } }

// Returns the spelling that's kept for a word. `owner` is what to blame if the word is blank.
pub fn Spellings.standard(edit self, class: WordClass, word: Str, owner: Str) -> Text {
  @by_sound.get_or_insert((class, sound_of(word)), as_said(word, owner))
}

// Returns the spelling that's kept for a word, if the scene has it.
pub fn Spellings.find(self, class: WordClass, word: Str) -> Text? {
  @by_sound.get((class, sound_of(word)))
}

// Returns a caller's word as it's said, and fails if it's blank.
pub fn as_said(word: Str, owner: Str) -> Text {
  tidy = tidied(word)
  if tidy.is_empty() { fail SceneError.blank_word(owner) }
  tidy
}
