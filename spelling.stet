// Which differences between two spellings a listener or a reader can notice.

import unicode

// Returns the words of a text, without regard to case, spacing or invisible characters. A comma
// counts as a word.
pub fn words_of(text: Str) -> List<Text> {
  // After a black flag, tag characters say whose flag it is.
  has_flag = text.contains("\u{1f3f4}")
  var visible = ""
  for char in text.chars {
    if not is_invisible(char) or (has_flag and char is '\u{e0020}'..='\u{e007f}') {
      visible.push_char(char)
    }
  }

  unicode.words(unicode.name_key(visible).replace(",", " , ")).map(word => "{word}")
}

// Two terms are the same to a listener if they have the same sound.
pub fn sound_of(text: Str) -> Text { words_of(text).join(" ") }

// Returns a text as it's said, with one space between its words. It's empty if the text is blank.
pub fn tidied(text: Str) -> Text {
  unicode.words(text).filter(word => word.chars.any(char => not is_invisible(char))).join(" ")
}

fn is_invisible(char: Char) -> Bool {
  not char.is_space() and (unicode.is_default_ignorable(char) or char.is_unsafe_to_print())
}
