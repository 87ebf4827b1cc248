// Decides when two spellings match, and cleans up typed or pasted text.
//
// Every name, language, label, choice and heading is matched by `key_of`, in the list and in an old
// plan alike. Cleaned text has single spaces between its words, and nothing that could upset a
// terminal.
import printf
import unicode

const dot_above = '\u{307}'

fn tidy(text: Str, should_drop: fn(Char) -> Bool) -> Text {
  kept = unicode.split_where(text, should_drop).join("")
  words = unicode.words(kept).filter(word => not word.char_list().all(unicode.is_default_ignorable))
  printf.replace_control_chars(words.join(" "))
}

// Returns just what a reader sees.
pub fn visible(text: Str) -> Text { tidy(text, unicode.is_default_ignorable) }

fn is_mark(char: Char) -> Bool {
  unicode.category(char) is :nonspacing_mark | :spacing_mark | :enclosing_mark
}

// Whether writing this letter in capitals may drop the mark, or add it.
fn varies_with_capitals(letter: Char, mark: Char) -> Bool {
  unicode.script(letter) == :greek or (letter == 'i' and mark == dot_above)
}

// Compare names, languages and labels by this key, so that capitals and invisible characters never
// count. Unicode's own key isn't enough. Turkish pairs i with İ and ı with I, so those four are one
// letter here, and Greek capitals go without their accents.
pub fn key_of(text: Str) -> Text {
  var key = "", letter: Char = ' '
  for char in unicode.nfd(unicode.name_key(visible(text))).replace("ı", "i").chars {
    if is_mark(char) and varies_with_capitals(letter, char) { continue }
    if not is_mark(char) { letter = char }
    key.push_char(char)
  }

  unicode.nfc(key)
}

// The joiners and variation selectors that some scripts need, such as Persian and Japanese.
fn shapes_letters(char: Char) -> Bool {
  char is '\u{200c}' | '\u{200d}' | '\u{180e}' or unicode.category(char) == :nonspacing_mark
}

// Also keeps the invisible characters that change how a name is drawn.
pub fn printable(text: Str) -> Text {
  tidy(text, char => unicode.is_default_ignorable(char) and not shapes_letters(char))
}
