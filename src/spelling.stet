// Cleans up typed or pasted text. It gets single spaces between its words, and nothing that could
// upset a terminal.
import printf
import unicode

fn tidy(text: Str, should_drop: fn(Char) -> Bool) -> Text {
  kept = unicode.split_where(text, should_drop).join("")
  words = unicode.words(kept).filter(word => not word.char_list().all(unicode.is_default_ignorable))
  printf.replace_control_chars(words.join(" "))
}

// Returns just what a reader sees. Compare text in this form, so that what looks the same is.
pub fn visible(text: Str) -> Text { tidy(text, unicode.is_default_ignorable) }

// The joiners and variation selectors that some scripts need, such as Persian and Japanese.
fn shapes_letters(char: Char) -> Bool {
  char is '\u{200c}' | '\u{200d}' | '\u{180e}' or unicode.category(char) == :nonspacing_mark
}

// Also keeps the invisible characters that change how a name is drawn.
pub fn printable(text: Str) -> Text {
  tidy(text, char => unicode.is_default_ignorable(char) and not shapes_letters(char))
}
