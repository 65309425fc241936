// The name of a place. The three lists are joined by these, so spacing, invisible marks and how an
// accent is typed don't count. Any other difference does, even a curly apostrophe.
import unicode

pub type Name = distinct Text where it != "" and it == tidy(it)

pub Name is Shown {
  fn text(self) -> Text { Text(self) }
}

pub Name is FromText {
  misfit = "can't be blank"
  fn read(text: Str) -> Name? { Name.of(tidy(text)) }
}

// Returns the text with one plain space between its words and none around them, each accent joined
// to its letter, and no invisible marks.
pub fn tidy(text: Str) -> Text {
  var visible = ""
  for c in text.chars {
    if not is_invisible(c) { visible.push_char(c) }
  }

  unicode.nfc(unicode.words(visible).join(" "))
}

// Joiners and variation selectors can't be seen either, but they change the letters beside them.
fn is_invisible(c: Char) -> Bool {
  c is '\u{ad}' | '\u{200b}' | '\u{2060}' | '\u{feff}'  // where a line may or may not break
    or c is '\u{61c}' | '\u{200e}' | '\u{200f}'  // which way the text runs
    or c is '\u{202a}'..='\u{202e}' | '\u{2066}'..='\u{2069}'
}
