// Keeps a name or a reason, in whichever direction it's written, from reordering the text around
// it.

pub view Isolated(text: Str) { <bdi>{without_overrides(text)}</bdi> }

// The same as plain text, for a title, a dialog or an option. The marks that do it are left off a
// name that needs none.
pub fn isolated(text: Str) -> Text {
  plain = without_overrides(text)
  if plain.chars.list().any(may_run_right_to_left) { "\u{2068}{plain}\u{2069}" } else { plain }
}

// Isolating isn't enough, since a text can end the isolation itself, with a mark of its own or a
// new paragraph.
fn without_overrides(text: Str) -> Text {
  var plain = ""
  for char in text.chars {
    match char {
      '\u{202a}'..='\u{202e}' | '\u{2066}'..='\u{2069}' => {}
      '\n' | '\r' | '\u{1c}'..='\u{1e}' | '\u{85}' | '\u{2029}' => plain.push(' ')
      else => plain.push_char(char)
    }
  }

  plain
}

// Unicode's right-to-left mark, and the blocks that it keeps for such scripts.
fn may_run_right_to_left(char: Char) -> Bool {
  char is '\u{200f}' | '\u{590}'..='\u{8ff}' | '\u{fb1d}'..='\u{fdff}' | '\u{fe70}'..='\u{feff}'
    | '\u{10800}'..='\u{10fff}' | '\u{1e800}'..='\u{1efff}'
}
