// Puts what someone wrote into one of the app's own sentences, which run from left to right. An
// element that shows nothing else says `dir="auto"` instead. site/catalogs/en.json puts the same
// marks in those of Stet's own messages that quote what was typed.

pub fn quoted(text: Str) -> Text { "“{isolated(text)}”" }

// Between these two invisible marks, text takes its direction from its own first letter. With
// nothing right-to-left in it, it needs none.
pub fn isolated(text: Str) -> Text {
  if text.char_list().any(is_right_to_left) { "\u{2068}{text}\u{2069}" } else { text }
}

// These are the blocks that Unicode sets aside for such scripts.
fn is_right_to_left(char: Char) -> Bool {
  char is '\u{590}'..='\u{8FF}' | '\u{FB1D}'..='\u{FDFF}' | '\u{FE70}'..='\u{FEFE}'
    | '\u{10800}'..='\u{10FFF}' | '\u{1E800}'..='\u{1EFFF}'
}

expect quoted("Crêpes 🥞") == "“Crêpes 🥞”"
expect quoted("2 אגוזים") == "“\u{2068}2 אגוזים\u{2069}”"
