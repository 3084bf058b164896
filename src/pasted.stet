// Reads a list that was pasted from a document, with an item on each line.
import unicode

pub fn items(text: Str) -> List<Text> {
  text.lines().map(line => without_marker(unicode.trim(line))).filter(item => not item.is_empty())
}

// The page draws its own bullets and numbers, and a change may renumber the steps.
fn without_marker(line: Str) -> Text {
  (first_word, rest) = line.cut(' ')
  if is_marker(first_word) { unicode.trim(rest else "") } else { line }
}

fn is_marker(word: Str) -> Bool {
  if word is "-" | "*" | "•" { return true }
  number = word.strip_suffix(".") else word.strip_suffix(")") else return false
  number.parse_digits(10) is not none
}

expect items("- flour\r\n\n  •  salt \n-") == ["flour", "salt"]
expect items("1. Mix.\n12) Bake.\nServe. Enjoy.") == ["Mix.", "Bake.", "Serve. Enjoy."]
expect items("2 eggs\n1.5 cups milk") == ["2 eggs", "1.5 cups milk"]
