// Reads a list that was pasted from a document, with an item on each line.
import unicode
import ../share/plan { max_lines }

pub fn items(text: Str) -> List<Text> {
  text.lines().map(line => without_marker(unicode.trim(line))).filter(item => not item.is_blank())
}

// The page draws its own bullets and numbers, and a change may renumber the steps.
fn without_marker(line: Str) -> Text {
  (first_word, rest) = unicode.split_prefix_where(line, char => not char.is_space())
  if is_marker(first_word) { unicode.trim(rest) } else { line }
}

// A number that's too large for a step is part of the recipe, such as a temperature.
fn is_marker(word: Str) -> Bool {
  if word is "-" | "*" | "•" { return true }
  number = word.strip_suffix(".") else word.strip_suffix(")") else return false
  number.parse_digits(10) is some(position) and position <= max_lines
}

expect items("- flour\r\n\n  •  salt \n-") == ["flour", "salt"]
expect items("1. Mix.\n12) Bake.\nServe. Enjoy.") == ["Mix.", "Bake.", "Serve. Enjoy."]
expect items("2 eggs\n1.5 cups milk") == ["2 eggs", "1.5 cups milk"]
