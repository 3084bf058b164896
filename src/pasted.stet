// Reads a list that was pasted from a document, with an item on each line.
import unicode
import ../share/plan { max_lines }

pub fn items(text: Str) -> List<Text> {
  text.lines().map(line => without_marker(unicode.trim(line))).filter(item => not item.is_blank())
}

// The last two are Word's, from its symbol fonts.
const bullets = "•●○◦▪■·‣▢☐\u{F0A7}\u{F0B7}"

// The page draws its own bullets and numbers, and a change may renumber the steps.
fn without_marker(line: Str) -> Text {
  unicode.trim(after_bullet(line) else after_number(line) else line)
}

// A sign that touches what follows is part of the recipe, as in "-18 °C".
fn after_bullet(line: Str) -> Str? {
  first = line.first_chars(1)
  rest = line[first.size..]
  is_apart = rest.first_chars(1).char_list().all(next => next.is_space())
  if bullets.contains(first) or (first is "-" | "*" and is_apart) { rest } else { none }
}

// A decimal is part of the recipe, and so is a number that's too large for a step.
fn after_number(line: Str) -> Str? {
  (digits, tail) = unicode.split_prefix_where(line, char => char.is_digit())
  number = try digits.parse_digits(10)
  rest = tail.strip_prefix(".") else tail.strip_prefix(")") else return none
  is_apart = rest.first_chars(1).char_list().all(next => next.is_space() or unicode.is_letter(next))
  if number <= max_lines and is_apart { rest } else { none }
}

expect items("- flour\r\n\n  •  salt \n-") == ["flour", "salt"]
expect items("1. Mix.\n12) Bake.\nServe. Enjoy.") == ["Mix.", "Bake.", "Serve. Enjoy."]
expect items("2 eggs\n1.5 cups milk") == ["2 eggs", "1.5 cups milk"]
