test "a word processor's list, which has a tab after each marker, loses its markers" {
  expect items("•\tflour\n1.\tMix it well.") == ["flour", "Mix it well."]
}

test "a temperature that wrapped onto its own line is kept" {
  expect items("Bake at\n350.") == ["Bake at", "350."]
}

test "any list is read back as its items, however it's marked and spaced" {
  marker = each("", "-", "*", "•", "1.", "40)")
  gap = each(" ", "\t", "\u{A0}", " \t ")
  blank_line = each("", "\r\n", "\u{200B}\n")
  written: List<Text> = ["2 eggs", "1.5 cups milk", "Mix.\tRest.", "180) for an hour", "350."]
  expect items(written.map(item => "{marker}{gap}{item}\n").join(blank_line)) == written
}

test "other bullets, and markers with no space after them, are lost too" {
  expect items("● 2 eggs\n◦ salt\n·\tflour\n\u{F0B7}\tmilk\n•sugar\n▢ 1 lime")
    == ["2 eggs", "salt", "flour", "milk", "sugar", "1 lime"]
  expect items("1)Mix.\n2.Bake.\n3. Cool.") == ["Mix.", "Bake.", "Cool."]
}

test "what only looks like a marker is kept" {
  line = each(
    "1.5 cups milk",
    "2.½ cups",
    "-18 °C for an hour",
    "*optional",
    "41.Serve.",
    "350.",
    "salt · pepper",
  )
  expect items(line) == [line]
}

test "a line loses one marker at most, and is dropped if that's all that it has" {
  expect items("• 1. Mix.\n●\n- 18 °C") == ["1. Mix.", "18 °C"]
}

// What may follow a marker, by whether it starts with a space, a letter or neither.
const spaced: List<Text> = [" 2 eggs", "\tMix.", "\u{A0}• salt", "  1. Mix.", " - 18 °C"]
const lettered: List<Text> = ["Mix.", "œufs", "לאפות", "اخلط", "混ぜる"]
const others: List<Text> = ["5 cups", "½ cup", "(optional)", "• salt", "🍪", ".", "-"]

// The marker is lost just before these, and at the line's end.
fn expect_lost_before(marker: Str, rests: [Text]) {
  expect items(marker).is_empty()
  for rest in spaced + lettered + others {
    expected = if rests.has(rest) { Text(unicode.trim(rest)) } else { "{marker}{rest}" }
    expect items(" {marker}{rest} ") == [expected]
  }
}

test "each marker is lost before just what the rule says" {
  for bullet in "•●○◦▪■·‣▢☐\u{F0A7}\u{F0B7}".chars {
    expect_lost_before("{bullet}", spaced + lettered + others)
  }

  for sign in ["-", "*"] { expect_lost_before(sign, spaced) }
  for number in 0..=40 {
    for stop in [".", ")"] { expect_lost_before("{number}{stop}", spaced + lettered) }
  }
}

test "a line that starts with anything else is kept whole" (excess: u32) {
  for start in [
    "{41 + Int(excess)}.",
    "41)",
    "{"9".repeat(30)}.",
    "a)",
    "(1)",
    "+",
    "–",
    "½.",
    "--",
    "1 .",
  ] {
    for rest in spaced + lettered + others { expect items("{start}{rest}") == ["{start}{rest}"] }
  }
}
