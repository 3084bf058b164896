test "a word processor's list, which has a tab after each marker, loses its markers" {
  expect items("•\tflour\n1.\tMix it well.") == ["flour", "Mix it well."]
}

test "a temperature that wrapped onto its own line is kept" {
  expect items("Bake at\n350.") == ["Bake at", "350."]
}

test "any list is read back as its items, however it's marked and spaced" {
  marker = each("", "-", "*", "•", "1.", "40)")
  gap = each(" ", "\t", "\u{A0}", " \t ")
  blank_line = each("", "\r\n", "\u{200B}\n")
  written: List<Text> = ["2 eggs", "1.5 cups milk", "Mix.\tRest.", "180) for an hour", "350."]
  expect items(written.map(item => "{marker}{gap}{item}\n").join(blank_line)) == written
}
