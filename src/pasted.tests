test "a word processor's list, which has a tab after each marker, loses its markers" {
  expect items("•\tflour\n1.\tMix it well.") == ["flour", "Mix it well."]
}

test "a temperature that wrapped onto its own line is kept" {
  expect items("Bake at\n350.") == ["Bake at", "350."]
}
