test "a line has up to 140 characters, and longer text up to 5,000" {
  expect Line.of("é".repeat(140)) is not none and Line.of("é".repeat(141)) is none
  expect Line.of(each("", " \t")) is none
  expect Prose.of("é".repeat(5_000)) is not none and Prose.of("é".repeat(5_001)) is none
}
