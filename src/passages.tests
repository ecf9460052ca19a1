import bytes { Bytes }

fn joined(parts: [Text], max_bytes: Size) -> Passage {
  var passage = Passage {}
  for part in parts { passage.add(Passage(part), max_bytes) }
  passage
}

test "adding one passage to another joins their texts, and leaves a copy alone" (
  first: List<Text>,
  second: List<Text>,
  max_bytes: u8,
) {
  earlier = joined(first, max_bytes % 16)
  var passage = copy earlier
  passage.add(joined(second, max_bytes % 16), max_bytes % 16)
  expect passage.text() == (first + second).join("") and earlier.text() == first.join("")
}

test "passages compare as their texts do, however they're chunked" (
  start: List<Text>,
  a: List<Text>,
  b: List<Text>,
  max_bytes: u8,
) {
  (left, right) = ((start + a).join(""), (start + b).join(""))
  passage = joined(start + a, max_bytes % 16)
  order = if left == right { 0 } else if left.bytes < right.bytes { -1 } else { 1 }
  expect passage.compare(joined(start + b, max_bytes / 16)) == order
  expect passage.compare(Passage(left)) == 0
  expect passage.compare(Passage(left + "a")) == -1 and Passage(left + "a").compare(passage) == 1
}

type SavedText is Bytes = text(Text)
type SavedPassage is Bytes = text(Passage)

test "a passage is saved just as a text is" (parts: List<Text>, max_bytes: u8) {
  text = parts.join("")
  saved = bytes.encode(SavedText.text(text))
  expect bytes.encode(SavedPassage.text(joined(parts, max_bytes % 16))) == saved
  expect bytes.try_decode<SavedPassage>(saved) == :text(Passage(text))
}
