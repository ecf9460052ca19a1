// A text whose copies share their bytes. So adding a line to a long report, or handing the report
// from a step to the ledger, doesn't copy all that it has so far.

const chunk_bytes = 16_384

// Two long passages with the same text may have different chunks, so use `compare` and not `==`.
pub type Passage { chunks: List<Frozen<Text>> = [] }

pub spec fn Passage.bytes(self) -> [u8] { bytes_of(@chunks) }

spec fn bytes_of(chunks: [Frozen<Text>]) -> [u8] { chunks.flat_map(chunk => chunk.value.bytes) }

// It's saved as a plain text.
pub Passage is StandIn {
  fn stand_in(self) -> Text { @text() }
  fn from_stand_in(take text: Text) -> Passage? { Passage(text) }
}

pub fn Passage.new(take text: Text) -> Passage {
  claim result.bytes() == (old text).bytes

  Passage { chunks: [Frozen.of(text)] }
}

pub fn Passage.text(self) -> Text {
  claim result.bytes == @bytes()

  var text = ""
  for chunk in @chunks { text.add(chunk.value) }
  text
}

// Neighbors that fit in `max_bytes` become one chunk, which keeps the list short.
pub fn Passage.add(edit self, other: Passage, max_bytes: Size = chunk_bytes) {
  claim @bytes() == (old self).bytes() + other.bytes()

  for done, chunk in other.chunks {
    invariant @bytes() == (old self).bytes() + bytes_of(other.chunks[..done])

    if edit @chunks.last() is some(last) and last.value.size + chunk.value.size <= max_bytes {
      last.edit_value(text => text.add(chunk.value))
    } else {
      @chunks.push(chunk)
    }
  }
}

// Returns -1, 0 or 1, by the order of their bytes. One byte beyond the shorter is enough to tell.
pub fn Passage.compare(self, other: Passage) -> Int {
  count = min(@size(), other.size()) + 1
  (a, b) = (@first_bytes(count), other.first_bytes(count))
  if a < b { -1 } else if a == b { 0 } else { 1 }
}

fn Passage.size(self) -> Int { @chunks.sum(chunk => chunk.value.size) }

fn Passage.first_bytes(self, count: Int) -> List<u8> {
  var bytes = List<u8>()
  for chunk in @chunks {
    bytes.extend(chunk.value.bytes.first_items(count - bytes.size))
  }

  bytes
}
