import straggler { Refusal }

// Writes each run of a byte as its length and that byte.
type RunLengths {}

RunLengths is Encoder {
  fn encode(self, picture: [u8], edit output: [u8]) -> Int {
    var size = 0
    for run in picture.chunks_by(byte => byte) {
      output[size..size + 2].copy_from([u8('0' + run.size), run[0]])
      size += 2
    }

    size
  }
}

test "a picture is trimmed once it's encoded, and the next one gets the rest of its bytes"
    with Encoder = RunLengths {} {
  var ring = Ring.new(18), region = List.filled(18, u8('.'))
  first = store(edit ring, edit region, "aaaaabbb") else panic("it wrote 4 bytes")
  second = store(edit ring, edit region, "ccccccc") else panic("it wrote 2 bytes")
  expect region.utf8() == "5a3b7c............" and ring.live_bytes == 6

  for block in [first, second] { ring.free(block) }
  expect ring.live_bytes == 0
}

// Stores a picture of 10 bytes.
fn store_encoded_to(edit ring: Ring, size: Int?) -> Block? {
  var region = List.filled(ring.capacity, u8(0))
  with Encoder = Fixed { size } { store(edit ring, edit region, "ten bytes!") }
}

// Says that it wrote `size` bytes, or fails if that is none.
type Fixed { size: Int? }

Fixed is Encoder {
  fn encode(self, _picture: [u8], edit _output: [u8]) -> Int { @size else fail Corrupt {} }
}

test "the block that's returned has just what the encoder wrote" {
  var ring = Ring.new(100)
  size = each(1, 7, 20)
  expect store_encoded_to(edit ring, size) is some(block)
    and block.offset == 0
    and block.size == size
    and ring.is_live(block)
  expect ring.live_bytes == size
}

test "if the encoder writes nothing, nothing is stored or left live" {
  var ring = Ring.new(100)
  expect store_encoded_to(edit ring, 0) is none
  expect ring.live_bytes == 0 and ring.allocate(100).offset == 0
}

test "if the encoder fails, the caller hears why, and nothing is left live" {
  var ring = Ring.new(100)
  expect store_encoded_to(edit ring, none) fails Corrupt {}
  expect ring.live_bytes == 0 and ring.allocate(100).offset == 0
}

test "if the encoder gives a size that the block can't have, nothing is left live" {
  var ring = Ring.new(100)
  _ = ring.park(50)
  expect store_encoded_to(edit ring, -1) fails Refusal.not_positive
  expect store_encoded_to(edit ring, 51) fails Refusal.no_room
  expect store_encoded_to(edit ring, 101) fails Refusal.too_large
  expect ring.live_bytes == 50 and ring.allocate(50).offset == 0
}

test "a picture whose first guess is refused leaves nothing live" with Encoder = Fixed { size: 5 } {
  var ring = Ring.new(100), region = List.filled(100, u8(0))
  _ = ring.allocate(60)
  picture = List.filled(51, u8('a'))
  expect store(edit ring, edit region, picture[..0]) fails Refusal.not_positive
  expect ring.live_bytes == 60
  expect store(edit ring, edit region, picture) fails Refusal.too_large
  expect ring.live_bytes == 60
  expect store(edit ring, edit region, picture[..21]) fails Refusal.no_room
  expect ring.live_bytes == 60

  expect store(edit ring, edit region, picture[..20]) is some(block)
    and block.offset == 60
    and block.size == 5
}
