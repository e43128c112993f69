// Writes each run of a byte as its length and that byte.
type RunLengths {}

RunLengths is Encoder {
  fn encode(self, picture: [u8], edit output: [u8]) -> Int {
    var size = 0
    for run in picture.chunks_by(byte => byte) {
      output[size..size + 2].copy_from([u8('0' + run.size), run[0]])
      size += 2
    }

    size
  }
}

test "a picture is trimmed once it's encoded, and the next one gets the rest of its bytes"
    with Encoder = RunLengths {} {
  var ring = Ring.new(18), region = List.filled(18, u8('.'))
  first = store(edit ring, edit region, "aaaaabbb")
  second = store(edit ring, edit region, "ccccccc")
  expect region.utf8() == "5a3b7c............" and ring.live_bytes == 6

  for block in [first, second] { ring.free(block) }
  expect ring.live_bytes == 0
}
