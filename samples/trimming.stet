// README.md's trimming sample.
import straggler { Block, Ring }

// Returns the block that has just the encoded picture, or none if the encoder wrote nothing. Keep
// this one, and free it when you're done. For aligned blocks, round both sizes up.
fn store(edit ring: Ring, edit region: [u8], picture: [u8]) -> Block? {
  plenty = ring.allocate(2 * picture.size)
  {
    size = encode(picture, edit region[plenty.offset..plenty.offset + plenty.size])
    if size != 0 { return ring.resize(plenty, size) }
  } catch problem {
    ring.free(plenty)  // The caller doesn't have this block, so nobody else could free it.
    fail problem
  }

  ring.free(plenty)
  none
}

// The encoder is the reader's own, so nothing is assumed of what it writes or returns.
pub port Encoder {
  encode(picture: [u8], edit output: [u8]) -> Int fails Corrupt
}

pub data Corrupt {}

fn encode(picture: [u8], edit output: [u8]) -> Int { Encoder.encode(picture, edit output) }

// These claims are kept out of the sample, so that those who copy it needn't prove them.
pub fn proved_store(edit ring: Ring, edit region: [u8], picture: [u8]) -> Block? {
  // However it ends, the only block that it adds is the one that it returns, and it frees none.
  claim every block: Block {
    ring.is_live(block) == ((old ring).is_live(block) or (succeeds and result == block))
  }

  store(edit ring, edit region, picture)
}
