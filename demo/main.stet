// A picture pipeline in miniature. It works on up to three pictures at a time, and picture B waits
// for review while the others lap it. Each picture fills its block with its own letter.
import straggler { Block, Ring }

const capacity = 48
const picture_sizes = [7, 5, 9, 8, 10, 6, 9, 8, 7, 10, 9, 8]

type Pipeline { ring: Ring, region: List<u8>, working: Deque<Block> = Deque() }

// Copies a picture into the region. If there's no room, it finishes older pictures until there is.
fn Pipeline.receive(edit self, picture: [u8]) -> Block {
  loop {
    block = @ring.allocate(picture.size) catch :no_room {
      @finish(@working.pop_front() else fail Stuck {})
      continue
    }

    @region[block.offset..block.offset + block.size].copy_from(picture)
    return block
  }
}

// Only the end of a review could make room.
data Stuck {}

fn Pipeline.finish(edit self, block: Block) {
  @region[block.offset..block.offset + block.size].fill('.')  // This is only for the drawing.
  @ring.free(block)
}

fn Pipeline.draw(self, event: Str) {
  report = @ring.report()
  notes =
    report.islands.map(island => "  island at {island.block.offset}, {island.lost_bytes} lost")
  Console.print("{event.pad_end(9)}{@region.utf8_lossy()}{notes.join("")}")
}

fn main() {
  var pipeline = Pipeline { ring: Ring.new(capacity), region: List.filled(capacity, u8('.')) }
  var in_review = List<Block>()
  for n, size in picture_sizes {
    if pipeline.working.size == 3 and pipeline.working.pop_front() is some(oldest) {
      pipeline.finish(oldest)
    }

    letter = u8('A' + n)
    block = pipeline.receive(List.filled(size, letter))
    if letter == 'B' { in_review.push(block) } else { pipeline.working.push_back(block) }
    pipeline.draw("{Char(letter)} comes")
  }

  while pipeline.working.pop_front() is some(block) { pipeline.finish(block) }
  pipeline.draw("drained")
  for block in in_review { pipeline.finish(block) }
  pipeline.draw("B done")
  _ = pipeline.receive(List.filled(capacity, u8('Z')))
  pipeline.draw("Z comes")
}
