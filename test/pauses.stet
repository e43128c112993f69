// Times every call in a full ring whose blocks are freed in no order, and prints the longest of
// each kind. It fails if an ordinary call takes anything like as long as going through the blocks
// would.
//
//     pauses [BLOCKS]
import random
import straggler { Block, Ring }
import ./timing { quickest_of_each }

const largest = 2 << 20
const page_size = 64  // The roster's, which a user of the package can't import.
const ordinary_limit = 500us

table Kind  | is_ordinary: Bool | title: Str {
  free      | true              | "a free"
  at_head   | true              | "a request that fits at the head"
  new_page  | false             | "a request that starts a page"
  searching | false             | "a request that has to search"
}

data Call { kind: Kind, time: Duration }

type Run { ring: Ring, rng: random.Rng, live: List<Block> = [], calls: List<Call> = [] }

fn Run.note(edit self, kind: Kind, start: MonotonicTime) {
  time = Clock.monotonic() - start
  @calls.push(Call { kind, time })
}

fn Run.allocate_or_make_room(edit self, is_new_page: Bool) {
  size = @rng.between(1, largest)
  head = @live.last().map(newest => newest.offset + newest.size)
  loop {
    start = Clock.monotonic()
    block = @ring.allocate(size) catch :no_room {
      @note(:searching, start)
      @free_any()
      continue
    }

    kind: Kind = if block.offset != head {
      :searching
    } else if is_new_page {
      :new_page
    } else {
      :at_head
    }

    @note(kind, start)
    @live.push(block)
    return
  }
}

// The newest block is left alone, so that it's known where the head is.
fn Run.free_any(edit self) {
  @live.swap(@rng.below(@live.size - 1), @live.size - 2)
  block = @live.swap_remove(@live.size - 2)
  start = Clock.monotonic()
  @ring.free(block)
  @note(:free, start)
}

fn time_calls(blocks: Int) -> List<Call> {
  var run = Run { ring: Ring.new(blocks * largest / 2), rng: random.new(1) }
  for n in 0..2 * blocks { run.allocate_or_make_room(is_new_page: n % page_size == 0) }
  run.calls
}

fn main() {
  args = Env.args()
  blocks = if args.first() is some(arg) {
    arg.to_int() else panic("BLOCKS is a number")
  } else {
    300_000
  }

  var calls = List<Call>()
  quickest = quickest_of_each(() => {
    calls = time_calls(blocks)
    calls.map(call => call.time)
  })

  for n, time in quickest { calls[n].time = time }
  for kind in Kind.all {
    times = calls.filter(call => call.kind == kind).map(call => call.time)
    longest = times.max() else panic("the run never made {kind.title}")
    Console.print("{kind.title}: {longest}")
    if kind.is_ordinary and longest > ordinary_limit { panic("{kind.title} took {longest}") }
  }
}
