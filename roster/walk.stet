// Goes through the blocks in the order of their serials, so that a report can list them.
part of roster

// A batch is long enough to prefetch within, and short enough to stay in the cache.
const batch_size = 1024
pub const largest_batch = batch_size + page_size

pub data Member { slot: Slot, serial: Int }

// How far a walk through the blocks has got. It goes through the veterans, and then the pages.
pub type Walk { entry: u32, page: PageId }

pub spec fn Walk.is_at_veteran(self) -> Bool { @entry != end_entry }

// Starts at the lowest serial. `most` is about how many will be listed.
pub fn Roster.start_walk(self, most: Size) -> Walk {
  proved require @is_settled()
  claim @can_take(result) and @has_none(@latest_parked, @position(result))

  proof veterans_are_members(self)
  proof page_has_members(self, end_page)
  Walk { entry: @veterans.start_walk(most), page: @pages[end_page].newer }
}

// The walk has gone through the serials below this one.
pub fn Roster.reached(self, walk: Walk) -> Int {
  proved require @can_take(walk)
  claim result == @position(walk)

  if walk.entry != end_entry { return @veterans.serial_at(walk.entry) }
  if walk.page != end_page { @pages[walk.page].first_serial } else { no_serial }
}

// Puts a walk's next blocks in `batch`, in order, and leaves out those from the serial `end`
// on.
pub fn Roster.next_batch(self, edit walk: Walk, end: Int, edit batch: List<Member>) {
  proved require @is_settled() and @can_take(walk) and @position(walk) < end
  claim @can_take(walk) and @lists(batch, @position(old walk), min(@position(walk), end))

  batch.clear()
  if walk.entry != end_entry {
    @list_veterans(edit walk, end, edit batch)
  } else {
    @list_pages(edit walk, end, edit batch)
  }
}

fn Roster.list_veterans(self, edit walk: Walk, end: Int, edit batch: List<Member>) {
  proved require @is_settled() and @can_take(walk) and @position(walk) < end and batch.is_empty()
  claim @can_take(walk) and @lists(batch, @position(old walk), min(@position(walk), end))

  while batch.size < batch_size and @veterans.serial_at(walk.entry) < end {
    // The batch has just the blocks that the walk has passed.
    invariant @can_take(walk) and @lists(batch, @position(old walk), min(@position(walk), end))

    member = @take_veteran(edit walk)
    proof lists_one_more(
      self,
      batch,
      @position(old walk),
      member.serial,
      member,
      min(@position(walk), end),
    )
    batch.push(member)
  }
}

// Moves a walk past the veteran that it has reached.
pub inline fn Roster.take_veteran(self, edit walk: Walk) -> Member {
  proved require @is_settled() and @can_take(walk) and walk.is_at_veteran()
  claim @has(result.slot) and @serial(result.slot) == result.serial
  claim result.serial == @position(old walk)
  claim @can_take(walk) and @has_none(result.serial + 1, @position(walk))

  taken = walk.entry
  walk.entry = @veterans.after(taken)
  proof next_veteran(self, taken, walk)
  Member { slot: @veterans.slot_at(taken), serial: @veterans.serial_at(taken) }
}

fn Roster.list_pages(self, edit walk: Walk, end: Int, edit batch: List<Member>) {
  proved require @is_settled() and @can_take(walk) and @position(walk) < end and batch.is_empty()
  proved require walk.entry == end_entry
  claim @can_take(walk) and @lists(batch, @position(old walk), min(@position(walk), end))

  spec from = @position(walk)
  while batch.size < batch_size and walk.page != end_page and @pages[walk.page].first_serial < end {
    var Page { first_serial, live, newer, .. } = @pages[walk.page]
    spec var done = 0
    while live != 0 {
      invariant 0 <= done <= min(page_size, @arrivals - first_serial)
        and @has_rest_of(walk.page, done, live)
      invariant @lists(batch, from, min(first_serial + done, end))

      place = masks.first_set_bit(live)
      member = Member { slot: slot_in(walk.page, place), serial: first_serial + place }
      proof next_member(self, walk.page, done, live)
      proof if member.serial < end {
        lists_one_more(self, batch, from, first_serial + done, member, member.serial + 1)
      } else {
        lists_further(self, batch, from, min(first_serial + done, end), end)
      }

      if member.serial < end { batch.push(member) }
      live = masks.clear_first_set_bit(live)
      spec done = place + 1
    }

    prove @has_none(first_serial + done, @start_of(newer)) by { page_has_members(self, walk.page) }
    walk.page = newer
  }
}

// Whether no live block has a serial in `from..to`.
pub spec fn Roster.has_none(self, from: Int, to: Int) -> Bool {
  from <= to and every slot: Slot {
    if @has(slot) { @serial(slot) < from or to <= @serial(slot) }
  }
}

// Whether these are just the live blocks that have serials in `from..to`, in order.
pub spec fn Roster.lists(self, batch: [Member], from: Int, to: Int) -> Bool {
  opaque
  @has_none(resumes_at(batch, from, batch.size), to) and every n, member in batch {
    @has(member.slot)
      and @serial(member.slot) == member.serial
      and member.serial < to
      and @has_none(resumes_at(batch, from, n), member.serial)
  }
}

// The first serial after those of a batch's first `count` members.
pub spec fn resumes_at(batch: [Member], from: Int, count: Int) -> Int {
  if batch.get(count - 1) is some(member) { member.serial + 1 } else { from }
}
