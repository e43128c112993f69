import random

// A roster, and a plain list of the serials and slots that it should have, in order.
type Class { roster: Roster = Roster.new(0), members: List<(Int, Slot)> = [] }

fn Class.add(edit self) {
  if @roster.needs_page() {
    var is_done = not @roster.should_retire_page()
    while not is_done {
      Move { from, to, is_last } = @roster.retire_block()
      expect to != seam and not @members.any(member => member.1 == to)
      at = @members.find_where(member => member.1 == from) else panic("a live block is moved")
      @members[at].1 = to
      is_done = is_last
    }

    @roster.open_page()
  }

  serial = @roster.arrivals
  @members.push((serial, @roster.next_slot()))
  @roster.add()
}

fn Class.add_parked(edit self) {
  slot = @roster.add_parked()
  @members.insert(0, (@roster.latest_parked, slot))
}

fn Class.remove(edit self, position: Int) {
  (serial, slot) = @members.remove(position)
  @roster.remove(serial, proof_only(slot))
  expect @roster.find(serial) is none
}

// It has a record for each slot. Only the serials decide which blocks are queued here.
fn Class.layout(self) -> Layout {
  var layout = Layout.new(1)
  layout.make_room(@roster.slot_count())
  layout
}

fn Class.check(self) {
  slots = @members.map(member => member.1)
  expect Set.of(slots).size == slots.size and @roster.find(@roster.arrivals) is none
  for (serial, slot) in @members {
    expect @roster.find(serial) == slot and @roster.serial_of(slot) == serial
  }

  for count in [0, slots.size / 2, slots.size] {
    cut = @members.get(count)?.0 else no_serial
    expect @roster.count_unqueued(Laps.starting_at(cut), @layout())
      == (count, slots.get(count) else seam)

    var listed = List<Slot>(), walk = @roster.start_walk(count), batch = List<Member>()
    while @roster.reached(walk) < cut {
      @roster.next_batch(edit walk, cut, edit batch)
      for member in batch {
        expect member.serial == @members[listed.size].0
        expect @roster.has_serial_below(member.slot, cut)
          and not @roster.has_serial_below(seam, cut)
        listed.push(member.slot)
      }
    }

    expect listed == slots[..count]
    for slot in slots[count..] { expect not @roster.has_serial_below(slot, cut) }
  }
}

test "it agrees with a plain list, whichever blocks go first" {
  depth = each(0, 3, page_size, 300)
  spread = each(1, 8, 1000)
  is_from_front = each(true, false)
  has_parked = each(false, true)
  var rng = random.new(1), class = Class {}, kept = 0
  for step in 0..3000 {
    class.add()
    while class.members.size - kept > depth + 100 * (step / 500 % 2) {
      near = rng.below(min(spread, class.members.size - kept))
      if rng.chance(0.03) {
        kept += 1
      } else {
        class.remove(if is_from_front { kept + near } else { class.members.size - 1 - near })
      }
    }

    if has_parked and rng.chance(0.05) {
      class.add_parked()
      kept += 1
    }

    if kept > 0 and rng.chance(0.02) {
      class.remove(rng.below(kept))
      kept -= 1
    }

    expect class.roster.slot_of_highest_serial() == (class.members.last()?.1 else seam)
    if step % 97 == 0 { class.check() }
  }
}

test "a steady turnover of blocks needs no more slots" {
  var class = Class {}
  for _ in 0..1000 {
    for _ in 0..2 { class.add() }
    for _ in 0..2 { class.remove(0) }
  }

  expect class.roster.slot_count() == 2 * page_size  // The seam's page, and one other.
}

test "more veterans than fit in a batch are listed in order" {
  var class = Class {}
  for n in 0..8 * batch_size {
    class.add()
    if n % 3 != 0 { class.remove(class.members.size - 1) }
  }

  expect class.roster.veterans.count_unqueued(Laps.starting_at(no_serial), class.layout()).0
    > 2 * batch_size
  class.check()
}

test "a pipeline with stragglers needs few more slots than it has blocks" {
  var class = Class {}, kept = 0
  for n in 0..6000 {
    class.add()
    if class.members.size - kept <= 1280 { continue }
    if n % 50 == 0 { kept += 1 } else { class.remove(kept) }
  }

  expect class.roster.slot_count() <= class.members.size + 5 * page_size
}

test "stragglers don't keep a page each" {
  var class = Class {}
  for n in 0..page_size * 200 {
    class.add()
    if n % page_size != 0 { class.remove(class.members.size - 1) }
  }

  class.check()
  expect class.roster.slot_count() <= 12 * page_size and class.roster.directory.size <= 8
}

test "stragglers that come and go need no more slots, however long that lasts" {
  var class = Class {}
  for n in 0..page_size * 1000 {
    class.add()
    if n % 16 != 0 { class.remove(class.members.size - 1) }
    if class.members.size > 100 { class.remove(0) }
  }

  expect class.roster.veterans.entry_count() > 1 and class.roster.slot_count() <= 10 * page_size
}

test "parked blocks that come and go need no more slots" {
  var class = Class {}
  for _ in 0..10_000 {
    class.add_parked()
    if class.members.size > 100 { class.remove(100) }
  }

  class.check()
  expect class.roster.slot_count() == 3 * page_size
}
