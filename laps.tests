test "the head passes nothing of its own lap until it has crossed the end" {
  var laps = Laps.starting_at(0)
  laps.skip(30, 60, serial: 2)
  expect not laps.is_unqueued(0, 0)

  laps.skip(90, 20, serial: 3)
  expect laps.is_unqueued(0, 19) and not laps.is_unqueued(1, 20) and not laps.is_unqueued(3, 0)
}

test "crossing the end again passes all of the lap before" {
  var laps = Laps.starting_at(0)
  laps.skip(90, 20, serial: 3)
  laps.skip(50, 0, serial: 5)
  expect laps.is_unqueued(2, 80) and not laps.is_unqueued(3, 0)
}

test "islands stay islands when the head goes back across the end, and no others are made" {
  var laps = Laps.starting_at(0)
  laps.skip(90, 20, serial: 3)
  laps.retreat_to(2)
  laps.skip(70, 80, serial: 4)
  laps.skip(95, 5, serial: 5)
  expect laps.is_unqueued(0, 10) and not laps.is_unqueued(2, 60) and not laps.is_unqueued(4, 80)
}
