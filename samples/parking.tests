test "a picture that turns out to wait is copied to a parked block, if there's room" {
  var ring = Ring.new(10), region = copy "sofabed...".bytes
  (sofa, bed) = (ring.allocate(4), ring.allocate(3))
  expect move_to_review(edit ring, edit region, sofa) == sofa and ring.is_live(sofa)

  moved = move_to_review(edit ring, edit region, bed)
  expect ring.is_parked(moved) and not ring.is_live(bed) and region.utf8() == "sofabedbed"
}
