// Adding to the receiver's counts, both those in a reading and the lines' positions.

// An overflow here is the one panic that the receiver's claims have to allow.
internal inline fn add_to(edit total: Int, count: Int) {
  total =
    total.checked_add(count) else panic("one link or period of measurement has under 2^63 bits")
}
