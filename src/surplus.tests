test "evenly spaced positions keep exactly the wanted number of sessions" (wanted: u8, others: u8) {
  total = Int(wanted) + others
  expect List.filled_by(total, at => is_kept(at, wanted, total)).count(kept => kept) == wanted
}
