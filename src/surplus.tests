test "exactly the wanted number are kept" (wanted: u8, others: u8) {
  total = Int(wanted) + others
  expect List.filled_by(total, at => is_kept(at, wanted, total)).count(kept => kept) == wanted
}
