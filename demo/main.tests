test "the hints solve the hardest board in 31 moves, which is known to be the fewest" {
  set_time_limit(120s)
  expect solve(Table.from_bytes(pack_hints()), hardest).size == 31
}
