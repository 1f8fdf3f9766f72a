expect Shares(10) == Shares {
  search: 2_000_000_000,
  moves: 1_000_000_000,
  conflict: 500_000_000,
  room: 500_000_000,
}
