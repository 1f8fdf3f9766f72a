// How --effort is shared out among the stages of solving a plan.

// Each unit is roughly a second's work.
pub type Effort = Int where 1 <= it <= 1_000_000

const steps_per_effort = 200_000_000

// The steps that each stage gets. Only `search` passes on what it doesn't use.
pub data Shares {
  // For the readings that a table's check will follow, and then for finding a table or a conflict.
  search: Int,

  // For finding the fewest moves. If it runs out while a few moves may be enough, that stage also
  // gets what `search` left over.
  moves: Int,

  // For narrowing a conflict down, and finding the deadlines that it needs.
  conflict: Int,

  // For making room in a table. If that has to be done again, it gets as much again.
  room: Int,
}

// Once the answer is known, making it more useful gets less than finding it did.
pub fn Shares.new(effort: Effort) -> Shares {
  steps = effort * steps_per_effort
  Shares { search: steps, moves: steps / 2, conflict: steps / 4, room: steps / 4 }
}
