// The steps behind the proofs at the end of columns.stet.
part of columns

proof fn column_hangs_from_platform(bath: Bath, column: Column, k: Int) {
  require column.spans(bath) and 0 <= k < column.path.size
  claim is_joined_to_platform(bath, column.path[k])
  decreases k

  if k > 0 { column_hangs_from_platform(bath, column, k - 1) }
}

proof fn column_stands_on_floor(bath: Bath, column: Column, k: Int) {
  require column.spans(bath) and 0 <= k < column.path.size
  claim is_joined_to_floor(bath, column.path[k])
  decreases column.path.size - k

  if k < column.path.size - 1 { column_stands_on_floor(bath, column, k + 1) }
}

spec fn column_through(bath: Bath, at: Int) -> Column {
  require bears_weight(bath, at)
  claim result.spans(bath) and result.path.has(at)

  Column { path: path_from_platform(bath, at) + path_to_floor(bath, at)[1..] }
}

spec fn path_from_platform(bath: Bath, at: Int) -> [Int] {
  require is_joined_to_platform(bath, at)
  claim is_chain(bath, result) and result[result.size - 1] == at
  claim is_against_platform(bath.beads[result[0]], bath)
  decreases bath.beads.size - at

  for upper in at + 1..bath.beads.size {
    if presses_on(bath.beads[upper], bath.beads[at]) and is_joined_to_platform(bath, upper) {
      return path_from_platform(bath, upper) + [at]
    }
  }

  [at]
}

spec fn path_to_floor(bath: Bath, at: Int) -> [Int] {
  require is_joined_to_floor(bath, at)
  claim is_chain(bath, result) and result[0] == at
  claim is_on_floor(bath.beads[result[result.size - 1]])
  decreases at

  for lower in 0..at {
    if presses_on(bath.beads[at], bath.beads[lower]) and is_joined_to_floor(bath, lower) {
      return [at] + path_to_floor(bath, lower)
    }
  }

  [at]
}

proof fn column_stays_above_cut(bath: Bath, is_upper: [Bool], column: Column, k: Int) {
  require is_cut(bath, is_upper) and column.spans(bath) and 0 <= k < column.path.size
  claim is_upper[column.path[k]]
  decreases k

  if k > 0 { column_stays_above_cut(bath, is_upper, column, k - 1) }
}
