import ./bath { bead_count, stop_height }

// Fourteen beads, which just fill the space under a platform that's on its stops.
fn column_at(x: Int) -> List<(Int, Int)> { List.filled_by(14, k => (x, radius + k * diameter)) }

// The bath's other beads are heaped in a far corner.
fn bearing_among(places: List<(Int, Int)>, platform: Int = stop_height) -> List<Int> {
  bath = Bath(places + List.filled(bead_count - places.size, (55 * diameter, radius)), platform)
  var ids = List<Int>()
  for at, bears in find_bearing(bath) {
    if bears { ids.push(bath.beads[at].id) }
  }

  ids.sorted()
}

const whole_column: List<Int> = List.filled_by(14, k => Int(k))

test "a column that spans the bath bears weight" {
  expect bearing_among(column_at(50_000)) == whole_column
}

test "a column with any one bead out of place bears none" {
  var places = column_at(50_000)
  places[each(0..14)].0 += 4000
  expect bearing_among(places) == []
}

test "a column has to reach the platform" {
  expect bearing_among(column_at(50_000), platform: stop_height + 500) == whole_column
  expect bearing_among(column_at(50_000), platform: stop_height + 501) == []
}

test "a bowed column still bears weight" {
  places = List.filled_by(14, k => (50_000 + 3000 * min(k, 13 - k), radius + k * diameter))
  expect bearing_among(places) == whole_column
}

test "a twig on a column bears nothing, and nor does a bead that lies against its foot" {
  expect bearing_among(column_at(50_000) + [(59_500, 68_000), (60_000, radius)]) == whole_column
}

test "a bead that's wedged between two of a column's shares the weight" {
  expect bearing_among(column_at(50_000) + [(58_600, 70_000)]) == whole_column + [14]
}

test "a column has to reach the floor" {
  lifted = column_at(50_000).map(((x, y)) => (x, y + 500))
  expect bearing_among(lifted) == whole_column
  expect bearing_among(lifted.map(((x, y)) => (x, y + 1))) == []
}

// 6,300, 8,400 and 10,500 are the sides of a right triangle.
test "a slanting gap may be a twentieth of a bead, and no more" {
  (across, count) = each((6300, 15), (6301, 0), (-6300, 15), (-6301, 0))
  places = List.filled_by(15, k => {
    if k < 7 { (50_000, radius + k * diameter) } else { (50_000 + across, 3400 + k * diameter) }
  })

  expect bearing_among(places, platform: 148_400).size == count
}

test "a bead passes weight to one beside it only if it's a fifth of a bead higher" {
  (rise, count) = each((2000, 15), (1999, 0), (0, 0))
  places = List.filled_by(15, k => {
    if k < 7 { (50_000, radius + k * diameter) } else { (60_000, rise - radius + k * diameter) }
  })

  expect bearing_among(places, platform: stop_height + rise).size == count
}
