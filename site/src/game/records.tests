import ./playing { play, rehearsed }

test "a wasteful catch doesn't take away the stars of a thrifty one" {
  var records = Records {}
  stars = [2601, 2600, 2000, 3000].map(spent => {
    records.note_catch(:canteen, spent, Plan.steady(7))
    records.stars(:canteen)
  })

  expect stars == [1, 2, 3, 3]
  expect records.stars(:willow) == 0
}

test "stars come from the player's own catch, and from nothing short of it" {
  var records = Records()
  sevens = Plan.steady(7)
  records.note(play(:tours_try, :canteen, sevens).attempt())
  records.note(rehearsed(:canteen, sevens))
  for strength in [0, 20] {
    records.note(play(:players_try, :canteen, Plan.steady(strength)).attempt())
  }

  caught = play(:players_try, :canteen, sevens)
  records.note(caught.moments[359].attempt)
  expect records == Records()

  records.note(caught.attempt())
  expect json.encode(records)
    == `{"least_spent":{"canteen":2520},"drawings":{"canteen":[` + "7,".repeat(35) + "7]}}"
  expect Cup.all.map(cup => records.stars(cup)) == [2, 0, 0, 0, 0, 0]
}

test "a catch takes the place of a saved charge that no catch could have spent" {
  var records = Records { least_spent: Map.of([each(-1, 4001)], spent => ("canteen", spent)) }
  expect records.stars(:canteen) == 0
  records.note_catch(:canteen, 4000, Plan.steady(12))
  expect records.stars(:canteen) == 1
}

fn read_saved(spent: Int, drawing: Str) -> Records {
  json.decode<Records>(
    "\{\"least_spent\":\{\"canteen\":{spent}},\"drawings\":\{\"canteen\":{drawing}}}"
  )
}

// Thirty-five sixes, and then this.
fn bars_ending_in(last: Str) -> Text { "[{"6,".repeat(35)}{last}]" }

test "a saved drawing that isn't 36 strengths costs no stars, and an equal catch replaces it" {
  drawing = if each("bars", "other") == "bars" {
    bars_ending_in(each("21", "-1", "6.5", "1e400", "null", `"6"`, "[6]", "6,6"))
  } else {
    Text(each("[]", "[6]", "null", "6", `"six"`, `{"strengths":[]}`))
  }

  var records = read_saved(2160, drawing)
  expect records.stars(:canteen) == 2 and records.best_catch(:canteen) is none
  records.note_catch(:canteen, 2160, Plan.steady(6))
  expect records.best_catch(:canteen) == BestCatch { spent: 2160, plan: Plan.steady(6) }
}

test "a saved drawing counts only beside a charge that gives stars" {
  (spent, counts) = each((-1, false), (0, true), (4000, true), (4001, false))
  records = read_saved(spent, bars_ending_in(each("0", "20")))
  expect (records.best_catch(:canteen) is not none) == counts
}

// There are so few charges that ties are common.
data Catch { cup: Cup, thrift: Thrift, strength: Strength }
type Thrift = Int where 0 <= it <= 2

test "each cup keeps the first of its cheapest catches, through any reloads" (
  catches: List<Catch>,
) {
  var records = Records()
  for caught in catches {
    records.note_catch(caught.cup, 1000 - caught.thrift, Plan.steady(caught.strength))
    records = json.decode<Records>(json.encode(records))
  }

  for cup in Cup.all {
    cheapest = catches.filter(caught => caught.cup == cup).sorted_by(caught => -caught.thrift)
    expect records.best_catch(cup) == cheapest.first()
      .map(caught => BestCatch { spent: 1000 - caught.thrift, plan: Plan.steady(caught.strength) })
  }
}
