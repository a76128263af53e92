import ../physics/rig { Rig }
import ../rules/plan { Plan }
import ./attempt { start_height }

test "a wasteful catch doesn't take away the stars of a thrifty one" {
  var records = Records {}
  stars = [2601, 2600, 2000, 3000].map(spent => {
    records.note_catch(:canteen, spent)
    records.stars(:canteen)
  })

  expect stars == [1, 2, 3, 3]
  expect records.stars(:willow) == 0
}

fn played(take attempt: Attempt, strength: Int, ticks: Int = 360) -> Attempt {
  var rig = Rig(start_height(attempt.cup))
  while attempt.trace.verdict() is none and attempt.ticks() < ticks {
    attempt.step(edit rig, Plan.steady(strength))
  }

  attempt
}

test "stars come from the player's own catch, and from nothing short of it" {
  var records = Records()
  records.note(played(Attempt(:canteen), 7))
  records.note(played(Attempt(:canteen, is_rehearsal: true), 7))
  for strength in [0, 20] { records.note(played(Attempt.by_player(:canteen), strength)) }
  records.note(played(Attempt.by_player(:canteen), 7, ticks: 359))
  expect records == Records()

  records.note(played(Attempt.by_player(:canteen), 7))
  expect json.encode(records) == `{"least_spent":{"canteen":2520}}`
  expect Cup.all.map(cup => records.stars(cup)) == [2, 0, 0, 0, 0, 0]
}

test "a catch takes the place of a saved charge that no catch could have spent" {
  var records = Records { least_spent: Map.of([each(-1, 4001)], spent => ("canteen", spent)) }
  expect records.stars(:canteen) == 0
  records.note_catch(:canteen, 4000)
  expect records.stars(:canteen) == 1
}
