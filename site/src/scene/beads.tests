import ../physics/solver { Drive }

test "beads look magnetized only while the magnet is on, and bear nothing before the platform comes" {
  var bath = Rig(38.0)
  for _ in 0..30 { bath.step(Drive { strength: 10, support: :hoisted(38.0) }) }
  expect looks(bath).all(look => look.magnetism > 0.2 and not look.is_bearing)
  bath.step(Drive { support: :hoisted(38.0) })
  expect looks(bath).all(look => look.magnetism == 0)
}
