test "all the tea ends up in the puddle, and the shards lie low in the jar" {
  var wreck = Wreck(:canteen, each(3, 16))
  for _ in 0..200 { wreck.tumble() }
  expect wreck.drops.is_empty()
  expect wreck.shards.all(shard => jar(shard.at) < 0 and jar_floor < shard.at.y < 6.5)
}
