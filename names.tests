test "a name holds its slot until its lease runs out" {
  var names = Names()
  names.define(0, "Okafor", mention_lease, 3)
  expect names.find("Okafor", 255) == 0 and names.free_slot(255) == 1
  expect names.find("Okafor", 256) is none and names.free_slot(256) == 0
}

test "mentions extend a lease, up to the longest" {
  var names = Names()
  names.define(0, "Okafor", mention_lease, 0)
  names.mention(0, 1)
  expect names.get(0, 511) is not none and names.get(0, 512) is none
  for _ in 0..20 { names.mention(0, 2) }
  expect names.get(0, 2039) is not none and names.get(0, 2040) is none
}

test "a mention doesn't revive a name whose lease has run out" {
  var names = Names()
  names.define(0, "Okafor", mention_lease, 0)
  names.mention(0, 256)
  expect names.get(0, 256) is none
}
