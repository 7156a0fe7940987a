test "a name holds its slot until its lease runs out" {
  var names = Names()
  names.define(0, "Okafor", mention_lease, 3)
  expect names.find("Okafor", 255) == 0 and names.free_slot(255) == 1
  expect names.find("Okafor", 256) is none and names.free_slot(256) == 0
}

test "mentions extend a lease, up to the longest" {
  var names = Names()
  names.define(0, "Okafor", mention_lease, 0)
  names.mention(0, 1)
  expect names.get(0, 511) is not none and names.get(0, 512) is none
  for _ in 0..20 { names.mention(0, 2) }
  expect names.get(0, 2039) is not none and names.get(0, 2040) is none
}

test "a mention doesn't revive a name whose lease has run out" {
  var names = Names()
  names.define(0, "Okafor", mention_lease, 0)
  names.mention(0, 256)
  expect names.get(0, 256) is none
}

test "a name that's too long to keep doesn't leave the slot's old one in its place" {
  var names = Names()
  names.define(0, "Okafor", mention_lease, 0)
  names.define(0, "a".repeat(256), mention_lease, 0)
  expect names.get(0, 0) is none
}

fn Names.hear(edit self, portion: Portion, text: [u8], number: Size = 0) {
  @refresh(Refresh { slot: 0, portion, text }, number)
}

test "a name that comes in pieces is unknown until the last one" {
  var names = Names()
  names.hear(:beginning(mention_lease), "Ok")
  names.hear(:middle(2), "af")
  expect names.get(0, 0) is none
  names.hear(:ending(4), "or")
  expect names.find("Okafor", 255) == 0 and names.get(0, 256) is none
}

test "a lost piece is made up for in the next round, however that is cut" {
  var names = Names()
  names.hear(:beginning(mention_lease), "Oka")
  names.hear(:ending(4), "or")
  expect names.get(0, 0) is none
  names.hear(:beginning(mention_lease), "O")
  names.hear(:ending(2), "afor")
  expect names.find("Okafor", 0) == 0
}

test "pieces of a slot's old name and its new one are never joined" {
  var names = Names()
  names.hear(:beginning(1), "Oka")
  names.hear(:ending(3), "aka", 8)
  expect names.get(0, 8) is none
  names.hear(:beginning(mention_lease), "Tan", 8)
  expect names.get(0, 8) is none
  names.hear(:ending(3), "aka", 8)
  expect names.find("Tanaka", 8) == 0
}

test "a mention between two pieces extends the lease" {
  var names = Names()
  names.hear(:beginning(1), "Oka")
  names.mention(0, 7)
  names.hear(:ending(3), "for", 8)
  expect names.find("Okafor", 263) == 0
}

test "a first piece renews the lease of a name that's known" {
  var names = Names()
  names.define(0, "Okafor", 1, 0)
  names.hear(:beginning(mention_lease), "O")
  expect names.find("Okafor", 255) == 0
}

test "a table that learns from another keeps its own names, and the longer of two leases" {
  var names = Names(), other = Names()
  names.hear(:beginning(9), "Oka")
  names.define(1, "Xu", 1, 0)
  other.define(0, "Okafor", 1, 0)
  other.define(2, "Tanaka", 2, 0)
  names.learn_from(other, 0)
  expect names.find("Okafor", 71) == 0 and names.get(0, 72) is none
  expect names.find("Xu", 7) == 1
  expect names.find("Tanaka", 15) == 2 and names.get(2, 16) is none
}

test "a story frees every slot, and its handover lasts until the old leases have run out" {
  var names = Names()
  names.define(0, "Okafor", 1, 0)
  names.define(1, "Tanaka", 9, 0)
  expect not names.is_in_handover(0)
  for number in 0..each(1, 2) { names.start_story(number) }
  for slot in 0..slot_count { expect names.lease(slot, 2) == 0 }
  expect names.is_in_handover(71) and not names.is_in_handover(72)
}

test "a dated mention uses a name only if it was heard after the story's opening" {
  var names = Names()
  names.skip_to(10)
  names.define(0, "Okafor", mention_lease, 10)
  names.skip_to(20)

  // The story opened with record 9, or else with record 10.
  expect names.get_dated(0, 10, 20) is not none and names.get_dated(0, 9, 20) is none
  age = each(10, 9)
  names.mention_dated(0, age, 20)
  expect names.lease(0, 20) == if age == 10 { 63 } else { 0 }
}

test "of two tables with a story between them, the later one's name and lease are kept" {
  var earlier = Names(), later = Names()
  earlier.define(0, "Okafor", 99, 0)
  earlier.skip_to(2)
  later.start_story(1)
  later.define(0, each("Okafor", "Tanaka"), 1, 1)
  expected = copy later.entries[0]
  if each(true, false) { swap(edit earlier, edit later) }
  earlier.learn_from(later, 2)
  expect earlier.entries[0] == expected
}

test "in a handover, a first piece renews a lease only if no record was missed" {
  var names = Names()
  names.define(0, "Okafor", 2, 0)
  has_missed = each(false, true)
  if has_missed { names.skip_to(1) }
  names.hear(:handover_beginning(mention_lease), "O", 1)
  expect names.find("Okafor", 1) == 0
  expect names.lease(0, 1) == if has_missed { 2 } else { mention_lease }
}

test "in a handover, the pieces so far are kept across a loss, and used if they're the story's" {
  var names = Names()
  names.skip_to(10)
  names.hear(:handover_beginning(mention_lease), "Oka", 10)
  names.skip_to(20)
  names.hear(:handover_beginning(mention_lease), "O", 20)
  names.hear(:ending(3), "for", 20)
  expect names.get_dated(0, 10, 20) == "Okafor".bytes and names.get_dated(0, 9, 20) is none
}

test "a name that's in doubt stays until the pieces of the slot's new one are whole" {
  var names = Names()
  names.define(0, "Okafor", longest_lease, 0)
  names.skip_to(1)
  names.hear(:handover_beginning(mention_lease), "Oka", 1)
  expect names.find("Okafor", 1) == 0
  names.hear(:ending(3), "da", 1)
  expect names.get_dated(0, 0, 1) == "Okada".bytes and names.lease(0, 1) == mention_lease
}

test "a draft that spans two stories is never shown, and costs one more round of pieces" {
  var names = Names()
  names.define(0, "Okafor", longest_lease, 0)
  names.skip_to(1)
  names.hear(:handover_beginning(mention_lease), "Oka", 1)
  names.skip_to(2)
  for _ in 0..2 {
    expect names.get_dated(0, 0, 2) is none
    names.hear(:handover_beginning(mention_lease), "Tan", 2)
    names.hear(:ending(3), "aka", 2)
  }

  expect names.get_dated(0, 0, 2) == "Tanaka".bytes
}
