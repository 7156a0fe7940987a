// A viewer has to catch up while someone is speaking, and so without ever getting an empty packet.
import captions { Event, Receiver, Sender }
import random
import ./fixtures/speech { Speech }

test "four spare bytes are enough for a name, wherever among its pieces a viewer joins" {
  // Each name's whole refresh would need all of a packet.
  (packet_size, name) = each((9, "Anne"), (17, "Blaszczykowski"), (19, "東京都"))
  var speech = Speech(packet_size, each(4..packet_size - 3), [name])
  for _ in 0..each(0..name.size) { _ = speech.mention(name, is_lost: true) }

  // At a byte in two packets, this allows for the rest of one turn and all of the next.
  for _ in 0..2 * (2 * name.size - 1) { _ = speech.mention(name) }
  for _ in 0..20 { expect speech.mention(name) }
}

test "the longest name is learned from pieces" {
  name = "A" + "a".repeat(254)
  var speech = Speech(134, 8, [name])
  for _ in 0..52 { expect not speech.mention(name) }
  expect speech.mention(name)
}

const roster: List<Text> =
  List.filled_by(32, n => if n % 4 == 0 { "Blaszczykow{n}" } else { "Na{n}" })

test "a viewer learns a full table of long and short names during speech, and then keeps it" {
  var speech = Speech(17, each(4..=13), roster)

  // That's enough rounds to send every name twice, at a byte in two packets.
  for _ in 0..24 { _ = speech.gaps_in_round(roster) }
  for _ in 0..10 { expect speech.gaps_in_round(roster) == 0 }
}

test "a long name that's seldom said isn't crowded out by short ones that often are" {
  short_names: List<Text> = ["Al", "Bo", "Cy", "Di"]
  var speech = Speech(17, each(4..=13), short_names + ["Blaszczykowski"])
  for round in 0..20 {
    for _ in 0..5 { _ = speech.gaps_in_round(short_names) }
    if round == 5 { speech.viewer = Receiver.new() }
    is_read = speech.mention("Blaszczykowski")
    if round >= 10 { expect is_read }
  }
}

test "a viewer catches up during speech while a quarter of the packets are lost" {
  var speech = Speech(17, each(4..=13), ["Blaszczykowski"]), rng = random.new(each(1, 2, 3))
  for _ in 0..600 {
    _ = speech.mention("Blaszczykowski", is_lost: rng.below(4) == 0)
  }

  expect speech.mention("Blaszczykowski")
}

type NameSize = Int where 3 <= it <= 20
type NameSizes = List<NameSize> where it.size <= 6
type Spare = Int where 0 <= it <= 13
type Spares = List<Spare> where it.size <= 4

test "a viewer catches up during uneven speech, if some packets have room" (
  name_sizes: NameSizes,
  spares: Spares,
) {
  names = List.filled_by(name_sizes.size, n => "Q{n}" + "a".repeat(name_sizes[n] - 2))
  rhythm = spares + [4]
  var speech = Speech(17, 4, names)
  for index in 0..2 * names.sum(name => name.size) * rhythm.size {
    speech.live_size = 14 - rhythm[index % rhythm.size]
    _ = speech.mention(names[index % names.size])
  }

  expect speech.gaps_in_round(names) == 0
}

// NOTES.md tells users of this limit.
test "three spare bytes are too few for a piece" {
  var speech = Speech(17, 3, ["Okafor"])
  for _ in 0..50 { expect not speech.mention("Okafor") }
}

test "a viewer who missed a story learns its name from pieces as soon as one who has just joined" {
  var speech = Speech(17, each(4, 5, 7), ["Okafor"])
  while speech.reading("Okafor") == Event.gap { _ = speech.mention("Okafor") }
  for _ in 0..8 { _ = speech.mention("Okafor") }

  name = each("Lindqvist", "Okafora", "Okafo", "Okafor")
  speech.miss_story(name)
  var newcomer = Speech { ..speech, viewer: Receiver.new() }, rng = random.new(1)
  is_lossy = each(false, true)
  for _ in 0..150 {
    is_lost = is_lossy and rng.below(4) == 0
    speech.chat(is_lost)
    newcomer.chat(is_lost)
    expect speech.reading(name) == newcomer.reading(name)
  }

  expect speech.reading(name) == Event.word(name)
}

test "pieces never make an old story's name outlast the handover" {
  var speech = Speech(17, 4, ["Okafor"])
  while speech.reading("Okafor") == Event.gap { _ = speech.mention("Okafor") }
  speech.miss_story("Okada")
  beat = each(1..=8)
  for index in 0..190 {
    speech.chat(is_lost: index % beat != 0)
    expect speech.reading("Okada") != Event.word("Okafor")
  }
}
