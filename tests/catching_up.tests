// A viewer who joins late or loses packets learns the names, even while someone is speaking.
import random
import ../captions { Event, Receiver, Sender }
import ../rotation { Rotation }
import ../wire
import ./fixtures/speech { Speech }
import ./helpers { Viewer, burst, live_only, pause, say, spoken, the_match, words }

test "a refresh makes up for a lost definition" {
  var from = Sender.new(16, stream: 1), viewer = Viewer {}
  _ = spoken(edit from, "Lindqvist " + "the ".repeat(16))  // That's too long ago for a repair.
  expect viewer.hear(spoken(edit from, "Lindqvist Lindqvist Lindqvist"))
    == [:lost, :gap, :gap, :word("Lindqvist")]
}

test "a receiver that joins late learns a full table, and each name's whole lease" {
  var from = Sender.new(each(11, 16, 64), stream: 1), viewer = Viewer {}
  lineup = List.filled_by(32, n => "N{n}").join(" ")
  _ = burst(edit from, "{lineup} {lineup}")
  expect viewer.hear(pause(edit from, 64)) == [:lost]

  // One mention's lease would have run out by now.
  _ = viewer.hear(live_only(burst(edit from, "the ".repeat(400))))
  packets = live_only(burst(edit from, lineup))
  expect packets.all(bytes => wire.parse(bytes).records.all(each => each is :word(_, :name(_))))
  expect viewer.hear(packets) == words(lineup)
}

test "a receiver catches up during speech that leaves some bytes free" {
  var from = Sender.new(16, stream: 1), viewer = Viewer {}
  _ = spoken(edit from, "Okafor Lindqvist Tanaka")
  _ = viewer.hear(spoken(edit from, "and then to the ".repeat(2)))
  expect viewer.hear(spoken(edit from, "Tanaka Okafor Lindqvist"))
    == words("Tanaka Okafor Lindqvist")
}

test "a receiver catches up on a name that never fits beside the live text" {
  var from = Sender.new(17, stream: 1), viewer = Viewer {}
  _ = spoken(edit from, "the ".repeat(200) + "Blaszczykowski")
  _ = from.next_packet()
  speech = "the the the the the Blaszczykowski ".repeat(20)
  expect viewer.hear(spoken(edit from, speech)) == [Event.lost] + words(speech)
}

test "a late viewer still learns the names, and one who missed nothing gets no repair" {
  text = "Okafor Lindqvist Xu {"the ".repeat(80)}Okafor Lindqvist Xu"
  var from = Sender.new(16, stream: 1), steady = Viewer {}, late = Viewer {}
  packets = spoken(edit from, text) + pause(edit from)
  expect steady.hear(packets[..86]) == words(text) and steady.hear(packets[86..]) == []
  expect late.hear(packets[43..]) == [Event.lost] + words(text)[43..]
}

test "four spare bytes are enough for a name, wherever among its pieces a viewer joins" {
  // Each name's whole refresh would need all of a packet.
  (packet_size, name) = each((9, "Anne"), (17, "Blaszczykowski"), (19, "東京都"))
  var speech = Speech(packet_size, each(4..packet_size - 3), [name])
  for _ in 0..each(0..name.size) { _ = speech.mention(name, is_lost: true) }

  // At a byte in two packets, this allows for the rest of one turn and all of the next.
  for _ in 0..2 * (2 * name.size - 1) { _ = speech.mention(name) }
  for _ in 0..20 { expect speech.mention(name) }
}

test "the longest name is learned from pieces" {
  name = "A" + "a".repeat(254)
  var speech = Speech(134, 8, [name])
  for _ in 0..52 { expect not speech.mention(name) }
  expect speech.mention(name)
}

const roster: List<Text> =
  List.filled_by(32, n => if n % 4 == 0 { "Blaszczykow{n}" } else { "Na{n}" })

test "a viewer learns a full table of long and short names during speech, and then keeps it" {
  var speech = Speech(17, each(4..=13), roster)

  // That's enough rounds to send every name twice, at a byte in two packets.
  for _ in 0..24 { _ = speech.gaps_in_round(roster) }
  for _ in 0..10 { expect speech.gaps_in_round(roster) == 0 }
}

test "a long name that's seldom said isn't crowded out by short ones that often are" {
  short_names: List<Text> = ["Al", "Bo", "Cy", "Di"]
  var speech = Speech(17, each(4..=13), short_names + ["Blaszczykowski"])
  for round in 0..20 {
    for _ in 0..5 { _ = speech.gaps_in_round(short_names) }
    if round == 5 { speech.viewer = Receiver.new() }
    is_read = speech.mention("Blaszczykowski")
    if round >= 10 { expect is_read }
  }
}

test "a viewer catches up during speech while a quarter of the packets are lost" {
  var speech = Speech(17, each(4..=13), ["Blaszczykowski"]), rng = random.new(each(1, 2, 3))
  for _ in 0..600 {
    _ = speech.mention("Blaszczykowski", is_lost: rng.below(4) == 0)
  }

  expect speech.mention("Blaszczykowski")
}

type NameSize = Int where 3 <= it <= 20
type NameSizes = List<NameSize> where it.size <= 6
type Spare = Int where 0 <= it <= 13
type Spares = List<Spare> where it.size <= 4

test "a viewer catches up during uneven speech, if some packets have room" (
  name_sizes: NameSizes,
  spares: Spares,
) {
  names = List.filled_by(name_sizes.size, n => "Q{n}" + "a".repeat(name_sizes[n] - 2))
  rhythm = spares + [4]
  var speech = Speech(17, 4, names)
  for index in 0..2 * names.sum(name => name.size) * rhythm.size {
    speech.live_size = 14 - rhythm[index % rhythm.size]
    _ = speech.mention(names[index % names.size])
  }

  expect speech.gaps_in_round(names) == 0
}

// README.md tells users of this limit.
test "three spare bytes are too few for a piece" {
  var speech = Speech(17, 3, ["Okafor"])
  for _ in 0..50 { expect not speech.mention("Okafor") }
}

// Returns how many of the packets a new receiver takes to learn all of the names.
fn time_to_learn(lineup: Str, packets: [List<u8>]) -> Int {
  var receiver = Receiver.new(), count = 0
  while lineup.words()
      .any(name => receiver.decoder.names.find(name, receiver.decoder.number) is none) {
    _ = receiver.receive(packets[count])
    count += 1
  }

  count
}

test "late viewers learn names in three times as long, at most, as if nothing else were repeated" {
  set_time_limit(120s)
  lineup = each("Okafor", "Okafor Lindqvist Xu", "Al Bo Cy Di Ekaterina Fu Gwendolyn")
  rhythm = each(
    "",
    "the",
    "the|",
    "levee",
    "The The The The the",
    "the|The The The The the",
    "the|<",
    "levee|levee|<",
    "the the <",
  )
    .split('|')
    .list()
  var sender = Sender.new(16, stream: 1), steady = Viewer {}
  _ = steady.hear(burst(edit sender, "the ".repeat(128) + "{lineup} ".repeat(8)))

  // This rotation has all of the spare room to itself. A steady viewer's table is the sender's.
  var rotation = Rotation(), shared = List<List<u8>>(), unshared = List<List<u8>>()
  for index in 0..240 {
    say(edit sender, rhythm[index % rhythm.size])
    shared.push(sender.next_packet())
    _ = steady.hear(shared[index..])
    known = steady.receiver.decoder
    live = live_only(shared[index..])[0]
    unshared.push(live + rotation.fill(known.names, known.number, 16 - live.size))
  }

  times = List.filled_by(30, join => time_to_learn(lineup, shared[join..]))
  limits = List.filled_by(30, join => 3 * time_to_learn(lineup, unshared[join..]))
  expect times.sum() <= limits.sum()
  expect times.all(time => limits.any(limit => time <= limit))
}

test "a late viewer learns the new story's names" {
  var from = Sender.new(16, stream: 1), viewer = Viewer {}
  _ = spoken(edit from, "{the_match} # Lindqvist wins")
  _ = viewer.hear(spoken(edit from, "the ".repeat(40))[29..] + pause(edit from))
  expect viewer.hear(spoken(edit from, "Lindqvist smiles")) == words("Lindqvist smiles")
}

test "a viewer who missed a story learns its name from pieces as soon as one who has just joined" {
  var speech = Speech(17, each(4, 5, 7), ["Okafor"])
  while speech.reading("Okafor") == Event.gap { _ = speech.mention("Okafor") }
  for _ in 0..8 { _ = speech.mention("Okafor") }

  name = each("Lindqvist", "Okafora", "Okafo", "Okafor")
  speech.miss_story(name)
  var newcomer = Speech { ..speech, viewer: Receiver.new() }, rng = random.new(1)
  is_lossy = each(false, true)
  for _ in 0..150 {
    is_lost = is_lossy and rng.below(4) == 0
    speech.chat(is_lost)
    newcomer.chat(is_lost)
    expect speech.reading(name) == newcomer.reading(name)
  }

  expect speech.reading(name) == Event.word(name)
}

test "pieces never make an old story's name outlast the handover" {
  var speech = Speech(17, 4, ["Okafor"])
  while speech.reading("Okafor") == Event.gap { _ = speech.mention("Okafor") }
  speech.miss_story("Okada")
  beat = each(1..=8)
  for index in 0..190 {
    speech.chat(is_lost: index % beat != 0)
    expect speech.reading("Okada") != Event.word("Okafor")
  }
}
