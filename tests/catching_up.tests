// A viewer has to catch up while someone is speaking, and so without ever getting an empty packet.
import captions { Event, Receiver, Sender }
import random
import ./helpers { burst }

// Every packet of this speech has just `spare` bytes that live text leaves free.
type Speech { sender: Sender, live_size: Int, viewer: Receiver = Receiver.new() }

fn Speech.new(packet_size: Int, spare: Int, names: [Text]) -> Speech {
  // From here to record 16,384, the header takes three bytes.
  var sender = Sender.new(packet_size, stream: 1)
  _ = burst(edit sender, "the ".repeat(128) + names.join(" "))
  Speech { sender, live_size: packet_size - 3 - spare }
}

// Sends a packet that ends with the name, and returns whether the viewer read that.
fn Speech.mention(edit self, name: Str, is_lost: Bool = false) -> Bool {
  // Words of two bytes fill it with fewer records, so that a lease lasts for a round of 32 names.
  while @sender.backlog() < @live_size - 2 { @sender.say("The") }
  if @sender.backlog() < @live_size - 1 { @sender.say("the") }
  @sender.say(name)
  expect @sender.backlog() == @live_size  // The name came from the table, and wasn't spelled.

  packet = @sender.next_packet()
  expect not @sender.has_live_text()
  if is_lost { return false }

  events = @viewer.receive(packet).filter(event => event is not :repair(_))
  expect events.last() == Event.word(name) or events.last() == Event.gap
  events.last() != Event.gap
}

// Mentions each name once, and returns how many of them were gaps.
fn Speech.gaps_in_round(edit self, names: [Text]) -> Int {
  var gap_count = 0
  for name in names {
    if not @mention(name) { gap_count += 1 }
  }

  gap_count
}

// Returns the names that would be gaps if they were said next. Asking teaches the viewer nothing.
fn Speech.unknown(self, names: [Text]) -> List<Text> {
  names.filter(name => {
    var trial = copy self
    not trial.mention(name)
  })
}

test "four spare bytes are enough for a name, wherever among its pieces a viewer joins" {
  // Each name's whole refresh would need all of a packet.
  (packet_size, name) = each((9, "Anne"), (17, "Blaszczykowski"), (19, "東京都"))
  var speech = Speech(packet_size, each(4..packet_size - 3), [name])
  for _ in 0..each(0..name.size) { _ = speech.mention(name, is_lost: true) }

  // At a byte in two packets, this allows for the rest of one turn and all of the next.
  for _ in 0..2 * (2 * name.size - 1) { _ = speech.mention(name) }
  for _ in 0..20 { expect speech.mention(name) }
}

test "the longest name is learned from pieces" {
  name = "A" + "a".repeat(254)
  var speech = Speech(134, 8, [name])
  for _ in 0..52 { expect not speech.mention(name) }
  expect speech.mention(name)
}

const roster: List<Text> =
  List.filled_by(32, n => if n % 4 == 0 { "Blaszczykow{n}" } else { "Na{n}" })

test "a viewer learns a full table of long and short names during speech, and then keeps it" {
  var speech = Speech(17, each(4..=13), roster)

  // That's enough rounds to send every name twice, at a byte in two packets.
  for _ in 0..24 { _ = speech.gaps_in_round(roster) }
  for _ in 0..10 { expect speech.gaps_in_round(roster) == 0 }
}

test "a long name that's seldom said isn't crowded out by short ones that often are" {
  short_names: List<Text> = ["Al", "Bo", "Cy", "Di"]
  var speech = Speech(17, each(4..=13), short_names + ["Blaszczykowski"])
  for round in 0..20 {
    for _ in 0..5 { _ = speech.gaps_in_round(short_names) }
    if round == 5 { speech.viewer = Receiver.new() }
    is_read = speech.mention("Blaszczykowski")
    if round >= 10 { expect is_read }
  }
}

test "a viewer catches up during speech while a quarter of the packets are lost" {
  var speech = Speech(17, each(4..=13), ["Blaszczykowski"]), rng = random.new(each(1, 2, 3))
  for _ in 0..600 {
    _ = speech.mention("Blaszczykowski", is_lost: rng.below(4) == 0)
  }

  expect speech.mention("Blaszczykowski")
}

test "a viewer catches up while one packet is lost in each round of the names" {
  // Each packet has room for just one of these.
  names = List.filled_by(each(2, 10), n => "Okafor{n}")
  var speech = Speech(17, 13, names)
  for index in 0..200 {
    _ = speech.mention(names[index % names.size], is_lost: index % names.size == 0)
  }

  expect speech.unknown(names) == []
}

type NameSize = Int where 3 <= it <= 20
type NameSizes = List<NameSize> where it.size <= 6
type Spare = Int where 0 <= it <= 13
type Spares = List<Spare> where it.size <= 4

test "a viewer catches up during uneven speech, if some packets have room" (
  name_sizes: NameSizes,
  spares: Spares,
) {
  names = List.filled_by(name_sizes.size, n => "Q{n}" + "a".repeat(name_sizes[n] - 2))
  rhythm = spares + [4]
  var speech = Speech(17, 4, names)
  for index in 0..2 * names.sum(name => name.size) * rhythm.size {
    speech.live_size = 14 - rhythm[index % rhythm.size]
    _ = speech.mention(names[index % names.size])
  }

  expect speech.gaps_in_round(names) == 0
}

type NameCount = Int where 1 <= it <= 6
type Losses = List<Bool> where it.size <= 5

test "a viewer catches up under any repeating pattern of losses, if some packets arrive" (
  name_count: NameCount,
  losses: Losses,
) {
  names = List.filled_by(name_count, n => "Qa{n}")
  rhythm = losses + [false]

  // A packet has room for a third of a name, for one name, or for two.
  var speech = Speech(17, each(4, 6, 13), names), rounds = 0
  while not speech.unknown(names).is_empty() and rounds < 300 {
    for at, is_lost in rhythm {
      _ = speech.mention(names[(rounds + at) % names.size], is_lost)
    }

    rounds += 1
  }

  expect speech.unknown(names) == []
}

// NOTES.md tells users of this limit.
test "three spare bytes are too few for a piece" {
  var speech = Speech(17, 3, ["Okafor"])
  for _ in 0..50 { expect not speech.mention("Okafor") }
}

// Starts a story with this name, in packets that the viewer misses.
fn Speech.miss_story(edit self, name: Str) {
  _ = burst(edit @sender, "# " + "{name} ".repeat(8) + "the ".repeat(16))
}

// Sends a packet that has no name.
fn Speech.chat(edit self, is_lost: Bool = false) {
  while @sender.backlog() < @live_size { @sender.say("the") }
  packet = @sender.next_packet()
  if not is_lost { _ = @viewer.receive(packet) }
}

// Returns what the viewer would be shown if the name were said next.
fn Speech.reading(self, name: Str) -> Event {
  var trial = copy self
  trial.sender.say(name)
  trial.viewer.receive(trial.sender.next_packet()).first_where(event => event is not :lost)
    else panic("the name wasn't in the packet")
}

test "a viewer who missed a story learns its name from pieces as soon as one who has just joined" {
  var speech = Speech(17, each(4, 5, 7), ["Okafor"])
  while speech.reading("Okafor") == Event.gap { _ = speech.mention("Okafor") }
  for _ in 0..8 { _ = speech.mention("Okafor") }

  name = each("Lindqvist", "Okafora", "Okafo", "Okafor")
  speech.miss_story(name)
  var newcomer = Speech { ..speech, viewer: Receiver.new() }, rng = random.new(1)
  is_lossy = each(false, true)
  for _ in 0..150 {
    is_lost = is_lossy and rng.below(4) == 0
    speech.chat(is_lost)
    newcomer.chat(is_lost)
    expect speech.reading(name) == newcomer.reading(name)
  }

  expect speech.reading(name) == Event.word(name)
}

test "pieces never make an old story's name outlast the handover" {
  var speech = Speech(17, 4, ["Okafor"])
  while speech.reading("Okafor") == Event.gap { _ = speech.mention("Okafor") }
  speech.miss_story("Okada")
  beat = each(1..=8)
  for index in 0..190 {
    speech.chat(is_lost: index % beat != 0)
    expect speech.reading("Okada") != Event.word("Okafor")
  }
}

test "after a new story, a viewer catches up while one packet is lost in every few" {
  var speech = Speech(17, each(4, 6), ["Okafor"])
  for _ in 0..20 { _ = speech.mention("Okafor") }
  speech.miss_story("Okada")
  beat = each(2..=6)
  for index in 0..190 { speech.chat(is_lost: index % beat == 0) }
  expect speech.reading("Okada") == Event.word("Okada")
}
