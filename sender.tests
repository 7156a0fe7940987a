// How soon the sender's spare bytes let a viewer catch up.
import random
import ./receiver { Receiver }
import ./rotation { Rotation }
import ./tests/helpers {
  burst, drain, live_only, pause, say, say_drawn, spoken, the_match, transcript_after,
}
import ./transcript { Item }

// Whether each of the packet's updates is a correction, or a whole word that leaves four bytes.
fn must_be_repeated(packet: Packet, packet_size: Int) -> Bool {
  for at, record in packet.records {
    if record is :take_back { continue }
    if record is :beginning(_) | :middle(_) | :word(_, :ending(_)) { return false }
    used = wire.header_size(packet.number + at) + wire.encode(record).size
    if packet_size - used < 4 { return false }
  }

  true
}

const phrases = "|<|< < <|still|thank you|Heavy rain,|Okafor|Xu's|levee|pneumonoultramicroscopic"

// A sender that has just stopped speaking, all of its packets, and those that a viewer heard.
data Passage { sender: Sender, packets: List<List<u8>>, heard: List<List<u8>> }

// An empty phrase is a packet with no live text.
fn send_phrase(edit from: Sender, phrase: Str) -> List<List<u8>> {
  _ = say_drawn(edit from, phrase)
  [from.next_packet()] + drain(edit from)
}

// The viewer has missed only what a pause has to repair.
fn Passage.new(packet_size: Int, edit rng: random.Rng) -> Passage {
  var sender = Sender(packet_size, stream: 1)

  // The header grows at record 128, which leaves less room than the words before it had.
  opening = "Al Bo Cy Okafor ".repeat(rng.below(2)) + "the ".repeat(rng.below(2) * 110)
  var packets = send_phrase(edit sender, opening)

  // At worst, each word only just has to be repeated, and needs a packet to itself.
  is_worst = rng.below(3) == 0
  has_stories = not is_worst and each(false, true)
  choices: List<Text> = if is_worst {
    ["a".repeat(2 * packet_size - 15)]
  } else if has_stories {
    "{phrases}|#|# Xu|Xu|Al".split('|').map(phrase => copy phrase)
  } else {
    phrases.split('|').map(phrase => copy phrase)
  }

  for _ in 0..rng.between(10, 30) {
    packets.append(send_phrase(edit sender, choices[rng.below(choices.size)]))
  }

  odds = rng.between(1, 3)
  heard = packets.filter(bytes => {
    packet = wire.parse(bytes)
    packet.number < sender.encoder.number() - 16
      or not must_be_repeated(packet, packet_size)
      or rng.below(odds) > 0
  })

  Passage { sender, packets, heard }
}

test "any 50 packets of a pause repair all that was missed of the latest 16 updates" {
  var rng = random.new(each(0..40))
  var passage = Passage(each(9, 10, 11, 13, 16, 23, 64), edit rng)
  _ = pause(edit passage.sender, rng.below(100))
  quiet = pause(edit passage.sender, 50)
  expect transcript_after(passage.heard + quiet).items == transcript_after(passage.packets).items
}

test "so do any 500, while packets are lost at a steady beat" {
  set_time_limit(120s)
  var rng = random.new(each(0..12))
  var passage = Passage(each(9, 10, 11, 13, 16, 23, 64), edit rng)
  _ = pause(edit passage.sender, rng.below(2) * rng.below(2000))
  quiet = pause(edit passage.sender, 500)
  right = transcript_after(passage.packets).items
  for beat in 2..=50 {
    // A short beat is the likeliest to fall on every copy of an update, so it gets every start.
    starts = if beat <= 8 { List.filled_by(beat, start => start) } else { [rng.below(beat)] }
    for start in starts {
      var heard = copy passage.heard
      for index, packet in quiet {
        if index % beat != start { heard.push(packet) }
      }

      expect transcript_after(heard).items == right
    }
  }
}

// Returns how many of the packets a new receiver takes to learn all of the names.
fn time_to_learn(roster: Str, packets: [List<u8>]) -> Int {
  var receiver = Receiver(), count = 0
  while roster.words()
      .any(name => receiver.decoder.names.find(name, receiver.decoder.number) is none) {
    _ = receiver.receive(packets[count])
    count += 1
  }

  count
}

test "late viewers learn names in three times as long, at most, as if nothing else were repeated" {
  set_time_limit(120s)
  roster = each("Okafor", "Okafor Lindqvist Xu", "Al Bo Cy Di Ekaterina Fu Gwendolyn")
  rhythm = each(
    "",
    "the",
    "the|",
    "levee",
    "The The The The the",
    "the|The The The The the",
    "the|<",
    "levee|levee|<",
    "the the <",
  )
    .split('|')
    .list()
  var sender = Sender(16, stream: 1)
  _ = burst(edit sender, "the ".repeat(128) + "{roster} ".repeat(8))

  // This rotation has all of the spare room to itself.
  var rotation = Rotation(), shared = List<List<u8>>(), unshared = List<List<u8>>()
  for index in 0..240 {
    say(edit sender, rhythm[index % rhythm.size])
    shared.push(sender.next_packet())
    live = live_only(shared[index..])[0]
    unshared.push(
      live + rotation.fill(sender.encoder.decoder.names, sender.encoder.number(), 16 - live.size)
    )
  }

  times = List.filled_by(30, join => time_to_learn(roster, shared[join..]))
  limits = List.filled_by(30, join => 3 * time_to_learn(roster, unshared[join..]))
  expect times.sum() <= limits.sum()
  expect times.all(time => limits.any(limit => time <= limit))
}

test "after a new story, the old table isn't repeated, though the latest updates are" {
  var sender = Sender(16, stream: 1)
  packets = spoken(edit sender, the_match)
  sender.new_story()
  quiet = pause(edit sender, 51)
  for packet in quiet.map(bytes => wire.parse(bytes)) {
    repeated = packet.repeats.flat_map(repeat => repeat.records)
    expect packet.records == [] and packet.refreshes == []
    expect repeated.size > 0 and repeated.all(record => record is :word(_, :name(_)))
  }

  expect transcript_after(packets + quiet).items == the_match.words().map(word => Item.word(word))
}
