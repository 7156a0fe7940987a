// How soon the sender's spare bytes let a viewer catch up.
import ./receiver { Receiver }
import ./rotation { Rotation }
import ./tests/helpers {
  burst, drain, live_only, pause, say, say_drawn, spoken, the_match, transcript_after,
}
import ./transcript { Item }

// Returns how many of the packets a new receiver takes to learn all of the names.
fn time_to_learn(roster: Str, packets: [List<u8>]) -> Int {
  var receiver = Receiver(), count = 0
  while roster.words()
      .any(name => receiver.decoder.names.find(name, receiver.decoder.number) is none) {
    _ = receiver.receive(packets[count])
    count += 1
  }

  count
}

test "late viewers learn names in three times as long, at most, as if nothing else were repeated" {
  set_time_limit(120s)
  roster = each("Okafor", "Okafor Lindqvist Xu", "Al Bo Cy Di Ekaterina Fu Gwendolyn")
  rhythm = each(
    "",
    "the",
    "the|",
    "levee",
    "The The The The the",
    "the|The The The The the",
    "the|<",
    "levee|levee|<",
    "the the <",
  )
    .split('|')
    .list()
  var sender = Sender(16, stream: 1)
  _ = burst(edit sender, "the ".repeat(128) + "{roster} ".repeat(8))

  // This rotation has all of the spare room to itself.
  var rotation = Rotation(), shared = List<List<u8>>(), unshared = List<List<u8>>()
  for index in 0..240 {
    say(edit sender, rhythm[index % rhythm.size])
    shared.push(sender.next_packet())
    live = live_only(shared[index..])[0]
    unshared.push(
      live + rotation.fill(sender.encoder.decoder.names, sender.encoder.number(), 16 - live.size)
    )
  }

  times = List.filled_by(30, join => time_to_learn(roster, shared[join..]))
  limits = List.filled_by(30, join => 3 * time_to_learn(roster, unshared[join..]))
  expect times.sum() <= limits.sum()
  expect times.all(time => limits.any(limit => time <= limit))
}

test "after a new story, the old table isn't repeated, though the latest updates are" {
  var sender = Sender(16, stream: 1)
  packets = spoken(edit sender, the_match)
  sender.new_story()
  quiet = pause(edit sender, 51)
  for packet in quiet.map(bytes => wire.parse(bytes)) {
    repeated = packet.repeats.flat_map(repeat => repeat.records)
    expect packet.records == [] and packet.refreshes == []
    expect repeated.size > 0 and repeated.all(record => record is :word(_, :name(_)))
  }

  expect transcript_after(packets + quiet).items == the_match.words().map(word => Item.word(word))
}
