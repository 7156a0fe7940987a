// Losses that come at a steady beat don't stop a repair, or shut a name out.
import captions { Event, Sender }
import random
import ./fixtures/passage { Passage }
import ./fixtures/speech { Speech }
import ./helpers { pause, screen_after, spoken, transcript_after }

test "losses at a steady beat don't block a repair" {
  (packet_size, text, first_lost, beat) = each(
    (10, "he is guilty < innocent", 4, 2),
    (10, "Police are looking for a man who robbed a jewelry store downtown", 3, 5),
    (16, "by two goals to one, with Mbeki scoring", 2, 2),
  )

  var from = Sender.new(packet_size, stream: 1), heard = List<List<u8>>()
  packets = spoken(edit from, text) + pause(edit from, 500)
  for index, packet in packets {
    since_first = index + 1 - first_lost
    if since_first < 0 or since_first % beat != 0 { heard.push(packet) }
  }

  expect screen_after(heard) == screen_after(packets)
}

test "any 500 packets of a pause repair the latest 16 records, whatever the beat" {
  set_time_limit(120s)
  var rng = random.new(each(0..12))
  var passage = Passage(each(9, 10, 11, 13, 16, 23, 64), edit rng)
  _ = pause(edit passage.sender, rng.below(2) * rng.below(2000))
  quiet = pause(edit passage.sender, 500)
  right = transcript_after(passage.packets).items
  for beat in 2..=50 {
    // A short beat is the likeliest to fall on every copy of an update, so it gets every start.
    starts = if beat <= 8 { List.filled_by(beat, start => start) } else { [rng.below(beat)] }
    for start in starts {
      var heard = copy passage.heard
      for index, packet in quiet {
        if index % beat != start { heard.push(packet) }
      }

      expect transcript_after(heard).items == right
    }
  }
}

test "a viewer catches up while one packet is lost in each round of the names" {
  // Each packet has room for just one of these.
  names = List.filled_by(each(2, 10), n => "Okafor{n}")
  var speech = Speech(17, 13, names)
  for index in 0..200 {
    _ = speech.mention(names[index % names.size], is_lost: index % names.size == 0)
  }

  expect speech.unknown(names) == []
}

type NameCount = Int where 1 <= it <= 6
type Losses = List<Bool> where it.size <= 5

test "a viewer catches up under any repeating pattern of losses, if some packets arrive" (
  name_count: NameCount,
  losses: Losses,
) {
  names = List.filled_by(name_count, n => "Qa{n}")
  rhythm = losses + [false]

  // A packet has room for a third of a name, for one name, or for two.
  var speech = Speech(17, each(4, 6, 13), names), rounds = 0
  while not speech.unknown(names).is_empty() and rounds < 300 {
    for at, is_lost in rhythm {
      _ = speech.mention(names[(rounds + at) % names.size], is_lost)
    }

    rounds += 1
  }

  expect speech.unknown(names) == []
}

test "after a new story, a viewer catches up while one packet is lost in every few" {
  var speech = Speech(17, each(4, 6), ["Okafor"])
  for _ in 0..20 { _ = speech.mention("Okafor") }
  speech.miss_story("Okada")
  beat = each(2..=6)
  for index in 0..190 { speech.chat(is_lost: index % beat == 0) }
  expect speech.reading("Okada") == Event.word("Okada")
}
