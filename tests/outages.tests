// How often a few packets lost in a row leave a withdrawn word up, while the speech goes on.
import captions { Sender }
import random
import ./helpers { bulletin, burst, screen_after, spoken }

// On how many of 200 screens it may stay, after an outage of one to four packets.
const limits = [0, 5, 35, 70]

test "a short outage from a correction on seldom leaves its word in the bulletin" {
  words = bulletin.words().list()
  var kept = [0; 4]
  for place in 0..200 {
    var from = Sender.new(16, stream: 1)
    before = spoken(edit from, "{words[..place].join(" ")} he is guilty")
    after = spoken(edit from, "< innocent {words[place..place + 50].join(" ")}")
    for length in 1..=4 {
      if screen_after(before + after[length..]).contains("guilty") { kept[length - 1] += 1 }
    }
  }

  for at, count in kept { expect count <= limits[at] }
}

fn any_words(edit rng: random.Rng, count: Size) -> Text {
  words = bulletin.words().list()
  List.filled_by(count, _ => words[rng.below(words.size)]).join(" ")
}

test "that holds for any words and corrections, wherever among them the outage falls" {
  // An hour and a half on, the header is two bytes longer.
  var start = Sender.new(16, stream: 1), rng = random.new(1)
  _ = burst(edit start, "the ".repeat(each(0, 16_384)))

  length = each(1..=4)
  var kept = 0
  for _ in 0..200 {
    // The captioner may get two words further before going back.
    var from = copy start
    extra = rng.below(3)
    var packets = spoken(edit from, any_words(edit rng, 4 + rng.below(30)))
    packets.append(spoken(edit from, "guilty {any_words(edit rng, extra)}"))
    packets.append(spoken(edit from, "< ".repeat(extra + 1)))

    // The outage takes at least one of the packets from the word to its correction.
    first = packets.size - 1 - rng.below(2 * extra + 1) - rng.below(length)
    packets.append(spoken(edit from, any_words(edit rng, 20)))
    packets.remove_range(first, first + length)
    if screen_after(packets).contains("guilty") { kept += 1 }
  }

  expect kept <= limits[length - 1]
}
