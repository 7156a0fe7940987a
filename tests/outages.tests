// How often a few packets lost in a row leave a withdrawn word up, while the speech goes on.
import captions { Sender }
import ./helpers { bulletin, screen_after, spoken }

// On how many of 200 screens it may stay, after an outage of one to four packets.
const limits = [0, 5, 35, 70]

test "a short outage from a correction on seldom leaves its word in the bulletin" {
  words = bulletin.words().list()
  var kept = [0; 4]
  for place in 0..200 {
    var from = Sender.new(16, stream: 1)
    before = spoken(edit from, "{words[..place].join(" ")} he is guilty")
    after = spoken(edit from, "< innocent {words[place..place + 50].join(" ")}")
    for length in 1..=4 {
      if screen_after(before + after[length..]).contains("guilty") { kept[length - 1] += 1 }
    }
  }

  for at, count in kept { expect count <= limits[at] }
}
