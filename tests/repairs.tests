// What a viewer sees as repeats put a loss right. Packets have 16 bytes unless a test says not.
import captions { Event, Item, Receiver, Repair, Sender }
import random
import ./fixtures/passage { Passage }
import ./helpers { Viewer, bulletin, pause, say, screen_after, spoken, transcript_after, words }

// Returns the packets that arrive. An update that begins with "~" is lost.
fn heard(edit from: Sender, text: Str) -> List<List<u8>> {
  text.words().list().flat_map(word => {
    packets = spoken(edit from, word.trim_prefix("~"))
    if word.starts_with("~") { [] } else { packets }
  })
}

fn screen_after_pause(text: Str) -> Text {
  var from = Sender.new(16, stream: 1)
  screen_after(heard(edit from, text) + pause(edit from))
}

fn ever_shows(packets: [List<u8>], word: Str) -> Bool {
  var viewer = Viewer {}
  packets.any(packet => {
    _ = viewer.hear([packet])
    viewer.screen.items.has(Item.word(word))
  })
}

test "a correction is carried out, whichever packets are lost" {
  var from = Sender.new(16, stream: 1)
  packets = spoken(edit from, "he is guilty < innocent").filter(_ => each(true, false))
  expect screen_after(packets + pause(edit from)) == "he is innocent"
}

test "a repair is one event, after the packet's live ones" {
  var from = Sender.new(16, stream: 1), viewer = Viewer {}
  _ = viewer.hear(heard(edit from, "he is guilty ~<"))
  expect viewer.hear(heard(edit from, "innocent"))
    == [:lost, :word("innocent"), :repair(Repair { removed: 3, added: [:word("innocent")] })]
  expect viewer.hear(pause(edit from)) == []
}

test "a lost word that was taken back is never shown" {
  (text, word, screen) = each(
    ("he is ~guilty ~< innocent", "guilty", "he is innocent"),
    ("he is not ~here < < there", "here", "he is there"),
  )

  var from = Sender.new(16, stream: 1)
  packets = heard(edit from, text) + pause(edit from)
  expect screen_after(packets) == screen and not ever_shows(packets, word)
}

test "nor is it shown while its correction is waiting behind a long word" {
  var from = Sender.new(16, stream: 1)
  var packets = heard(edit from, "he is ~guilty")
  say(edit from, "of internationalisation < < <")
  packets.append(pause(edit from))
  expect screen_after(packets) == "he is" and not ever_shows(packets, "guilty")
}

// This fills a packet, so it's never repeated, and nothing is repeated beside it.
const full: Text = "a".repeat(25)

test "nor is it shown if its correction is in a later loss that can't be repaired" {
  var from = Sender.new(16, stream: 1)
  packets = heard(edit from, "he is ~guilty {full} ~< ~< ~{full}") + pause(edit from)
  expect screen_after(packets) == "he is [...] {full} [...]" and not ever_shows(packets, "guilty")
}

test "a repair fills the gaps that the loss caused" {
  text = each(
    "Mayor ~Okafor said that Okafor will stay",
    "we ~thank you all ~very much",
    "~Lindqvist Lindqvist ~the ~prime minister said Lindqvist",
  )

  expect screen_after_pause(text) == text.replace("~", "")
}

test "a loss is repaired whole or not at all" {
  expect screen_after_pause("he is ~not ~{full} ~at all") == "he is [...] all"
}

test "so a long name that's lost with a correction leaves the withdrawn word up" {
  var from = Sender.new(16, stream: 1)
  var packets = spoken(edit from, "he is guilty < Oxlade-Chamberlain says") + pause(edit from)
  packets.remove_range(3, 5)
  expect screen_after(packets) == "he is guilty [...] [?] says"
}

test "a repair keeps a name that a late viewer has learned since the loss" {
  var from = Sender.new(16, stream: 1), viewer = Viewer {}
  _ = spoken(edit from, "Okafor " + "the ".repeat(each(20..28)))

  // These leave room for the name but not for the lost word, which has to wait for the pause.
  word = "a".repeat(17)
  _ = viewer.hear(heard(edit from, "{full} ~{word} levee levee levee levee"))
  from.say("Okafor")
  _ = viewer.hear(heard(edit from, "levee"))
  expect viewer.screen.text() == "[...] {full} [...] levee levee levee levee Okafor levee"
  _ = viewer.hear(pause(edit from))
  expect viewer.screen.text() == "[...] {full} {word} levee levee levee levee Okafor levee"
}

const sixteen =
  "one two three four five six seven eight nine ten eleven twelve thirteen fourteen fifteen sixteen"

test "16 updates are repaired however long the pause has been, and 17 aren't" {
  (missed, screen) = each((sixteen, sixteen), ("zero {sixteen}", "[...]"))
  var from = Sender.new(16, stream: 1)
  packets = spoken(edit from, "good evening")
  _ = spoken(edit from, missed) + pause(edit from, 1000)
  expect screen_after(packets + pause(edit from)) == "good evening {screen}"
}

test "any 50 packets of a pause repair all that was missed of the latest 16 updates" {
  var rng = random.new(each(0..40))
  var passage = Passage(each(9, 10, 11, 13, 16, 23, 64), edit rng)
  _ = pause(edit passage.sender, rng.below(100))
  quiet = pause(edit passage.sender, 50)
  expect transcript_after(passage.heard + quiet).items == transcript_after(passage.packets).items
}

test "a loss that can't be repaired doesn't stop a later one" {
  var from = Sender.new(16, stream: 1)
  first = heard(edit from, "good evening {"~the ".repeat(1000)} Okafor resigns") + pause(edit from)
  expect screen_after(first + heard(edit from, "and ~thank you") + pause(edit from))
    == "good evening [...] Okafor resigns and thank you"
}

test "that holds if the two show as one, and a repaired correction stops at the first" {
  var from = Sender.new(16, stream: 1)
  first = heard(edit from, "he is not ~{full}") + pause(edit from)
  expect screen_after(first + heard(edit from, "~< ~here") + pause(edit from))
    == "he is not [...] here"
}

test "a change of stream is never repaired, but a later loss is" {
  var first = Sender.new(16, stream: 1), second = Sender.new(16, stream: 2)
  packets =
    heard(edit first, "he is not") + heard(edit second, "~and ~now ~sport < weather ~is next")
  expect screen_after(packets + pause(edit second)) == "he is not [...] weather is next"
}

test "a new sender's repeats repair neither the change nor the old one's loss" {
  var first = Sender.new(16, stream: 1), second = Sender.new(16, each(1, 2))
  packets = heard(edit first, "he is ~not {full}") + heard(edit second, "~and now the ~good news")
  expect screen_after(packets + pause(edit second)) == "he is [...] {full} [...] now the good news"
}

test "in speech, nine losses in ten are repaired within six packets" {
  set_time_limit(120s)
  var from = Sender.new(16, stream: 1), rng = random.new(1), lost_count = 0, repaired_count = 0
  var earlier = Receiver.new()

  // Eight days on, the header is three bytes longer.
  for _ in 0..each(0, 1 << 21) { from.say("the") }
  while from.has_live_text() { _ = earlier.receive(from.next_packet()) }
  packets = spoken(edit from, bulletin)
  for _ in 0..400 {
    var viewer = Viewer { receiver: earlier }, open = List<Int>()
    for index, packet in packets {
      if index < packets.size - 6 and rng.below(20) == 0 {
        open.push(index)
        lost_count += 1
      } else if viewer.hear([packet]).last() is some(:repair(repair)) {
        // Each packet has one word, so this shows how far back the repair goes.
        first = index + 1 - repair.added.size
        repaired_count += open.count(lost => lost >= max(first, index - 6))
        open.retain(lost => lost < first)
      }
    }
  }

  expect lost_count > 4000 and 10 * repaired_count >= 9 * lost_count
}
