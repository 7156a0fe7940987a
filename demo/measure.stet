// Sends the words on standard input through a sender and a receiver, one at a time, and reports
// their size and the time that they took. Then it sends them again with scattered losses and with
// outages, on a new stream and on older ones.
import captions { Event, Item, Receiver, Sender, Transcript }
import io
import random

// The header grows at each of these counts of records.
table Age | record_count: Size | title: Str {
  new     | 0                  | "on a new stream"
  minutes | 16_384             | "after 90 minutes"
  days    | 2_097_152          | "after eight days"
}

// A sender, and a receiver that has had all of its packets.
data Link { sender: Sender, receiver: Receiver }

fn Link.new(age: Age) -> Link {
  var sender = Sender.new(16, stream: 1), receiver = Receiver.new()
  for _ in 0..age.record_count {
    sender.say("the")
    _ = receiver.receive(sender.next_packet())
  }

  Link { sender, receiver }
}

fn main() -> u8 {
  input = io.read_stdin().utf8_lossy()
  words = input.words().list()
  if words.is_empty() {
    Log.line("there are no words on standard input")
    return 1
  }

  var sender = Sender.new(16, stream: 1), receiver = Receiver.new(), live_bytes = 0
  start = Clock.monotonic()
  for word in words {
    sender.say(word)
    live_bytes += sender.backlog()
    var events = List<Event>()
    while sender.has_live_text() { events.append(receiver.receive(sender.next_packet())) }
    if events != [:word(word)] { panic("a word was received wrongly") }
  }

  elapsed = Clock.monotonic() - start
  Console.print("{words.size} words, at {elapsed / words.size} each")
  Console.print("plain text: {per_word(words.sum(word => word.size + 1), words.size)}")
  Console.print("coded, without packet headers: {per_word(live_bytes, words.size)}")

  for age in Age.all {
    link = Link(age)
    (lost_count, repaired_count) = count_repairs(link, words)
    Console.print("{age.title}:")
    Console.print("  repaired within six packets: {repaired_count} of {lost_count} lost words")
    kept = List.filled_by(8, n => count_kept(link, words, outage: n + 1))
    Console.print("  withdrawn words of 200 that outages of 1 to 8 packets left up: {kept}")
  }

  0
}

// A short text is sent many times, each from the start, so that there are enough losses to count.
fn count_repairs(start: Link, words: [Str]) -> (Int, Int) {
  var rng = random.new(1), lost_count = 0, repaired_count = 0
  for _ in 0..200_000.ceil_div(words.size) {
    var sender = copy start.sender, receiver = copy start.receiver, packet_count = 0

    // This has the position of each word that's still missing, and of its first lost packet.
    var open = Map<Int, Int>()
    for position, word in words {
      sender.say(word)
      while sender.has_live_text() {
        packet = sender.next_packet()
        packet_count += 1
        if position < words.size - 6 and rng.below(20) == 0 {
          if not open.has(position) {
            open[position] = packet_count
            lost_count += 1
          }
        } else if receiver.receive(packet).last() is some(:repair(repair)) {
          for repaired in position + 1 - repair.added.size..=position {
            if open.swap_remove(repaired) is some(lost_at) and packet_count - lost_at <= 6 {
              repaired_count += 1
            }
          }
        }
      }
    }
  }

  (lost_count, repaired_count)
}

// Takes a word back at each of the text's first 200 places, loses that many packets from the
// correction on, and returns how often the word stays.
fn count_kept(start: Link, words: [Str], outage: Size) -> Int {
  speech = List.filled_by(250, at => words[at % words.size])
  var kept_count = 0
  for place in 0..200 {
    var sender = copy start.sender, receiver = copy start.receiver, screen = Transcript.new()
    before = spoken(edit sender, speech[..place]) + spoken(edit sender, ["he", "is", "guilty"])
    sender.take_back()
    var after: List<List<u8>> = [sender.next_packet()]
    after.append(spoken(edit sender, ["innocent"]))
    after.append(spoken(edit sender, speech[place..place + 50]))
    for packet in before + after[outage..] {
      for event in receiver.receive(packet) { screen.apply(event) }
    }

    if screen.items[place + 2] == Item.word("guilty") { kept_count += 1 }
  }

  kept_count
}

fn spoken(edit sender: Sender, words: [Str]) -> List<List<u8>> {
  var packets = List<List<u8>>()
  for word in words {
    sender.say(word)
    while sender.has_live_text() { packets.push(sender.next_packet()) }
  }

  packets
}

fn per_word(bytes: Int, word_count: Int) -> Text {
  "{(F64(bytes) / F64(word_count)).to_fixed(2)} bytes a word"
}
