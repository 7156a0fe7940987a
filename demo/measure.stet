// Sends the words on standard input through a sender and a receiver, one at a time, and reports
// their size and the time that they took. Then it sends them again, losing one packet in 20.
import captions { Event, Receiver, Sender }
import io
import random

fn main() -> u8 {
  input = io.read_stdin().utf8_lossy()
  words = input.words().list()
  if words.is_empty() {
    Log.line("there are no words on standard input")
    return 1
  }

  var sender = Sender.new(16, stream: 1), receiver = Receiver.new(), live_bytes = 0
  start = Clock.monotonic()
  for word in words {
    sender.say(word)
    live_bytes += sender.backlog()
    var events = List<Event>()
    while sender.has_live_text() { events.append(receiver.receive(sender.next_packet())) }
    if events != [:word(word)] { panic("a word was received wrongly") }
  }

  elapsed = Clock.monotonic() - start
  Console.print("{words.size} words, at {elapsed / words.size} each")
  Console.print("plain text: {per_word(words.sum(word => word.size + 1), words.size)}")
  Console.print("coded, without packet headers: {per_word(live_bytes, words.size)}")

  (lost_count, repaired_count) = count_repairs(words)
  Console.print("repaired within six packets: {repaired_count} of {lost_count} lost words")
  0
}

// A short text is sent many times, each by a new sender, so that there are enough losses to count.
fn count_repairs(words: [Str]) -> (Int, Int) {
  var rng = random.new(1), lost_count = 0, repaired_count = 0
  for _ in 0..200_000.ceil_div(words.size) {
    var sender = Sender.new(16, stream: 1), receiver = Receiver.new(), packet_count = 0

    // This has the position of each word that's still missing, and of its first lost packet.
    var open = Map<Int, Int>()
    for position, word in words {
      sender.say(word)
      while sender.has_live_text() {
        packet = sender.next_packet()
        packet_count += 1
        if position < words.size - 6 and rng.below(20) == 0 {
          if not open.has(position) {
            open[position] = packet_count
            lost_count += 1
          }
        } else if receiver.receive(packet).last() is some(:repair(repair)) {
          for repaired in position + 1 - repair.added.size..=position {
            if open.swap_remove(repaired) is some(lost_at) and packet_count - lost_at <= 6 {
              repaired_count += 1
            }
          }
        }
      }
    }
  }

  (lost_count, repaired_count)
}

fn per_word(bytes: Int, word_count: Int) -> Text {
  "{(F64(bytes) / F64(word_count)).to_fixed(2)} bytes a word"
}
