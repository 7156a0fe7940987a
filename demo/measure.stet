// Sends the words on standard input through a sender and a receiver, one at a time, and reports
// their size and the time that they took.
import captions { Event, Receiver, Sender }
import io

fn main() -> u8 {
  input = io.read_stdin().utf8_lossy()
  words = input.words().list()
  if words.is_empty() {
    Log.line("there are no words on standard input")
    return 1
  }

  var sender = Sender.new(16, stream: 1), receiver = Receiver.new(), live_bytes = 0
  start = Clock.monotonic()
  for word in words {
    sender.say(word)
    live_bytes += sender.backlog()
    var events = List<Event>()
    while sender.has_live_text() { events.append(receiver.receive(sender.next_packet())) }
    if events != [:word(word)] { panic("a word was received wrongly") }
  }

  elapsed = Clock.monotonic() - start
  Console.print("{words.size} words, at {elapsed / words.size} each")
  Console.print("plain text: {per_word(words.sum(word => word.size + 1), words.size)}")
  Console.print("coded, without packet headers: {per_word(live_bytes, words.size)}")
  0
}

fn per_word(bytes: Int, word_count: Int) -> Text {
  "{(F64(bytes) / F64(word_count)).to_fixed(2)} bytes a word"
}
