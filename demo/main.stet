// Sends a short bulletin over a channel of 16-byte packets, and shows what three viewers read.
import captions { Receiver, Sender, Transcript }

// A "<" is where the captioner takes a word back.
const bulletin = """
  Good evening. Mayor Okafor says heavy rain has closed the bridge at Lindqvist Park.
  The river rose nine < five feet last night, and Okafor has asked people to stay home.
  Lindqvist Park will open again next week.
  """

type Viewer {
  title: Text,
  missed_packets: List<Int>,
  receiver: Receiver = Receiver.new(),
  screen: Transcript = Transcript.new(),
  // How the screen ended, before and after each repair.
  repairs: List<Text> = [],
}

fn Viewer.hear(edit self, packet: [u8]) {
  for event in @receiver.receive(packet) {
    before = @last_words()
    @screen.apply(event)
    if event is :repair(_) { @repairs.push("{before} -> {@last_words()}") }
  }
}

fn Viewer.last_words(self) -> Text { @screen.text().words().list().last_items(6).join(" ") }

fn main() {
  var sender = Sender.new(16, stream: 1)
  var viewers = [
    Viewer { title: "From the start", missed_packets: [] },
    Viewer { title: "Joined late", missed_packets: List.filled_by(15, index => index) },
    Viewer { title: "Lost three packets", missed_packets: [3, 18, 21] },
  ]

  for index, word in bulletin.words().list() {
    if word == "<" { sender.take_back() } else { sender.say(word) }
    packet = sender.next_packet()
    for edit viewer in viewers {
      if viewer.missed_packets.has(index) { continue }
      viewer.hear(packet)
    }
  }

  for viewer in viewers {
    Console.print("{viewer.title}:\n  {viewer.screen.text()}")
    for repair in viewer.repairs { Console.print("  Repaired: {repair}") }
  }
}
