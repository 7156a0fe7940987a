// What the tests of whole streams share. It imports the package by its path, which a test has to do
// if it also needs a private module.
import ../captions { Event, NothingToTakeBack, Receiver, Sender, Transcript }
import ../wire

const bulletin_file: [u8] = embed "bulletin.txt"
pub const bulletin: Text = bulletin_file.utf8_lossy()

pub fn roster(title: Str) -> Text { List.filled_by(32, n => "{title}{n + 1} ").join("") }

pub const the_match: Text = roster("Player").repeat(8)

// In a script, a "<" is a correction. A "#" starts a story, which gives no event.
fn event_of(word: Str) -> Event? {
  match word {
    "<" => :take_back
    "#" => none
    else => :word(word)
  }
}

// The events that a script gives a viewer who misses nothing.
pub fn words(script: Str) -> List<Event> { script.words().filter_map(word => event_of(word)) }

// Makes the script's calls, and sends nothing. It fails if a correction is refused.
pub fn say(edit from: Sender, script: Str) {
  for word in script.words() {
    match event_of(word) {
      some(:take_back) => from.take_back()
      some(_) => from.say(word)
      none => from.new_story()
    }
  }
}

// A script that's drawn at random may take back more than it has said. This skips the corrections
// that are refused, and returns the events of the rest.
pub fn say_drawn(edit from: Sender, script: Str) -> List<Event> {
  var events = List<Event>()
  for word in script.words() {
    say(edit from, word) catch NothingToTakeBack(_) { continue }
    events.append(words(word))
  }

  events
}

// Sends packets until no live text is waiting.
pub fn drain(edit from: Sender) -> List<List<u8>> {
  var packets = List<List<u8>>()
  while from.has_live_text() { packets.push(from.next_packet()) }
  packets
}

// Says the whole script before it sends any of it.
pub fn burst(edit from: Sender, script: Str) -> List<List<u8>> {
  say(edit from, script)
  drain(edit from)
}

// Sends a packet after each word, correction or new story.
pub fn spoken(edit from: Sender, script: Str) -> List<List<u8>> {
  script.words().map(word => {
    say(edit from, word)
    from.next_packet()
  })
}

// The same for a viewer who gets every packet, but it returns how many bytes each word took.
pub fn sizes(edit from: Sender, edit viewer: Viewer, script: Str) -> List<Int> {
  script.words().map(word => {
    say(edit from, word)
    size = from.backlog()
    expect viewer.hear([from.next_packet()]) == words(word)
    size
  })
}

pub fn pause(edit from: Sender, length: Size = 50) -> List<List<u8>> {
  List.filled_by(length, _ => from.next_packet())
}

// Removes the refreshes and repeats, as if the channel had had no room for them.
pub fn live_only(packets: [List<u8>]) -> List<List<u8>> {
  packets.map(bytes => {
    packet = wire.parse(bytes)
    wire.header(packet.stream, packet.number)
      + packet.records.flat_map(record => wire.encode(record))
  })
}

pub data Viewer { receiver: Receiver = Receiver.new(), screen: Transcript = Transcript.new() }

pub fn Viewer.hear(edit self, packets: [List<u8>]) -> List<Event> {
  events = packets.flat_map(packet => @receiver.receive(packet))
  for event in events { @screen.apply(event) }
  events
}

pub fn transcript_after(packets: [List<u8>]) -> Transcript {
  var viewer = Viewer {}
  _ = viewer.hear(packets)
  viewer.screen
}

pub fn screen_after(packets: [List<u8>]) -> Text { transcript_after(packets).text() }
