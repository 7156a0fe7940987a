import captions { Event, Receiver, Sender, Transcript }

const bulletin_file: [u8] = embed "bulletin.txt"
pub const bulletin: Text = bulletin_file.utf8_lossy()

pub data Viewer { receiver: Receiver = Receiver.new(), screen: Transcript = Transcript.new() }

pub fn Viewer.hear(edit self, packets: [List<u8>]) -> List<Event> {
  events = packets.flat_map(packet => @receiver.receive(packet))
  for event in events { @screen.apply(event) }
  events
}

pub fn screen_after(packets: [List<u8>]) -> Text {
  var viewer = Viewer {}
  _ = viewer.hear(packets)
  viewer.screen.text()
}

// A "<" is a correction, and a "#" starts a story.
pub fn make(edit from: Sender, word: Str) {
  match word {
    "<" => from.take_back()
    "#" => from.new_story()
    else => from.say(word)
  }
}

// Sends a packet after each word, correction or new story.
pub fn spoken(edit from: Sender, text: Str) -> List<List<u8>> {
  text.words().map(word => {
    make(edit from, word)
    from.next_packet()
  })
}

pub fn pause(edit from: Sender, length: Size = 50) -> List<List<u8>> {
  List.filled_by(length, _ => from.next_packet())
}

pub fn roster(title: Str) -> Text { List.filled_by(32, n => "{title}{n + 1} ").join("") }

pub const the_match: Text = roster("Player").repeat(8)

pub fn words(text: Str) -> List<Event> {
  text.words().filter(word => word != "#").map(word => Event.word(word))
}

// Sends a packet after each word, and returns how many bytes each took.
pub fn sizes(edit from: Sender, edit viewer: Viewer, text: Str) -> List<Int> {
  text.words().map(word => {
    make(edit from, word)
    size = from.backlog()
    expect viewer.hear([from.next_packet()]) == words(word)
    size
  })
}
