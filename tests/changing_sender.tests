// One receiver hears several senders, as it does after a restart or a cut to a standby.
import captions { Event, Receiver, Sender, Transcript }

type Viewer { receiver: Receiver = Receiver.new(), screen: Transcript = Transcript.new() }

fn Viewer.hear(edit self, packets: [List<u8>]) -> List<Event> {
  events = packets.flat_map(packet => @receiver.receive(packet))
  for event in events { @screen.apply(event) }
  events
}

fn screen_after(packets: [List<u8>]) -> Text {
  var viewer = Viewer {}
  _ = viewer.hear(packets)
  viewer.screen.text()
}

// Sends each update in a packet of its own. A "<" is a correction.
fn spoken(edit from: Sender, text: Str) -> List<List<u8>> {
  text.words().map(word => {
    if word == "<" { from.take_back() } else { from.say(word) }
    from.next_packet()
  })
}

test "a new sender's words and corrections aren't mixed up with the old one's" {
  (before, missed, after, screen) = each(
    ("Okafor arrested", "Lindqvist wins", "Lindqvist smiles", "[...] [?] smiles"),
    ("Okafor arrested", "Lindqvist wins the vote and", "Lindqvist smiles", "[...] [?] smiles"),
    ("thank", "good", "evening", "[...] [?]"),
    ("he is not", "and now sport", "< weather", "[...] weather"),
  )

  var first = Sender.new(16, stream: 1), second = Sender.new(16, stream: 2)
  _ = spoken(edit second, missed)
  expect screen_after(spoken(edit first, before) + spoken(edit second, after))
    == "{before} {screen}"
}
