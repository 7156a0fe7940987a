// One receiver hears several senders, as it does after a restart or a cut to a standby.
import captions { Damaged, Event, Item, Receiver, Sender, StreamNumber }
import ./helpers { Viewer, burst, pause, say_drawn, screen_after, spoken, words }

test "a new sender's words and corrections aren't mixed up with the old one's" {
  (before, missed, after, screen) = each(
    ("Okafor arrested", "Lindqvist wins", "Lindqvist smiles", "[...] [?] smiles"),
    ("Okafor arrested", "Lindqvist wins the vote and", "Lindqvist smiles", "[...] [?] smiles"),
    ("thank", "good", "evening", "[...] [?]"),
    ("he is not", "and now sport", "< weather", "[...] weather"),
  )

  (old_stream, new_stream) = each((1, 2), (0, 255))
  var first = Sender.new(16, old_stream), second = Sender.new(16, new_stream)
  _ = spoken(edit second, missed)
  expect screen_after(spoken(edit first, before) + spoken(edit second, after))
    == "{before} {screen}"
}

test "a new receiver reports a loss only if it missed some of its first stream" {
  var from = Sender.new(16, each(0, 7, 255)), viewer = Viewer {}
  packets = spoken(edit from, "Mayor Okafor resigns < returns.")
  expect not viewer.hear(packets).has(:lost)
  expect viewer.screen.text() == "Mayor Okafor returns."

  var late = Viewer {}
  expect late.hear(packets[1..]).first() == Event.lost
  expect late.screen.text() == "Mayor Okafor returns."
}

test "a new sender that's heard from its start is read whole, even if it has the same number" {
  var first = Sender.new(16, stream: 1), second = Sender.new(16, each(2, 1))
  expect screen_after(spoken(edit first, "good night") + spoken(edit second, "hello again"))
    == "good night [...] hello again"
}

test "a receiver follows a sender that has started again with the same stream number" {
  var first = Sender.new(16, stream: 1), second = Sender.new(16, stream: 1), viewer = Viewer {}
  _ = viewer.hear(spoken(edit first, "the heavy"))
  expect viewer.hear(spoken(edit second, "a prime minister"))
    == [Event.lost] + words("a prime minister")
}

test "a new sender's names aren't mistaken for the old one's" {
  var first = Sender.new(16, stream: 1), second = Sender.new(16, stream: 1), viewer = Viewer {}
  _ = viewer.hear(spoken(edit first, "Okafor is here"))
  expect viewer.hear(spoken(edit second, "Lindqvist Lindqvist")[1..]) == [:lost, :gap]
}

test "going back to an earlier stream is one more change" {
  var first = Sender.new(16, stream: 1), second = Sender.new(16, stream: 2)
  before = spoken(edit first, "Okafor arrested") + spoken(edit second, "Lindqvist wins")
  expect screen_after(before + spoken(edit first, "Okafor smiles"))
    == "Okafor arrested [...] Lindqvist wins [...] [?] smiles"
}

test "a stray packet from another stream leaves a withdrawn word up" {
  var first = Sender.new(16, stream: 1), second = Sender.new(16, stream: 2)
  before = spoken(edit first, "he is guilty") + [second.next_packet()]
  expect screen_after(before + spoken(edit first, "< innocent") + pause(edit first))
    == "he is guilty [...] innocent"
}

test "a new stream's names are learned from packets with no text" {
  var first = Sender.new(16, stream: 1), second = Sender.new(16, stream: 2)
  _ = spoken(edit second, "Lindqvist wins")
  before = spoken(edit first, "Okafor arrested") + pause(edit second, 10)
  expect screen_after(before + spoken(edit second, "Lindqvist smiles"))
    == "Okafor arrested [...] Lindqvist smiles"
}

test "the pieces of two streams' words are never joined" {
  var first = Sender.new(16, stream: 1), second = Sender.new(16, stream: 2)
  start = burst(edit first, "a".repeat(60))[..1]
  expect screen_after(start + burst(edit second, "e".repeat(60))[1..]) == "[...] [?]"
}

test "a packet that can't be read doesn't change which stream is followed" {
  var first = Sender.new(16, stream: 1), second = Sender.new(16, stream: 2), viewer = Viewer {}
  cut_short = copy spoken(edit second, "Lindqvist")[0][..7]
  for text in ["Okafor arrested", "Okafor smiles"] {
    expect viewer.receiver.receive(cut_short) fails Damaged { offset: 2 }
    expect not viewer.hear(spoken(edit first, text)).has(:lost)
  }

  expect viewer.screen.text() == "Okafor arrested Okafor smiles"
}

// A sender, with a plain list of its unsent updates and a receiver that gets all of its packets.
type Station { sender: Sender, updates: List<Event> = [], monitor: Receiver = Receiver.new() }

// Returns the next packet, and the updates that it completes.
fn Station.send(edit self) -> (List<u8>, List<Event>) {
  packet = @sender.next_packet()
  later = @updates.split_off(@monitor.receive(packet).size)
  (packet, replace(edit @updates, later))
}

const phrases: List<Text> = [
  "",
  "<",
  "< <",
  "#",
  "thank you",
  "good",
  "evening",
  "Okafor",
  "Lindqvist",
  "Llanfairpwllgwyngyll",
  "pneumonoultramicroscopic",
]

fn live_events(events: [Event]) -> List<Event> {
  events.filter(event => event is :word(_) | :gap | :take_back)
}

type Source = main | restarted | standby
data Turn { source: Source, phrase: u8, is_lost: Bool }

test "however senders are interleaved, each word and correction is its own sender's" (
  turns: List<Turn>,
  first_stream: u8,
  extra: u8,
) {
  var stations = [u8(0), 1, 128].map(offset => Station {
    sender: Sender.new(9 + Int(extra) % 24, first_stream +% offset),
  })

  // The newcomer came from a silent stream at the last change, when the screen showed `earlier`.
  var viewer = Viewer {}, followed: Source? = none
  var newcomer = Receiver.new(), earlier = List<Item>()
  for turn in turns {
    edit station = stations[Int(turn.source)]
    station.updates.append(say_drawn(edit station.sender, phrases[Int(turn.phrase) % phrases.size]))
    (packet, sent) = station.send()
    if turn.is_lost { continue }
    if packet.all(byte => byte == 0) {
      expect viewer.hear([packet]) == []
      continue
    }

    is_change = followed is some(last) and last != turn.source
    followed = turn.source
    if is_change {
      newcomer = Receiver.new()
      _ = newcomer.receive([first_stream +% 2, 1])
      earlier = viewer.screen.items
    }

    events = viewer.hear([packet])
    seen = live_events(events)
    expect seen.size == sent.size
    for i, event in seen {
      expect event == sent[i] or (event is :gap and sent[i] is :word(_))
    }

    expect viewer.screen.items.first_items(earlier.size) == earlier

    expect events == newcomer.receive(packet)
    if is_change {
      var joiner = Receiver.new()
      expect events == [Event.lost] + live_events(joiner.receive(packet))
    }
  }
}
