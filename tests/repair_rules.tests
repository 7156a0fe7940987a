// Checks a viewer's screen after every packet, against a plain list of the words that are left.
import captions { Item, Receiver, Sender }
import random
import ./helpers { Viewer, say_drawn }

// A word's id is its place among all those that were sent. A loss has none.
data Shown { item: Item, id: Size? }

type Program {
  packet_size: Int,
  sender: Sender,
  // What's been sent, by a receiver that gets every packet, and the ids that weren't taken back.
  monitor: Receiver = Receiver.new(),
  words: List<Text> = [],
  left: List<Size> = [],
  viewer: Viewer = Viewer {},
  shown: List<Shown> = [],
}

fn Program.new(packet_size: Int) -> Program {
  Program { packet_size, sender: Sender.new(packet_size, stream: 1) }
}

fn Program.next_packet(edit self) -> List<u8> {
  packet = @sender.next_packet()
  expect packet.size <= @packet_size
  for event in @monitor.receive(packet) {
    if event is :word(text) {
      @left.push(@words.size)
      @words.push(text)
    } else {
      expect event is :take_back
      _ = @left.pop()
    }
  }

  packet
}

fn Program.deliver(edit self, packet: [u8]) {
  events = @viewer.hear([copy packet])
  if events.any(event => event is :repair(_)) { expect not @sender.has_live_text() }

  // Up to the last loss, the screen is as it was. After that it has the last words that are left.
  items = @viewer.screen.items
  var shown = List<Shown>()
  if items.find_last_where(item => item is :lost) is some(at) {
    shown = @shown[..at] + [Shown { item: :lost, id: none }]
    expect shown.map(each => each.item) == items[..at + 1]
  } else {
    expect items.size == @left.size
  }

  for id in @left[@left.size - (items.size - shown.size)..] {
    item = items[shown.size]
    expect item is :gap or item == :word(@words[id])
    shown.push(Shown { item, id })
  }

  // Each word is there once and in its place, and none has gone unless it was taken back.
  ids = shown.filter_map(each => each.id)
  for at in 1..ids.size { expect ids[at - 1] < ids[at] }
  for at, each in @shown {
    if shown.get(at) != each and each.item is :word(_) and each.id is some(id) and @left.has(id) {
      expect shown.has(each)
    }
  }

  @shown = shown
}

const phrases: List<Text> = [
  "",
  "<",
  "< < <",
  "the",
  "still",
  "thank you",
  "Heavy rain,",
  "Okafor",
  "Lindqvist's",
  "Xu",
  "levee",
  "reconsideration",
  "pneumonoultramicroscopic",
]

data Step { phrase: u8, is_lost: Bool, starts_story: Bool }

fn Program.run(edit self, step: Step) {
  if step.starts_story { @sender.new_story() }
  _ = say_drawn(edit @sender, phrases[Int(step.phrase) % phrases.size])
  packet = @next_packet()
  if not step.is_lost { @deliver(packet) }
}

test "whatever is lost, a repair only puts the screen right" (steps: List<Step>, extra: u8) {
  var program = Program(9 + Int(extra) % 24)
  for step in steps { program.run(step) }
  for _ in 0..50 { program.deliver(program.next_packet()) }
}

test "that holds in a long program, with few losses or many" {
  var program = Program(each(9, 12, 16, 40)), rng = random.new(1)
  odds = each(2, 5, 20)
  has_stories = each(false, true)
  for _ in 0..500 {
    starts_story = has_stories and rng.below(15) == 0
    program.run(Step { phrase: u8(rng.below(256)), is_lost: rng.below(odds) == 0, starts_story })
  }
}
