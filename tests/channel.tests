// Runs whole programs over a channel that loses packets, and compares what's received with a plain
// list of what the captioner did.
import captions { Event, Receiver, Sender, Transcript }
import random

type Studio {
  packet_size: Int,
  sender: Sender,
  // Every update so far, and the words that they leave.
  updates: List<Event> = [],
  words: List<Text> = [],
  // One viewer gets every packet, and has had this many updates. The other misses some packets.
  steady: Receiver = Receiver.new(),
  steady_count: Int = 0,
  screen: Transcript = Transcript.new(),
  patchy: Receiver = Receiver.new(),
  has_missed_updates: Bool = false,
}

fn Studio.new(packet_size: Int) -> Studio {
  Studio { packet_size, sender: Sender.new(packet_size, stream: 1) }
}

fn Studio.say(edit self, word: Str) {
  @sender.say(word)
  @updates.push(:word(word))
  @words.push(word)
}

fn Studio.take_back(edit self) {
  if @words.pop() is none {
    expect @sender.take_back() fails _
    return
  }

  @sender.take_back()
  @updates.push(:take_back)
}

fn Studio.rejoin(edit self) {
  @patchy = Receiver.new()
  @has_missed_updates = @steady_count > 0
}

fn Studio.send(edit self, is_lost: Bool) {
  packet = @sender.next_packet()
  expect packet.size <= @packet_size

  sent = @steady.receive(packet)
  expect sent == @updates[@steady_count..@steady_count + sent.size]
  @steady_count += sent.size
  for event in sent { @screen.apply(event) }
  expect @sender.has_live_text() or @steady_count == @updates.size

  if is_lost {
    @has_missed_updates = @has_missed_updates or not sent.is_empty()
    return
  }

  // The patchy viewer is told of any loss, and then gets each update or a gap in its place.
  var seen = @patchy.receive(packet)
  if @has_missed_updates { expect seen.first() is some(:lost) }
  if seen.first() is some(:lost) { seen.remove(0) }
  @has_missed_updates = false

  // A repair ends the screen with the words that are left now, or gaps in their places.
  if seen.last() is some(:repair(repair)) {
    left = @words[@words.size - repair.added.size..]
    for i, item in repair.added { expect item is :gap or item == :word(left[i]) }
    _ = seen.pop()
  }

  expect seen.size == sent.size
  for i, event in seen {
    expect event == sent[i] or (event is :gap and sent[i] is :word(_))
  }
}

fn Studio.finish(edit self) {
  while @sender.has_live_text() { @send(false) }
  expect @screen.text() == @words.join(" ")
}

// After a pause with no losses, the patchy viewer has every name that the sender may refer to.
fn Studio.expect_caught_up(edit self, names: [Text]) {
  for _ in 0..256 { @send(false) }
  for name in names { @sender.say(name) }
  var seen = List<Event>()
  while @sender.has_live_text() { seen.append(@patchy.receive(@sender.next_packet())) }
  expect seen == names.map(name => Event.word(name))
}

const phrases: List<Text> = [
  "the prime minister said",
  "Heavy rain, heavy SNOW.",
  "still still still",
  "Okafor",
  "Okafor's",
  "OKAFOR",
  "Zoë,",
  "Llanfairpwllgwyngyll!",
  "levee",
]

type Step = phrase(u8) | say(Text) | take_back | new_story | send | lose | rejoin

test "any short program is received exactly, or with gaps" (steps: List<Step>, extra: u8) {
  var studio = Studio(9 + Int(extra) % 24)
  for step in steps {
    match step {
      :phrase(pick) => for word in phrases[Int(pick) % phrases.size].words() { studio.say(word) }
      :say(word) => studio.say(word)
      :take_back => studio.take_back()
      :new_story => studio.sender.new_story()
      :send => studio.send(false)
      :lose => studio.send(true)
      :rejoin => studio.rejoin()
    }
  }

  studio.finish()
  studio.expect_caught_up(["Okafor", "OKAFOR", "Zoë", "Llanfairpwllgwyngyll"])
}

// Generated programs are short, so this one runs for long enough to have long outages, and far more
// names than a table could hold.
test "a long program with outages is received exactly, or with gaps" {
  set_time_limit(120s)
  var studio = Studio(each(9, 13, 41)), rng = random.new(each(1, 2)), outage = 0
  story_length = each(none, some(40), some(1500))
  for _ in 0..6000 {
    if story_length is some(length) and rng.below(length) == 0 { studio.sender.new_story() }
    match rng.below(10) {
      0 => studio.take_back()
      1..=3 => studio.say("N{rng.below(1 + rng.below(150))}")
      4..=6 => for word in phrases[rng.below(phrases.size)].words() { studio.say(word) }
      else => {}
    }

    if outage == 0 and rng.below(20) == 0 { outage = 1 + rng.below(1 << rng.below(10)) }
    studio.send(outage > 0)
    outage = max(outage - 1, 0)
  }

  studio.finish()
  studio.expect_caught_up(List.filled_by(150, n => "N{n}"))
}

// At record 16,384 the header takes a fourth byte, and "Okafor" no longer fits in a refresh.
test "a late viewer catches up as the header grows" {
  var studio = Studio(12)
  for _ in 0..each(130, 164, 166) {
    studio.say("Okafor")
    for _ in 0..99 { studio.say("the") }
  }

  studio.finish()
  studio.rejoin()
  studio.expect_caught_up(["Okafor"])
}
