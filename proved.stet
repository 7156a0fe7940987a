// The rules, proved of the calls that a user makes. This file is only here for its proofs.
//
// A Broadcast joins a real Sender to two real Receivers, and has a method for each thing that can
// happen on air. Its claims hold after any series of those. Other senders appear only as bytes that
// don't have this one's stream number, so the claims hold for each of any number of senders.
//
// A Viewer is a real Receiver and its Transcript. Its claims hold whatever bytes it's given.
import ./decoder { Decoder, Event }
import ./encoder { PacketSize }
import ./history
import ./receiver { Receiver }
import ./replay
import ./sender { Sender }
import ./transcript { Item, Transcript }
import ./truth
import ./wire { StreamNumber }

part proofs/proved

pub type Broadcast {
  // The size and the number that the caller asked for.
  packet_size: PacketSize,
  stream: StreamNumber,
  sender: Sender,
  // Every word and correction that the captioner has made.
  updates: List<Event> = [],
  // This receiver gets every packet, and its events so far have made this screen.
  steady: Receiver = Receiver(),
  received: List<Event> = [],
  screen: Transcript = Transcript(),
  // This one may join late, lose any packets, and hear other streams in between.
  patchy: Receiver = Receiver(),
  patchy_screen: Transcript = Transcript(),
  has_missed_updates: Bool = false,
  is_on_other_stream: Bool = false,
}
  // An unbroken stream gives each update exactly, and lacks only those that are still waiting.
  claim @received.is_prefix_of(@updates)
  claim @sender.has_live_text() or @received == @updates
  claim @screen.items == words_left(@received)
  // Repairs or not, the patchy screen is what comes of applying this stream's updates once each and
  // in order, with a gap for some words and a loss for some updates.
  claim @patchy_screen.items == transcript.drawn(@patchy.history.earlier, @patchy.history.told)
  claim @is_on_other_stream or truth.is_true_account(@sender.sent(), @patchy.history.told)
  // The rest are what the proofs carry from one call to the next.
  claim every update in @updates { update is :word(_) | :take_back }
  claim @sender.updates() == @updates
  claim @sender.packet_size() == @packet_size and @sender.stream == @stream
  claim replay.gives(@sender.aired(), @steady.decoder, @received)
  claim @steady.decoder.agrees_with(@steady.decoder)
  claim @steady.stream is none or @steady.stream == @stream
  claim @is_on_other_stream == (@patchy.stream is some(followed) and followed != @stream)
  claim @is_on_other_stream or @patchy.decoder.agrees_with(@steady.decoder)
  claim @is_on_other_stream or @patchy.agrees_with(@sender.sent())
  claim @steady.history.size() == 0 and @screen.items == transcript.after_all([], @received)
  claim if @has_missed_updates and not @is_on_other_stream {
    @patchy.decoder.number < @steady.decoder.number
  }

// The words that were said and not taken back.
spec fn words_left(updates: [Event]) -> List<Item> {
  claim every item in result { item is :word(_) }

  last = updates.last() else return []
  before = words_left(updates[..updates.size - 1])
  if last is :word(text) { before + [:word(text)] } else { before[..max(before.size - 1, 0)] }
}

pub fn Broadcast.new(packet_size: PacketSize, stream: StreamNumber) -> Broadcast {
  Broadcast { packet_size, stream, sender: Sender(packet_size, stream) }
}

pub fn Broadcast.say(edit self, word: Str) {
  @sender.say(word)
  @updates.push(:word(word))
}

pub fn Broadcast.take_back(edit self) {
  @sender.take_back() catch _ { return }
  @updates.push(:take_back)
}

// It isn't an update, so the claims on Broadcast say that it adds nothing and takes nothing away.
pub fn Broadcast.new_story(edit self) { @sender.new_story() }

pub fn Broadcast.join_late(edit self) {
  proof truth.starts_true(@sender.sent())
  @patchy = Receiver()
  @patchy_screen = Transcript()
  @has_missed_updates = not @received.is_empty()
  @is_on_other_stream = false
}

// The patchy receiver is given a packet of another stream, a blank one or one that can't be read.
pub fn Broadcast.interrupt(edit self, bytes: [u8]) {
  proved require bytes.first() != u8(@stream)

  events = @patchy.receive(bytes) catch _ { return }
  show(edit @patchy_screen, events)
  if not wire.parse(bytes).is_blank() { @is_on_other_stream = true }
}

// Sends a packet, padded with that many zeros, and returns the patchy receiver's events.
pub fn Broadcast.send(edit self, padding: Size, is_lost: Bool) -> List<Event> fails wire.Damaged {
  // Neither receiver refuses a packet.
  claim never fails

  // Before its padding, the packet fits the channel. It says which stream it's from.
  claim wire.packet_bytes(@sender.latest).size <= @packet_size
  claim @sender.latest.stream == @stream

  // Any packet that it hears brings the patchy one back from another stream, except a blank one.
  claim @is_on_other_stream == (old @is_on_other_stream and (is_lost or @sender.latest.is_blank()))

  // The patchy one gets each update that's in the packet, or a gap in place of a word. If it has
  // missed any, or comes from another stream, it's told so first. Only a repair can follow.
  claim if succeeds and not is_lost and not @is_on_other_stream {
    is_told = result.first() is some(:lost)
    live = if result.last() is some(:repair(_)) { result[..result.size - 1] } else { result }
    shown = if is_told { live[1..] } else { live }
    (old @received).is_prefix_of(@received)
      and replay.is_same_or_gaps(shown, @received[old @received.size..])
      and (is_told or not (old @has_missed_updates or old @is_on_other_stream))
  }

  // After its last "[...]", its screen then has the last words that the steady one has.
  claim if succeeds and not is_lost and not @is_on_other_stream {
    truth.is_end_of(truth.since_loss(@patchy_screen.items), @screen.items)
  }

  // A repair adds only the last of the words that the captioner has said and not taken back.
  claim if succeeds and result.last() is some(:repair(repair)) {
    truth.is_end_of(repair.added, words_left(@updates))
  }

  // It undoes no word or correction, so only a true correction can take a word off the screen.
  claim old @is_on_other_stream
    or (@patchy.history.earlier == old @patchy.history.earlier
      and history.keeps_all_shown(old @patchy.history.told, @patchy.history.told))

  spec meant = @steady.decoder
  spec sent_before = @sender.sent()
  packet = @sender.next_packet() + List.filled(padding, u8(0))
  proof {
    prove wire.is_padded(packet, wire.packet_bytes(@sender.latest))
    replay.hear_packet(meant, meant, @sender.latest)
    viewer = if @is_on_other_stream { Decoder() } else { @patchy.decoder }
    replay.hear_packet(viewer, meant, @sender.latest)
    replay.miss_records(viewer, meant, @sender.latest.records)
    stays_right(@patchy, sent_before, @sender.sent())
    prove @patchy.is_ready_for(@sender.latest, @sender.sent())
  }

  events = @steady.receive(packet)
  show(edit @screen, events)
  proof {
    applies_in_parts([], @received, events)
    leaves_words(@updates, @received + events)
  }

  @received.extend(events)
  if is_lost {
    @has_missed_updates = @has_missed_updates or not events.is_empty()
    return []
  }

  @has_missed_updates = false
  if wire.parse(packet).is_blank() { return @patchy.receive(packet) }

  @is_on_other_stream = false
  deliver(edit @patchy, edit @patchy_screen, packet, @sender)
}

// Gives a viewer the sender's latest packet.
fn deliver(edit to: Receiver, edit screen: Transcript, bytes: [u8], from: Sender) -> List<Event>
    fails wire.Damaged {
  proved require wire.is_padded(bytes, wire.packet_bytes(from.latest)), not from.latest.is_blank()
  proved require to.is_ready_for(from.latest, from.sent()), screen.items == to.history.screen()
  claim never fails
  claim screen.items == to.history.screen() and to.stream == from.latest.stream
  claim to.agrees_with(from.sent())
  claim from.aired() is some(meant) and replay.is_in_step(to.decoder, meant.decoder)
  claim from.aired() is some(meant)
    and truth.is_end_of(truth.since_loss(screen.items), transcript.after_all([], meant.events))
  claim if succeeds and result.last() is some(:repair(repair)) {
    not from.latest.repeats.is_empty()
      and from.aired() is some(meant)
      and truth.is_end_of(repair.added, transcript.after_all([], meant.events))
  }

  events = to.receive(bytes)
  show(edit screen, events)
  proof {
    truth.ends_truly(from.sent(), to.history.earlier, to.history.told)
    truth.is_up_to_date(from.sent(), to.decoder)
  }

  events
}

pub type Viewer {
  receiver: Receiver = Receiver(),
  screen: Transcript = Transcript(),
  // The stream of the last packet that was read, and what was on the screen at the last change of
  // stream or new start, with the "[...]" for that.
  stream: StreamNumber? = none,
  earlier: List<Item> = [],
}
  // No correction or repair ever changes that.
  claim @earlier.is_prefix_of(@screen.items)
  // The receiver keeps at most 16 records for repairs.
  claim @receiver.history.size() <= 16
  // The rest are what the proofs carry from one call to the next.
  claim @screen.items == @receiver.history.screen() and @earlier == @receiver.history.earlier
  claim @stream == @receiver.stream

pub fn Viewer.new() -> Viewer { Viewer {} }

pub fn Viewer.hear(edit self, bytes: [u8]) {
  packet = wire.parse(bytes) catch _ {
    _ = @receiver.receive(bytes) catch _ {}
    return
  }

  if packet.is_blank() {
    show(edit @screen, @receiver.receive(bytes))
    return
  }

  if (@stream is some(last) and last != bytes[0]) or packet.number < @receiver.decoder.number {
    @earlier = @screen.items
    if @earlier.last() is not some(:lost) { @earlier.push(:lost) }
  }

  @stream = Int(bytes[0])
  show(edit @screen, @receiver.receive(bytes))
}

fn show(edit screen: Transcript, events: [Event]) {
  claim screen.items == transcript.after_all(old screen.items, events)

  for event in events { screen.apply(event) }
}
