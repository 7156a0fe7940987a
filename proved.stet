// The rules, proved of the calls that a user makes. This file is only here for its proofs.
//
// A Broadcast joins a real Sender to two real Receivers, and has a method for each thing that can
// happen on air. Its claims hold after any series of those. Other senders appear only as bytes that
// don't have this one's stream number, so the claims hold for each of any number of senders.
import ./decoder { Decoder, Event }
import ./encoder { PacketSize }
import ./history
import ./names { Refresh, Slot }
import ./receiver { Receiver }
import ./replay
import ./sender { Sender }
import ./transcript { Item, Transcript }
import ./truth
import ./wire { StreamNumber }

part proofs/proved

pub type Broadcast {
  // The size and the number that the caller asked for.
  packet_size: PacketSize,
  stream: StreamNumber,
  sender: Sender,
  // Every word and correction that the captioner has made.
  updates: List<Event> = [],
  // This receiver gets every packet, and its events so far have made this screen.
  steady: Receiver = Receiver(),
  received: List<Event> = [],
  screen: Transcript = Transcript(),
  // This one may join late, lose any packets, and hear other streams in between.
  patchy: Receiver = Receiver(),
  patchy_screen: Transcript = Transcript(),
  has_missed_updates: Bool = false,
  is_on_other_stream: Bool = false,
}
  // An unbroken stream gives each update exactly, and lacks only those that are still waiting.
  claim @received.is_prefix_of(@updates)
  claim @sender.has_live_text() or @received == @updates
  claim @screen.items == words_left(@received)
  // Repairs or not, the patchy screen is what comes of applying this stream's updates once each and
  // in order, with a gap for some words and a loss for some updates.
  claim @patchy_screen.items == transcript.drawn(@patchy.history.earlier, @patchy.history.told)
  claim @is_on_other_stream or truth.is_true_account(@sender.sent(), @patchy.history.told)
  // The rest are what the proofs carry from one call to the next.
  claim every update in @updates { update is :word(_) | :take_back }
  claim @sender.updates() == @updates
  claim @sender.packet_size() == @packet_size and @sender.stream == @stream
  claim replay.gives(@sender.aired(), @steady.decoder, @received)
  claim @steady.decoder.agrees_with(@steady.decoder)
  claim @steady.stream is none or @steady.stream == @stream
  claim @is_on_other_stream == (@patchy.stream is some(followed) and followed != @stream)
  claim @is_on_other_stream or @patchy.decoder.agrees_with(@steady.decoder)
  claim @is_on_other_stream or @patchy.agrees_with(@sender.sent())
  claim @steady.history.size() == 0 and @screen.items == transcript.after_all([], @received)
  claim if @has_missed_updates and not @is_on_other_stream {
    @patchy.decoder.number < @steady.decoder.number
  }

// The words that were said and not taken back.
spec fn words_left(updates: [Event]) -> List<Item> {
  claim every item in result { item is :word(_) }

  last = updates.last() else return []
  before = words_left(updates[..updates.size - 1])
  if last is :word(text) { before + [:word(text)] } else { before[..max(before.size - 1, 0)] }
}

pub fn Broadcast.new(packet_size: PacketSize, stream: StreamNumber) -> Broadcast {
  Broadcast { packet_size, stream, sender: Sender(packet_size, stream) }
}

pub fn Broadcast.say(edit self, word: Str) {
  @sender.say(word)
  @updates.push(:word(word))
}

pub fn Broadcast.take_back(edit self) {
  @sender.take_back() catch _ { return }
  @updates.push(:take_back)
}

// It isn't an update, so the claims on Broadcast say that it adds nothing and takes nothing away.
pub fn Broadcast.new_story(edit self) { @sender.new_story() }

pub fn Broadcast.join_late(edit self) {
  proof truth.starts_true(@sender.sent())
  @patchy = Receiver()
  @patchy_screen = Transcript()
  @has_missed_updates = not @received.is_empty()
  @is_on_other_stream = false
}

// The patchy receiver is given a packet of another stream, a blank one or one that can't be read.
pub fn Broadcast.interrupt(edit self, bytes: [u8]) {
  proved require bytes.first() != u8(@stream)

  events = @patchy.receive(bytes) catch _ { return }
  show(edit @patchy_screen, events)
  if not wire.parse(bytes).is_blank() { @is_on_other_stream = true }
}

// Sends a packet, padded with that many zeros, and returns the patchy receiver's events.
pub fn Broadcast.send(edit self, padding: Size, is_lost: Bool) -> List<Event> fails wire.Damaged {
  // Neither receiver refuses a packet.
  claim never fails

  // Before its padding, the packet fits the channel. It says which stream it's from.
  claim wire.packet_bytes(@sender.latest).size <= @packet_size
  claim @sender.latest.stream == @stream

  // Any packet that it hears brings the patchy one back from another stream, except a blank one.
  claim @is_on_other_stream == (old @is_on_other_stream and (is_lost or @sender.latest.is_blank()))

  // The patchy one gets each update that's in the packet, or a gap in place of a word. If it has
  // missed any, or comes from another stream, it's told so first. Only a repair can follow.
  claim if succeeds and not is_lost and not @is_on_other_stream {
    is_told = result.first() is some(:lost)
    live = if result.last() is some(:repair(_)) { result[..result.size - 1] } else { result }
    shown = if is_told { live[1..] } else { live }
    (old @received).is_prefix_of(@received)
      and replay.is_same_or_gaps(shown, @received[old @received.size..])
      and (is_told or not (old @has_missed_updates or old @is_on_other_stream))
  }

  // After its last "[...]", its screen then has the last words that the steady one has.
  claim if succeeds and not is_lost and not @is_on_other_stream {
    truth.is_end_of(truth.since_loss(@patchy_screen.items), @screen.items)
  }

  // A repair adds only the last of the words that the captioner has said and not taken back.
  claim if succeeds and result.last() is some(:repair(repair)) {
    truth.is_end_of(repair.added, words_left(@updates))
  }

  // It undoes no word or correction, so only a true correction can take a word off the screen.
  claim old @is_on_other_stream
    or (@patchy.history.earlier == old @patchy.history.earlier
      and history.keeps_all_shown(old @patchy.history.told, @patchy.history.told))

  spec meant = @steady.decoder
  spec sent_before = @sender.sent()
  packet = @sender.next_packet() + List.filled(padding, u8(0))
  proof {
    prove wire.is_padded(packet, wire.packet_bytes(@sender.latest))
    replay.hear_packet(meant, meant, @sender.latest)
    viewer = if @is_on_other_stream { Decoder() } else { @patchy.decoder }
    replay.hear_packet(viewer, meant, @sender.latest)
    replay.miss_records(viewer, meant, @sender.latest.records)
    stays_right(@patchy, sent_before, @sender.sent())
    prove @patchy.is_ready_for(@sender.latest, @sender.sent())
  }

  events = @steady.receive(packet)
  show(edit @screen, events)
  proof {
    applies_in_parts([], @received, events)
    leaves_words(@updates, @received + events)
  }

  @received.extend(events)
  if is_lost {
    @has_missed_updates = @has_missed_updates or not events.is_empty()
    return []
  }

  @has_missed_updates = false
  if wire.parse(packet).is_blank() { return @patchy.receive(packet) }

  @is_on_other_stream = false
  deliver(edit @patchy, edit @patchy_screen, packet, @sender)
}

// Gives a viewer the sender's latest packet.
fn deliver(edit to: Receiver, edit screen: Transcript, bytes: [u8], from: Sender) -> List<Event>
    fails wire.Damaged {
  proved require wire.is_padded(bytes, wire.packet_bytes(from.latest)), not from.latest.is_blank()
  proved require to.is_ready_for(from.latest, from.sent()), screen.items == to.history.screen()
  claim never fails
  claim screen.items == to.history.screen() and to.stream == from.latest.stream
  claim to.agrees_with(from.sent())
  claim from.aired() is some(meant) and replay.is_in_step(to.decoder, meant.decoder)
  claim from.aired() is some(meant)
    and truth.is_end_of(truth.since_loss(screen.items), transcript.after_all([], meant.events))
  claim if succeeds and result.last() is some(:repair(repair)) {
    not from.latest.repeats.is_empty()
      and from.aired() is some(meant)
      and truth.is_end_of(repair.added, transcript.after_all([], meant.events))
  }

  events = to.receive(bytes)
  show(edit screen, events)
  proof {
    truth.ends_truly(from.sent(), to.history.earlier, to.history.told)
    truth.is_up_to_date(from.sent(), to.decoder)
  }

  events
}

// A real Receiver and its Transcript, which may be given any bytes at all.
pub type Viewer {
  receiver: Receiver = Receiver(),
  screen: Transcript = Transcript(),
  // The stream of the last packet that was read, and what was on the screen at the last change of
  // stream or new start, with the "[...]" for that.
  stream: StreamNumber? = none,
  earlier: List<Item> = [],
}
  // No correction or repair ever changes that.
  claim @earlier.is_prefix_of(@screen.items)
  // The receiver keeps at most 16 records for repairs.
  claim @receiver.history.size() <= 16
  // The rest are what the proofs carry from one call to the next.
  claim @screen.items == @receiver.history.screen() and @earlier == @receiver.history.earlier
  claim @stream == @receiver.stream

pub fn Viewer.new() -> Viewer { Viewer {} }

pub fn Viewer.hear(edit self, bytes: [u8]) {
  packet = wire.parse(bytes) catch _ {
    _ = @receiver.receive(bytes) catch _ {}
    return
  }

  if packet.is_blank() {
    show(edit @screen, @receiver.receive(bytes))
    return
  }

  if (@stream is some(last) and last != bytes[0]) or packet.number < @receiver.decoder.number {
    @earlier = @screen.items
    if @earlier.last() is not some(:lost) { @earlier.push(:lost) }
  }

  @stream = Int(bytes[0])
  show(edit @screen, @receiver.receive(bytes))
}

fn show(edit screen: Transcript, events: [Event]) {
  claim screen.items == transcript.after_all(old screen.items, events)

  for event in events { screen.apply(event) }
}

// Whether a viewer's entry is left over from a story that has ended.
spec fn is_left_over(entry: names.Entry, truth: Decoder) -> Bool {
  names.period_of(truth.number) < entry.expires and entry.as_of < truth.names.stable_from
}

// Whether the viewer has the sender's name for the slot, and can use it for a dated mention.
spec fn knows_name(viewer: Decoder, truth: Decoder, slot: Slot) -> Bool {
  viewer.names.get(slot, viewer.number) == truth.names.entries[slot].text[..]
    and truth.names.stable_from <= viewer.names.entries[slot].as_of
}

// A whole refresh gives the viewer the name, for as long as the sender has it.
pub fn hear_refresh(edit viewer: Decoder, truth: Decoder, slot: Slot) {
  proved require viewer.agrees_with(truth), viewer.number == truth.number
  claim viewer.agrees_with(truth) and viewer.number == truth.number
  claim if truth.names.get(slot, truth.number) is none {
    viewer.names.get(slot, viewer.number) is none or is_left_over(viewer.names.entries[slot], truth)
  } else {
    knows_name(viewer, truth, slot)
  }

  // It changes nothing for a viewer who has missed nothing.
  claim if identical(old viewer, truth) { identical(viewer, truth) }

  if truth.names.get(slot, truth.number) is some(text) {
    viewer.refresh(Refresh { slot, portion: :whole(truth.names.lease(slot, truth.number)), text })
  }
}

// Pieces add up to the name. None takes away what's known, and each that joins on adds to it.
// If the viewer's entry is left over, they add up in its draft.
pub fn hear_piece(edit viewer: Decoder, truth: Decoder, piece: Refresh) {
  spec period = names.period_of(truth.number)
  spec actual = truth.names.entries[piece.slot]
  spec before = old viewer.names.entries[piece.slot]
  spec draft = draft_of(old viewer, piece.slot)
  spec has_start = period < before.expires and not is_left_over(before, truth)
  spec has_draft = not has_start and period < draft.expires and not is_left_over(draft, truth)

  proved require replay.is_in_step(viewer, truth), truth.names.confirms(piece, truth.number)
  claim if has_start {
    after = viewer.names.entries[piece.slot]
    before.text.is_prefix_of(after.text)
      and not is_left_over(after, truth)
      and (before.expires <= after.expires or period < draft.expires == after.expires)
      and (before.is_partial or not after.is_partial)
  }

  claim if piece.portion is :beginning(_) {
    after = viewer.names.entries[piece.slot]
    piece.text.is_prefix_of(after.text)
      and after.expires == actual.expires
      and not is_left_over(after, truth)
  }

  claim if piece.portion is :handover_beginning(_) {
    if is_left_over(before, truth) {
      is_left_over(draft, truth) or has_begun(draft_of(viewer, piece.slot), truth, piece.text)
    } else {
      has_begun(viewer.names.entries[piece.slot], truth, piece.text)
    }
  }

  claim if piece.portion is :middle(offset) and has_start and offset <= before.text.size {
    viewer.names.entries[piece.slot].text.size >= offset + piece.text.size
  }

  claim if piece.portion is :middle(offset) and has_draft and offset <= draft.text.size {
    has_begun(draft_of(viewer, piece.slot), truth, actual.text[..offset + piece.text.size])
  }

  claim if piece.portion is :ending(offset)
      and ((has_start and offset <= before.text.size)
        or (has_draft and offset <= draft.text.size)) {
    knows_name(viewer, truth, piece.slot)
  }

  viewer.refresh(piece)
}

// Whether a viewer's entry is of this story, still holds, and has at least this much of its name.
spec fn has_begun(entry: names.Entry, truth: Decoder, start: [u8]) -> Bool {
  names.period_of(truth.number) < entry.expires
    and not is_left_over(entry, truth)
    and start.is_prefix_of(entry.text)
}

// A slot with no draft counts as having one whose lease has run out.
spec fn draft_of(viewer: Decoder, slot: Slot) -> names.Entry {
  viewer.names.drafts[slot] else names.Entry {}
}
