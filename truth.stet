// What it means for a receiver to be right about a stream. Only claims use this file.
//
// Each `sent` is all the records of one stream so far.
import ./decoder { Decoder, Event }
import ./replay
import ./transcript { Item, drawn }
import ./wire { Number, Packet, Record }

// Whether the decoder is somewhere in the stream, and all that it believes is true there.
pub spec fn is_true_decoder(sent: [Record], viewer: Decoder) -> Bool {
  opaque

  claim if result { viewer.number <= sent.size }

  viewer.number <= sent.size
    and replay.records(Decoder(), sent[..viewer.number]) is some(meant)
    and replay.is_in_step(viewer, meant.decoder)
}

// Whether this is the event that the record with that number stands for, or a gap for its word.
pub spec fn is_true_event(sent: [Record], number: Int, shown: Event?) -> Bool {
  opaque

  0 <= number < sent.size
    and replay.records(Decoder(), sent[..number]) is some(before)
    and replay.record(before.decoder, sent[number]) is some(meant)
    and (shown == meant.1 or (shown is some(:gap) and meant.1 is some(:word(_))))
}

// Whether each record has been shown truly, or as a loss.
pub spec fn is_true_account(sent: [Record], told: [Event?]) -> Bool {
  told.size <= sent.size
    and every number, event in told { event is some(:lost) or is_true_event(sent, number, event) }
}

// Whether these are the stream's records from that number on.
pub spec fn has_run(sent: [Record], first: Int, run: [Record]) -> Bool {
  0 <= first
    and first + run.size <= sent.size
    and every i, record in run { record == sent[first + i] }
}

pub spec fn has_true_repeats(sent: [Record], packet: Packet) -> Bool {
  every repeat in packet.repeats { has_run(sent, packet.number - repeat.age, repeat.records) }
}

// Whether the packet could be the stream's latest.
pub spec fn is_latest(sent: [Record], packet: Packet) -> Bool {
  replay.is_stream(sent)
    and sent.size == packet.number + packet.records.size
    and sent.size < wire.number_limit
    and has_run(sent, packet.number, packet.records)
    and has_true_repeats(sent, packet)
    and replay.records(Decoder(), sent) is some(meant)
    and every each in packet.refreshes { meant.decoder.names.confirms(each, meant.decoder.number) }
}

// What follows the last "[...]" on a screen, or all of it if there's none.
pub spec fn since_loss(screen: [Item]) -> [Item] {
  claim result.size <= screen.size and result == screen[screen.size - result.size..]
  claim result.size == screen.size or screen[screen.size - result.size - 1] is :lost

  last = screen.last() else return []
  if last is :lost { [] } else { since_loss(screen[..screen.size - 1]) + [last] }
}

// Whether the items are the last of the words, or gaps in their places.
pub spec fn is_end_of(items: [Item], words: [Item]) -> Bool {
  items.size <= words.size
    and every i, item in items { item is :gap or item == words[words.size - items.size + i] }
}

pub proof fn starts_true(sent: [Record]) { claim is_true_decoder(sent, Decoder()) }

pub proof fn read_record(sent: [Record], viewer: Decoder) {
  claim if replay.is_stream(sent)
      and is_true_decoder(sent, viewer)
      and sent.get(viewer.number) is some(record)
      and replay.record(viewer, record) is some(shown) {
    is_true_decoder(sent, shown.0) and is_true_event(sent, viewer.number, shown.1)
  }

  number = viewer.number
  if replay.is_stream(sent) and is_true_decoder(sent, viewer) and number < sent.size {
    replay.split(Decoder(), sent[..number + 1], sent[number + 1..])
    if replay.records(Decoder(), sent[..number]) is some(before) {
      replay.hear_record(viewer, before.decoder, sent[number])
    }
  }
}

pub proof fn read_header(sent: [Record], viewer: Decoder, number: Number) {
  claim if replay.is_stream(sent)
      and is_true_decoder(sent, viewer)
      and viewer.number <= number <= sent.size {
    is_true_decoder(sent, replay.header(viewer, number))
  }

  if replay.is_stream(sent)
      and is_true_decoder(sent, viewer)
      and viewer.number <= number <= sent.size {
    missed = sent[viewer.number..number]
    replay.split(Decoder(), sent[..number], sent[number..])
    replay.split(Decoder(), sent[..viewer.number], missed)
    if replay.records(Decoder(), sent[..viewer.number]) is some(before) {
      replay.miss_records(viewer, before.decoder, missed)
    }
  }
}

pub proof fn read_refreshes(sent: [Record], viewer: Decoder, packet: Packet) {
  claim if is_latest(sent, packet)
      and is_true_decoder(sent, viewer)
      and viewer.number == sent.size
      and replay.refreshes(viewer, packet.refreshes) is some(next) {
    is_true_decoder(sent, next)
  }

  if is_latest(sent, packet)
      and is_true_decoder(sent, viewer)
      and viewer.number == sent.size
      and replay.records(Decoder(), sent) is some(meant) {
    replay.hear_refreshes(viewer, meant.decoder, packet.refreshes)
  }
}

pub proof fn is_up_to_date(sent: [Record], viewer: Decoder) {
  require is_true_decoder(sent, viewer), viewer.number == sent.size
  claim replay.records(Decoder(), sent) is some(meant) and replay.is_in_step(viewer, meant.decoder)
}

// What's true of a stream stays true as it goes on.
pub proof fn stays_true(sent: [Record], longer: [Record]) {
  require sent.is_prefix_of(longer)
  claim every viewer: Decoder {
    if is_true_decoder(sent, viewer) { is_true_decoder(longer, viewer) }
  }

  claim every number: Int {
    every shown: Event? {
      if is_true_event(sent, number, shown) { is_true_event(longer, number, shown) }
    }
  }
}

// After its last "[...]", a true account's screen has the last words that are left.
pub proof fn ends_truly(sent: [Record], earlier: [Item], told: [Event?]) {
  require is_true_account(sent, told), told.size == sent.size, earlier.last() is none | some(:lost)
  claim if replay.records(Decoder(), sent) is some(meant) {
    words = transcript.after_all([], meant.events)
    not words.has(:lost) and is_end_of(since_loss(drawn(earlier, told)), words)
  }

  if sent.size > 0 {
    last = sent.size - 1

    ends_truly(sent[..last], earlier, told[..last])
  }
}
