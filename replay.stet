// What a decoder makes of a packet, and laws about that. Only claims use this file.
//
// A claim can't make a call that edits, so each step runs the real Decoder on a copy. The results
// are optional because a proof takes a call that doesn't return as none.
import ./decoder { Decoder, Event }
import ./names { Refresh }
import ./wire { Number, Packet, Record }

part proofs/replay

// A decoder after some input, and the events that it gave on the way.
pub spec data Reading { decoder: Decoder, events: List<Event> }

pub spec fn packet(start: Decoder, heard: Packet) -> Reading? {
  notice: List<Event> = if start.number == heard.number { [] } else { [:lost] }
  live = try records(header(start, heard.number), heard.records)
  Reading { decoder: try refreshes(live.decoder, heard.refreshes), events: notice + live.events }
}

// A change of stream is one loss, and then the packet as a new decoder reads it.
pub spec fn change_to(heard: Packet) -> Reading? {
  joined = try packet(Decoder(), heard)
  notice: List<Event> = if heard.number == 0 { [:lost] } else { [] }
  Reading { decoder: joined.decoder, events: notice + joined.events }
}

pub spec fn records(start: Decoder, heard: [Record]) -> Reading? {
  claim if result is some(end) { end.decoder.number == start.number + heard.size }
  claim if result is some(end) {
    every event in end.events { event is :word(_) | :gap | :take_back }
  }

  last = heard.last() else return Reading { decoder: start, events: [] }
  before = try records(start, heard[..heard.size - 1])
  (next, event) = try record(before.decoder, last)
  Reading {
    decoder: next,
    events: if event is some(shown) { before.events + [shown] } else { before.events },
  }
}

pub spec fn refreshes(start: Decoder, heard: [Refresh]) -> Decoder? {
  last = heard.last() else return start
  refresh(try refreshes(start, heard[..heard.size - 1]), last)
}

pub fn header(start: Decoder, number: Number) -> Decoder {
  var next = copy start
  if number != start.number { next.skip_to(number) }
  next
}

pub fn record(start: Decoder, heard: Record) -> (Decoder, Event?)? {
  var next = copy start
  event = next.apply(heard)
  (next, event)
}

pub fn refresh(start: Decoder, heard: Refresh) -> Decoder? {
  var next = copy start
  next.refresh(heard)
  next
}

// Whether a replay ends with this decoder, and gives these events.
pub spec fn gives(replayed: Reading?, end: Decoder, events: [Event]) -> Bool {
  replayed is some(reading) and identical(reading.decoder, end) and reading.events == events
}

// In the rest of this file, `truth` is a decoder that has had all of a sender's records, and
// `viewer` is one that may have missed any of them.

pub spec fn is_in_step(viewer: Decoder, truth: Decoder) -> Bool {
  viewer.agrees_with(truth) and viewer.number == truth.number
}

pub spec fn honors_leases(truth: Decoder, sent: [Record]) -> Bool {
  last = sent.last() else return true
  earlier = sent[..sent.size - 1]
  honors_leases(truth, earlier)
    and records(truth, earlier) is some(before)
    and before.decoder.honors_leases(last)
}

// Whether a sender may begin with these records.
pub spec fn is_stream(sent: [Record]) -> Bool {
  honors_leases(Decoder(), sent) and records(Decoder(), sent) is not none
}

// Whether a sender may send this packet next.
pub spec fn can_follow(truth: Decoder, sent: Packet) -> Bool {
  sent.number == truth.number
    and honors_leases(truth, sent.records)
    and records(truth, sent.records) is some(meant)
    and every each in sent.refreshes { meant.decoder.names.confirms(each, meant.decoder.number) }
}

// Whether each event is the one that was meant, or a gap in place of a word.
pub spec fn is_same_or_gaps(shown: [Event], meant: [Event]) -> Bool {
  shown.size == meant.size and every i, event in shown {
    event == meant[i] or (event is :gap and meant[i] is :word(_))
  }
}

// All that a viewer believes is still true after records that it missed.
pub proof fn miss_records(viewer: Decoder, truth: Decoder, missed: [Record]) {
  require viewer.agrees_with(truth), honors_leases(truth, missed)
  claim if records(truth, missed) is some(meant) {
    viewer.agrees_with(meant.decoder) and meant.decoder.number == truth.number + missed.size
  }

  if missed.last() is some(last) {
    earlier = missed[..missed.size - 1]
    miss_records(viewer, truth, earlier)

    // The last record can't take a slot while the viewer's lease on it still runs.
    if records(truth, earlier) is some(before) { miss_record(viewer, before.decoder, last) }
  }
}

pub proof fn hear_packet(viewer: Decoder, truth: Decoder, heard: Packet) {
  require viewer.agrees_with(truth), can_follow(truth, heard)

  // A viewer is told if it was behind, and is then shown what was meant, or gaps.
  claim if records(truth, heard.records) is some(meant) and packet(viewer, heard) is some(shown) {
    is_in_step(shown.decoder, meant.decoder)
      and if viewer.number == truth.number {
        is_same_or_gaps(shown.events, meant.events)
      } else {
        shown.events.first() is some(:lost) and is_same_or_gaps(shown.events[1..], meant.events)
      }
  }

  // One that has missed nothing has no gaps, and the refreshes change nothing for it.
  claim if identical(viewer, truth) and packet(viewer, heard) is some(shown) {
    gives(records(truth, heard.records), shown.decoder, shown.events)
  }

  // The header puts the viewer in step, and the records and refreshes keep it so.
  hear_header(viewer, truth, heard.number)
  start = header(viewer, heard.number)
  hear_records(start, truth, heard.records)
  if records(truth, heard.records) is some(meant) and records(start, heard.records) is some(live) {
    hear_refreshes(live.decoder, meant.decoder, heard.refreshes)
  }
}

// A stream can be replayed in two parts.
pub proof fn split(truth: Decoder, first: [Record], second: [Record]) {
  require honors_leases(truth, first + second), records(truth, first + second) is not none
  claim honors_leases(truth, first)
  claim records(truth, first + second) is some(whole)
    and records(truth, first) is some(before)
    and records(before.decoder, second) is some(after)
    and honors_leases(before.decoder, second)
    and identical(whole.decoder, after.decoder)
    and whole.events == before.events + after.events

  if second.size > 0 {
    earlier = second[..second.size - 1]
    split(truth, first, earlier)
  }
}
