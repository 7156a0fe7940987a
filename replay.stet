// What a decoder makes of a series of records or refreshes. Only claims use this file.
//
// A claim can't make a call that edits, so each step runs the real Decoder on a copy. The results
// are optional because a proof takes a call that doesn't return as none.
import ./decoder { Decoder, Event }
import ./names { Refresh }
import ./wire { Number, Packet, Record }

// A decoder after some input, and the events that it gave on the way.
pub spec data Reading { decoder: Decoder, events: List<Event> }

pub spec fn packet(start: Decoder, heard: Packet) -> Reading? {
  notice: List<Event> = if start.number == heard.number { [] } else { [:lost] }
  live = try records(header(start, heard.number), heard.records)
  Reading { decoder: try refreshes(live.decoder, heard.refreshes), events: notice + live.events }
}

pub spec fn records(start: Decoder, heard: [Record]) -> Reading? {
  last = heard.last() else return Reading { decoder: start, events: [] }
  before = try records(start, heard[..heard.size - 1])
  (next, event) = try record(before.decoder, last)
  Reading {
    decoder: next,
    events: if event is some(shown) { before.events + [shown] } else { before.events },
  }
}

pub spec fn refreshes(start: Decoder, heard: [Refresh]) -> Decoder? {
  last = heard.last() else return start
  refresh(try refreshes(start, heard[..heard.size - 1]), last)
}

pub fn header(start: Decoder, number: Number) -> Decoder {
  var next = copy start
  if number != start.number { next.skip_to(number) }
  next
}

pub fn record(start: Decoder, heard: Record) -> (Decoder, Event?)? {
  var next = copy start
  event = next.apply(heard)
  (next, event)
}

pub fn refresh(start: Decoder, heard: Refresh) -> Decoder? {
  var next = copy start
  next.refresh(heard)
  next
}

// Whether a replay ends with this decoder, and gives these events.
pub spec fn gives(replayed: Reading?, end: Decoder, events: [Event]) -> Bool {
  replayed is some(reading) and identical(reading.decoder, end) and reading.events == events
}
