// Why a repair leaves the screen as if the records had come in time.
part of history

spec fn is_live(told: [Event?]) -> Bool {
  every event in told { event is not some(:repair(_)) }
}

spec fn all_lost(count: Int) -> List<Event?> {
  claim result.size == max(count, 0) and every event in result { event is some(:lost) }

  if count <= 0 { [] } else { all_lost(count - 1) + [some(Event.lost)] }
}

// Whether this is the entry for the record with that number.
spec fn Entry.stands_at(self, number: Int, earlier: [Item], told: [Event?]) -> Bool {
  0 <= number < told.size
    and @event == told[number]
    and if @checkpoint is some(saved) {
      @event is some(:lost)
        and saved.decoder.number == number
        and saved.outline.describes(drawn(earlier, told[..number]), earlier.size)
    } else {
      true
    }
}

spec fn can_reread(entries: [Entry], start: Int) -> Bool {
  0 <= start < entries.size
    and entries[start].checkpoint is not none
    and every i in start..entries.size { entries[i].record is not none }
}

spec fn can_replace(event: Event?, shown: Event?) -> Bool {
  event is not some(:lost | :repair(_)) and (shown is some(:lost | :gap) or event == shown)
}

// Whether the reader is right about the stream, and so are the entries that it's about to read.
spec fn can_trust(sent: [Record], reader: Decoder, entries: [Entry]) -> Bool {
  is_stream(sent) and is_true_decoder(sent, reader) and every i, entry in entries {
    entry.record == sent.get(reader.number + i)
      and (entry.event is some(:lost) or truth.is_true_event(sent, reader.number + i, entry.event))
  }
}

// Whether the reader is right about the stream, and so are the events of the last records that it
// read.
spec fn is_true_reading(sent: [Record], reader: Decoder, events: [Event?]) -> Bool {
  is_true_decoder(sent, reader) and every i, event in events {
    truth.is_true_event(sent, reader.number - events.size + i, event)
  }
}

proof fn draws_in_parts(items: [Item], first: [Event?], second: [Event?]) {
  claim drawn(items, first + second) == drawn(drawn(items, first), second)

  if second.size > 0 { draws_in_parts(items, first, second[..second.size - 1]) }
}

proof fn losses_show_once(items: [Item], told: [Event?], count: Int) {
  claim if count > 0 {
    drawn(items, told + all_lost(count)) == transcript.after(drawn(items, told), :lost)
  }

  if count > 1 { losses_show_once(items, told, count - 1) }
}

proof fn grows_slowly(items: [Item], told: [Event?]) {
  require is_live(told)
  claim drawn(items, told).size <= items.size + told.size

  if told.size > 0 { grows_slowly(items, told[..told.size - 1]) }
}

// No live event changes what's before a loss.
proof fn keeps_earlier(items: [Item], told: [Event?]) {
  require is_live(told), items.last() is none | some(:lost)
  claim items.is_prefix_of(drawn(items, told))

  if told.size > 0 { keeps_earlier(items, told[..told.size - 1]) }
}

proof fn loss_protects(items: [Item], told: [Event?], at: Int) {
  require is_live(told), 0 <= at < told.size, told[at] is some(:lost)
  claim drawn(items, told[..at]).is_prefix_of(drawn(items, told))

  draws_in_parts(items, told[..at + 1], told[at + 1..])
  keeps_earlier(drawn(items, told[..at + 1]), told[at + 1..])
}
