// What a receiver keeps of the latest records, so that it can repair a loss among them.
//
// When a loss begins, it saves its decoder and its outline of the screen. Once repeats have given
// it every record from there on, it reads them all again from that checkpoint, and redraws.
//
// So a loss waits for any later one to be repaired. It has to, since the later one may have taken
// its words back.
import ./decoder { Decoder, Event }
import ./outline { Outline }
import ./replay { is_stream }
import ./transcript { Item, Repair, drawn }
import ./truth { is_true_decoder }
import ./wire { Number, Packet, Record, repeat_window }

part proofs/history

data Checkpoint { decoder: Decoder, outline: Outline }

data Entry {
  // This is none if the record was missed, until it's repeated.
  record: Record? = none,
  // What the viewer was told, which is `:lost` until a missed record is repaired.
  event: Event? = :lost,
  // How things stood before this record, if an open loss begins with it.
  checkpoint: Frozen<Checkpoint>? = none,
}

pub type History {
  outline: Outline = Outline {},
  // The latest records, oldest first. They're only kept while a loss among them is open.
  entries: List<Entry> = [],
  // The screen as the last change of stream left it, and what the viewer has been told of each of
  // this stream's records.
  pub readonly earlier: ProofOnly<List<Item>> = proof_only([]),
  pub readonly told: ProofOnly<List<Event?>> = proof_only([]),
}
  claim @earlier.last() is none | some(:lost)
  claim @told.size <= outline.size_limit and is_live(@told)
  claim @outline.describes(drawn(@earlier, @told), @earlier.size)
  claim @entries.size <= @told.size
  claim every i, entry in @entries {
    entry.stands_at(@told.size - @entries.size + i, @earlier, @told)
  }

pub fn History.new() -> History { History {} }

// Starts again after the loss for a change of stream or a new start, which is never repaired.
pub fn History.start_again(edit self, number: ProofOnly<Number>) {
  claim never panics
  claim @screen() == transcript.after((old self).screen(), :lost) and @earlier == @screen()
  claim @told == all_lost(number)
  claim every sent: [Record] {
    if number <= sent.size { @agrees_with(sent) }
  }

  @earlier = proof_only(transcript.after(@screen(), :lost))
  @told = proof_only(all_lost(number))
  proof losses_show_once(@earlier, [], number)
  @outline = Outline { floor: 0 }
  @entries.clear()
}

// Notes the loss of the records from the decoder's number up to this one.
pub fn History.miss(edit self, decoder: Decoder, number: Number) {
  proved require @told.size == decoder.number < number
  claim never panics
  claim @screen() == transcript.after((old self).screen(), :lost) and @earlier == old @earlier
  claim @told == old @told + all_lost(number - decoder.number)
  claim every sent: [Record] {
    if (old self).agrees_with(sent) and is_true_decoder(sent, decoder) and number <= sent.size {
      @agrees_with(sent)
    }
  }

  count = number - decoder.number
  proof {
    losses_show_once(@earlier, @told, count)
    grows_slowly(@earlier, @told)
  }

  if count <= repeat_window {
    @entries.push(Entry { checkpoint: Frozen.of(Checkpoint { decoder, outline: @outline }) })
    @entries.grow_by(count - 1, Entry {})
  } else {
    @entries.clear()
  }

  @outline.apply(:lost)
  @told = proof_only(@told + all_lost(count))
}

// Notes a live record, and the event that it gave.
pub fn History.hear(edit self, record: Record, event: Event?) {
  proved require event is not some(:lost | :repair(_)), @told.size < outline.size_limit
  claim never panics
  claim @told == old @told + [event] and @earlier == old @earlier
  claim @screen()
    == if event is some(shown) {
      transcript.after((old self).screen(), shown)
    } else {
      (old self).screen()
    }

  claim if (old self).size() == 0 { @size() == 0 }
  claim every sent: [Record] {
    number = old @told.size
    if (old self).agrees_with(sent)
        and sent.get(number) == record
        and truth.is_true_event(sent, number, event) {
      @agrees_with(sent)
    }
  }

  proof grows_slowly(@earlier, @told)
  if not @entries.is_empty() { @entries.push(Entry { record, event }) }
  if event is some(shown) { @outline.apply(shown) }
  @told = proof_only(@told + [event])
}

// Repairs what it can with a packet's repeats. The decoder has had the rest of the packet.
pub fn History.repair(edit self, edit decoder: Decoder, packet: Packet) -> Repair? {
  proved require decoder.number == @told.size
  claim never panics
  claim decoder.number == @told.size == old @told.size and @earlier == old @earlier
  claim keeps_all_shown(old @told, @told)
  claim if result is some(repair) {
    is_applied(repair, (old self).screen(), @screen()) and not packet.repeats.is_empty()
  } else {
    @told == old @told and identical(decoder, old decoder)
  }

  claim @size() <= repeat_window
  claim if (old self).size() == 0 { @size() == 0 and result is none }
  claim every sent: [Record] {
    if truth.is_latest(sent, packet)
        and sent.size == @told.size
        and (old self).agrees_with(sent)
        and is_true_decoder(sent, old decoder) {
      @agrees_with(sent) and is_true_decoder(sent, decoder)
    }
  }

  if @entries.is_empty() { return none }
  for repeat in packet.repeats {
    invariant every sent: [Record] {
      if truth.is_latest(sent, packet)
          and sent.size == @told.size
          and (old self).agrees_with(sent) {
        @agrees_with(sent)
      }
    }

    @fill_in(@entries.size - packet.records.size - repeat.age, repeat.records)
  }

  // A packet has repeats only if no correction is waiting to be sent.
  var repair: Repair? = none
  if not packet.repeats.is_empty() and @first_repairable() is some(start) {
    repair = @redo_from(start, edit decoder)
  }

  @forget_old()
  repair
}

// The first of the records belongs at `start`, which may be before the first entry.
fn History.fill_in(edit self, start: Int, records: [Record]) {
  proved require -outline.size_limit <= start <= outline.size_limit
  claim never panics
  claim @told == old @told and @earlier == old @earlier and @entries.size == old @entries.size
  claim every sent: [Record] {
    if (old self).agrees_with(sent) and truth.has_run(sent, @first() + start, records) {
      @agrees_with(sent)
    }
  }

  for at, record in records {
    edit entry = @entries.get(start + at) else continue
    if entry.record is none { entry.record = record }
  }
}

// Finds where the earliest loss begins that has no record missing from there on.
fn History.first_repairable(self) -> Size? {
  claim if result is some(start) { can_reread(@entries, start) }

  var found: Size? = none
  for at, entry in reverse @entries {
    if entry.record is none { break }
    if entry.checkpoint is not none { found = at }
  }

  found
}

fn History.redo_from(edit self, start: Size, edit decoder: Decoder) -> Repair {
  proved require can_reread(@entries, start), decoder.number == @told.size
  claim never panics
  claim decoder.number == @told.size == old @told.size and @earlier == old @earlier
  claim keeps_all_shown(old @told, @told)
  claim is_applied(result, (old self).screen(), @screen())
  claim every sent: [Record] {
    if is_stream(sent) and (old self).agrees_with(sent) and is_true_decoder(sent, old decoder) {
      @agrees_with(sent) and is_true_decoder(sent, decoder)
    }
  }

  checkpoint = @entries[start].checkpoint else panic("no loss begins here")
  var reader = copy checkpoint.decoder
  events = reread(edit reader, @entries[start..])
  decoder.learn_from(reader)

  spec kept = @told[..checkpoint.decoder.number]
  spec before = drawn(@earlier, kept)
  proof {
    grows_slowly(@earlier, @told)
    loss_protects(@earlier, @told, kept.size)
    draws_in_parts(@earlier, kept, events)
  }

  repair = @outline.redraw(checkpoint.outline, events, proof_only(before))
  settle(edit @entries[start..], events)
  @told = proof_only(kept + events)
  repair
}

// Gives the reader each entry's record, and returns the event that should stand for it.
fn reread(edit reader: Decoder, entries: [Entry]) -> List<Event?> {
  proved require reader.number + entries.size <= outline.size_limit
  proved require every entry in entries {
    entry.record is not none and entry.event is not some(:repair(_))
  }

  claim never panics
  claim result.size == entries.size and reader.number == old reader.number + entries.size
  claim every i, event in result { can_replace(event, entries[i].event) }
  claim every sent: [Record] {
    if can_trust(sent, old reader, entries) { is_true_reading(sent, reader, result) }
  }

  var events = List<Event?>()
  for at, entry in entries {
    invariant events.size == at and reader.number == old reader.number + at
    invariant every sent: [Record] {
      if can_trust(sent, old reader, entries) { is_true_reading(sent, reader, events) }
    }

    spec before = reader
    event = reader.apply(entry.record else panic("a record is still missing"))
    prove every sent: [Record] {
      if can_trust(sent, old reader, entries) {
        is_true_decoder(sent, reader) and truth.is_true_event(sent, before.number, event)
      }
    } by {
      truth.read_record(sent, before)
    }

    // A word that was shown stays. Its name may have come in a refresh since the checkpoint.
    events.push(if entry.event is some(:lost | :gap) { event } else { entry.event })
  }

  events
}

// Gives the entries their new events, and closes the losses among them.
fn settle(edit entries: [Entry], events: [Event?]) {
  proved require entries.size == events.size
  claim never panics
  claim every i, entry in entries {
    entry.record == (old entries)[i].record
      and entry.event == events[i]
      and entry.checkpoint is none
  }

  for at, edit entry in entries {
    entry.event = events[at]
    entry.checkpoint = none
  }
}

// No later packet can repeat what's dropped here.
fn History.forget_old(edit self) {
  claim never panics
  claim @told == old @told and @earlier == old @earlier and @size() <= repeat_window

  if @entries.size > repeat_window { @entries.remove_range(0, @entries.size - repeat_window) }
  if @entries.all(entry => entry.checkpoint is none) { @entries.clear() }
}

// What the events so far have left on the screen.
pub spec fn History.screen(self) -> [Item] {
  claim @earlier.is_prefix_of(result) by { keeps_earlier(@earlier, @told) }

  drawn(@earlier, @told)
}

// Whether all that it holds, and all that the viewer has been told, is true of these records.
pub spec fn History.agrees_with(self, sent: [Record]) -> Bool {
  truth.is_true_account(sent, @told) and every i, entry in @entries {
    (entry.record is none or entry.record == sent.get(@first() + i))
      and if entry.checkpoint is some(saved) { is_true_decoder(sent, saved.decoder) } else { true }
  }
}

// The number of the first entry's record.
spec fn History.first(self) -> Int { @told.size - @entries.size }

// How many records are kept.
pub spec fn History.size(self) -> Int { @entries.size }

// Whether each word and correction that had been shown still stands for the same record.
pub spec fn keeps_all_shown(before: [Event?], after: [Event?]) -> Bool {
  before.size <= after.size
    and every n, event in before { event is some(:lost | :gap) or after[n] == event }
}

// Whether the repair turns the one screen into the other, which ends with its words and gaps.
pub spec fn is_applied(repair: Repair, before: [Item], after: [Item]) -> Bool {
  repair.removed <= before.size
    and after == before[..before.size - repair.removed] + repair.added
    and not repair.added.has(:lost)
}
