// What a receiver keeps of the latest records, so that it can repair a loss among them.
//
// When a loss begins, it saves its decoder and its outline of the screen. Once repeats have given
// it every record from there on, it reads them all again from that checkpoint, and redraws.
//
// So a loss waits for any later one to be repaired. It has to, since the later one may have taken
// its words back.
import ./decoder { Decoder, Event }
import ./outline { Outline }
import ./transcript { Repair }
import ./wire { Number, Packet, Record, repeat_window }

data Checkpoint { decoder: Decoder, outline: Outline }

data Entry {
  // This is none if the record was missed, until it's repeated.
  record: Record? = none,
  // What the viewer was told, which is `:lost` until a missed record is repaired.
  event: Event? = :lost,
  // How things stood before this record, if an open loss begins with it.
  checkpoint: Frozen<Checkpoint>? = none,
}

pub type History {
  outline: Outline = Outline {},
  // The latest records, oldest first. They're only kept while a loss among them is open.
  entries: List<Entry> = [],
}

pub fn History.new() -> History { History {} }

// Starts again after the loss for a change of stream or a new start, which is never repaired.
pub fn History.start_again(edit self) {
  @outline = Outline { floor: 0 }
  @entries.clear()
}

// Notes the loss of the records from the decoder's number up to this one.
pub fn History.miss(edit self, decoder: Decoder, number: Number) {
  count = number - decoder.number
  if count <= repeat_window {
    @entries.push(Entry { checkpoint: Frozen.of(Checkpoint { decoder, outline: @outline }) })
    @entries.grow_by(count - 1, Entry {})
  } else {
    @entries.clear()
  }

  @outline.apply(:lost)
}

// Notes a live record, and the event that it gave.
pub fn History.hear(edit self, record: Record, event: Event?) {
  if not @entries.is_empty() { @entries.push(Entry { record, event }) }
  if event is some(shown) { @outline.apply(shown) }
}

// Repairs what it can with a packet's repeats. The decoder has had the rest of the packet.
pub fn History.repair(edit self, edit decoder: Decoder, packet: Packet) -> Repair? {
  if @entries.is_empty() { return none }
  for repeat in packet.repeats {
    @fill_in(@entries.size - packet.records.size - repeat.age, repeat.records)
  }

  repair: Repair? = if @first_repairable() is some(start) {
    @reread(start, edit decoder)
  } else {
    none
  }

  @forget_old()
  repair
}

// The first of the records belongs at `start`, which may be before the first entry.
fn History.fill_in(edit self, start: Int, records: [Record]) {
  for at, record in records {
    edit entry = @entries.get(start + at) else continue
    if entry.record is none { entry.record = record }
  }
}

// Finds where the earliest loss begins that has no record missing from there on.
fn History.first_repairable(self) -> Size? {
  var found: Size? = none
  for at, entry in reverse @entries {
    if entry.record is none { break }
    if entry.checkpoint is not none { found = at }
  }

  found
}

fn History.reread(edit self, start: Size, edit decoder: Decoder) -> Repair {
  checkpoint = @entries[start].checkpoint else panic("no loss begins here")
  var reader = copy checkpoint.decoder
  for edit entry in @entries[start..] {
    event = reader.apply(entry.record else panic("a record is still missing"))

    // A word that was shown stays. Its name may have come in a refresh since the checkpoint.
    if entry.event is some(:lost | :gap) { entry.event = event }
    entry.checkpoint = none
  }

  decoder.learn_from(reader)
  @outline.redraw(checkpoint.outline, @entries[start..].map(entry => entry.event))
}

// No later packet can repeat what's dropped here.
fn History.forget_old(edit self) {
  if @entries.size > repeat_window { @entries.remove_range(0, @entries.size - repeat_window) }
  if @entries.all(entry => entry.checkpoint is none) { @entries.clear() }
}
