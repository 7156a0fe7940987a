// Chooses the records for each word.
import ./decoder { Decoder, Event }
import ./names { Names, Slot }
import ./replay
import ./spelling
import ./styles { Style }
import ./vocabulary { WordId }
import ./wire { Number, Record, Stem }

// A packet needs room for the longest header, and for a record that spells any one byte.
pub type PacketSize = Size where it >= 9

// A receiver that misses a word can't read a run of predictions that follows it. So one record in
// this many is never a prediction, which ends any run.
const prediction_break = 8

const no_names = Names()

pub type Encoder {
  pub readonly packet_size: PacketSize,
  // What a receiver knows if it has had every record.
  pub readonly decoder: Decoder,
  // Whether a new story has been called for, and has had no name yet. Its opening name is what
  // empties the decoder's table.
  is_between_stories: Bool = false,
  // Every record that the decoder has had, and every event that it has returned.
  pub readonly records: ProofOnly<List<Record>> = proof_only([]),
  pub readonly events: ProofOnly<List<Event>> = proof_only([]),
}
  claim replay.gives(replay.records(Decoder(), @records), @decoder, @events)
  claim replay.honors_leases(Decoder(), @records)
  claim @decoder.names.is_complete(@decoder.number)

pub fn Encoder.new(packet_size: PacketSize) -> Encoder {
  Encoder { packet_size, decoder: Decoder() }
}

// Returns the word's records. There's only one, unless the word is too long for a packet.
pub fn Encoder.word(edit self, word: Str, may_predict: Bool = true) -> List<Record> {
  spec parts = styles.split_unlisted(word)
  spec is_name = styles.split_listed(word) is none and looks_like_name(word)
  spec is_new_name = is_name and not (old self).holds(parts.1)

  // The sender's decoder is given just these records, and shows just this word.
  claim @records == old @records + result
  claim adds_word(old @events, @events, word)
  claim @packet_size == old @packet_size and @decoder.number == old @decoder.number + result.size
  claim result.size > 0 and each_fits(result, old @decoder.number, @packet_size)

  // A word takes at most one slot in the table, and only if it's a name that has none.
  claim every count in 1..=names.slot_count {
    if (old self).has_room_for(count) {
      @has_room_for(if is_new_name { count - 1 } else { count })
    }
  }

  // If there's room, a name that isn't too long is given a slot.
  claim if (old self).has_room_for(1) and is_new_name and (old self).can_keep(parts.0, parts.1) {
    result is [:word(_, :new_name(_, _) | :opening_name(_))]
  }

  // A name that has a slot isn't spelled, so long as a packet has room for a piece of it.
  claim if is_name
      and (old self).holds(parts.1)
      and wire.header_size(old @decoder.number) + 4 <= @packet_size {
    result is [:word(_, :name(_) | :dated_name(_, _))]
  }

  if styles.split_listed(word) is some((style, id)) {
    // The style gives back the word's own bytes, so they're UTF-8 and won't show as a gap.
    prove style.apply(vocabulary.word(id)) == word.bytes
    prove style.apply(vocabulary.word(id)).utf8() == word
    return [@emit(:word(style, @listed_stem(id, may_predict)))]
  }

  (style, stem) = styles.split_unlisted(word)
  if looks_like_name(word) and @name_stem(style, stem) is some(name) {
    return [@emit(:word(style, name))]
  }

  @spell(style, stem)
}

pub fn Encoder.take_back(edit self) -> Record {
  claim @records == old @records + [result] and @events == old @events + [:take_back]
  claim @keeps_room_of(old self)

  @emit(:take_back)
}

pub fn Encoder.new_story(edit self) { @is_between_stories = true }

// The names of the story that's being told.
pub fn Encoder.names(self) -> read Names {
  if @is_between_stories { no_names } else { @decoder.names }
}

// The number of the next record.
pub fn Encoder.number(self) -> Number {
  Number.of(@decoder.number) else panic("the stream has run out of record numbers")
}

fn Encoder.listed_stem(self, id: WordId, may_predict: Bool) -> Stem {
  claim result is :listed(_) | :predicted(_)
  claim @decoder.text_of(result) is some(text) and text == vocabulary.word(id)

  if not may_predict or @decoder.number % prediction_break == 0 { return :listed(id) }
  if @decoder.rank_of(id) is some(rank) { :predicted(rank) } else { :listed(id) }
}

// Other unlisted words are seldom said again, and would crowd the names out of the table.
fn looks_like_name(word: [u8]) -> Bool { word.first() is some('A'..='Z' | 0x80..=0xff) }

// Returns none if the name has to be spelled. `mention` and `introduce` each say when that is.
fn Encoder.name_stem(self, style: Style, name: [u8]) -> Stem? {
  claim if result is some(stem) {
    @decoder.text_of(stem) is some(text)
      and text == name
      and name.size <= names.longest_name
      and @decoder.honors_leases(:word(style, stem))
      and wire.header_size(@decoder.number) + wire.record_size(:word(style, stem)) <= @packet_size
  }

  claim match result {
    some(:new_name(slot, _)) => not @is_between_stories
      and not @holds(name)
      and every earlier in 0..slot { not @is_free(earlier) }
    some(:opening_name(_)) => not @holds(name)
    some(stem) => @holds(name) and stem is :name(_) | :dated_name(_, _)
    none => if @holds(name) {
      @packet_size < wire.header_size(@decoder.number) + wire.smallest_piece
    } else {
      not @has_room_for(1) or not @can_keep(style, name)
    }
  }

  match @names().find(name, @number()) {
    some(slot) => @mention(style, name, slot)
    none => @introduce(style, name)
  }
}

// Refers to a name by its slot. It's spelled instead if no late viewer could learn it, or if
// there's no room for the mention. Both take 9-byte packets and the longest header.
fn Encoder.mention(self, style: Style, name: [u8], slot: Slot) -> Stem? {
  if not @has_room_to_refresh(name) { return none }

  number = @number()
  if not @names().is_in_handover(number) { return :name(slot) }

  // Only a one-letter name can get this far with no room for a date, and it's shorter spelled.
  if @room() < wire.style_size(style) + wire.dated_name_size { return none }
  :dated_name(slot, number - @names().stable_from)
}

// The header may have grown since the name got its slot, but pieces are enough for a late viewer. A
// one-letter name may fit whole in three bytes, where no piece does.
fn Encoder.has_room_to_refresh(self, name: [u8]) -> Bool {
  @room() >= wire.smallest_piece or wire.name_fits(name, @room())
}

// Gives a new name a slot. It's spelled instead if it's too long, or if the table is full.
fn Encoder.introduce(self, style: Style, name: [u8]) -> Stem? {
  if not @is_short_enough(style, name) { return none }
  slot = try @names().free_slot(@number())
  if @is_between_stories { :opening_name(name) } else { :new_name(slot, name) }
}

// A new name has to fit in one packet now, with its style, and in one refresh for as long as its
// lease may run.
fn Encoder.is_short_enough(self, style: Style, name: [u8]) -> Bool {
  claim if @can_keep(style, name) { result }

  last_number = @number() + names.longest_lease * names.period_size
  name.size <= names.longest_name
    and wire.name_fits(name, @room() - wire.style_size(style))
    and wire.name_fits(name, @packet_size - wire.header_size(last_number))
}

fn Encoder.spell(edit self, style: Style, stem: [u8]) -> List<Record> {
  claim @records == old @records + result
  claim if style.apply(stem).utf8() is some(word) { adds_word(old @events, @events, word) }
  claim @packet_size == old @packet_size and @decoder.number == old @decoder.number + result.size
  claim result.size > 0 and each_fits(result, old @decoder.number, @packet_size)

  claim @keeps_room_of(old self)

  var records = List<Record>(), rest = stem
  while not spelling.fits(rest, @room() - wire.style_size(style) - 1) {
    invariant @keeps_room_of(old self)
    invariant @records == old @records + records and @events == old @events
    invariant each_fits(records, old @decoder.number, @packet_size)
    invariant if records.is_empty() {
      rest == stem
    } else {
      @decoder.pieces is some(start) and start + rest == stem
    }

    size = spelling.fitting_size(rest, @room() - 1)
    piece = copy rest[..size]
    records.push(@emit(if records.is_empty() { :beginning(piece) } else { :middle(piece) }))
    rest = rest[size..]
  }

  last: Stem = if records.is_empty() { :spelled(copy rest) } else { :ending(copy rest) }
  records.push(@emit(:word(style, last)))
  records
}

// How large the next record can be, if it has a packet to itself.
fn Encoder.room(self) -> Int { @packet_size - wire.header_size(@number()) }

fn Encoder.emit(edit self, take record: Record) -> Record {
  proved require @decoder.honors_leases(record)
  proved require if record is :word(_, :new_name(_, name) | :opening_name(name)) {
    name.size <= names.longest_name
  }

  claim result == record and @records == old @records + [record]
  claim @packet_size == old @packet_size and @decoder.number == old @decoder.number + 1
  claim if record is :word(style, stem)
      and (old @decoder).text_of(stem) is some(text)
      and style.apply(text).utf8() is some(word) {
    adds_word(old @events, @events, word)
  }

  claim every slot in 0..names.slot_count {
    if (old self).is_free(slot) and not takes_slot(record, slot) { @is_free(slot) }
  }

  if record is :word(_, :opening_name(_)) { @is_between_stories = false }
  event = @decoder.apply(record)
  prove if record is :word(style, stem)
      and (old @decoder).text_of(stem) is some(text)
      and style.apply(text).utf8() is some(word) {
    event is some(:word(shown)) and shown.bytes == word.bytes
  }

  @records = proof_only(@records + [record])
  @events = proof_only(if event is some(shown) { @events + [shown] } else { @events })
  record
}

// Whether that many slots are free at the end of the table, which is filled from its start.
pub spec fn Encoder.has_room_for(self, count: Int) -> Bool {
  count <= names.slot_count
    and every slot in 0..names.slot_count { slot < names.slot_count - count or @is_free(slot) }
}

pub spec fn Encoder.keeps_room_of(self, before: Encoder) -> Bool {
  every slot in 0..names.slot_count { @is_free(slot) or not before.is_free(slot) }
}

spec fn Encoder.is_free(self, slot: Slot) -> Bool {
  @names().entries[slot].expires <= names.period_of(@decoder.number)
}

spec fn Encoder.holds(self, name: [u8]) -> Bool {
  any slot in 0..names.slot_count { not @is_free(slot) and @names().entries[slot].text == name }
}

// Whether the name would fit in a packet as a new one, for as long as its lease may run.
spec fn Encoder.can_keep(self, style: Style, name: [u8]) -> Bool {
  last_number = @decoder.number + names.longest_lease * names.period_size
  name.size <= names.longest_name
    and wire.header_size(last_number) + wire.style_size(style) + 2 + spelling.spelled_size(name)
      <= @packet_size
}

spec fn takes_slot(record: Record, slot: Slot) -> Bool {
  match record {
    :word(_, :new_name(taken, _)) => slot == taken
    :word(_, :opening_name(_)) => slot == 0
    else => false
  }
}

pub spec fn adds_word(before: [Event], after: [Event], word: [u8]) -> Bool {
  after.size == before.size + 1
    and before.is_prefix_of(after)
    and after[before.size] is :word(shown)
    and shown.bytes == word
}

// Whether each record fits in a packet of its own, if the first has this number.
spec fn each_fits(records: [Record], first: Int, packet_size: Int) -> Bool {
  every i, record in records {
    wire.header_size(first + i) + wire.record_size(record) <= packet_size
  }
}
