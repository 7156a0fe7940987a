// The table of newly heard names.
//
// Each name has a lease on its slot, and the sender never gives the slot to another name until that
// has run out. Mentions only make a lease longer, so a receiver that misses some has a lease that
// ends too soon, and never too late. That's why it can keep its table across a loss, and still
// never show a slot's old name in place of its new one.
//
// A receiver may learn a name a piece at a time. What it has so far is held under the same lease,
// so pieces of two names are never joined.
//
// A new story cuts every lease short, and a receiver that misses its opening name still holds the
// old ones. Until those have all run out, which is the handover, each mention is dated: it says
// where the story began. A receiver then uses only an entry that it has known to be right since.
// A piece has no room for a date, so it can't renew a lease that may be from an earlier story.
// Nor can it drop that entry, which is usually right. So the pieces also go into a draft, which
// takes the entry's place once it's whole.
//
// Leases are measured in periods of eight records. Each `number` here is that of the next record.

pub const slot_count = 32
pub const period_size = 8

// Each mention adds this many periods to a name's lease, up to the longest.
pub const mention_lease = 32
pub const longest_lease = 255

// A piece gives its offset in one byte, so no name in a table is longer than this.
pub const longest_name = 255

// No handover lasts for this many records, since no lease does.
pub const story_age_limit = 2048

pub type Slot = Int where 0 <= it < slot_count
pub type Lease = Int where 0 <= it <= longest_lease
pub type Offset = Int where 0 <= it <= longest_name
pub type StoryAge = Int where 0 <= it < story_age_limit

pub data Entry {
  text: List<u8> = [],
  // The first period in which the name no longer holds.
  expires: Size = 0,
  // Whether the text is only the start of the name.
  is_partial: Bool = false,
  // The entry is right unless a story has begun from this record on.
  as_of: Int = 0,
}

// What an entry needs to know of the present: the period, and its table's `stable_from`.
data Now { period: Size, stable_from: Int }

// Which part of a name a refresh has.
pub type Portion =
  | whole(Lease)
  | beginning(Lease)
  | handover_beginning(Lease)
  | middle(Offset)
  | ending(Offset)

pub data Refresh { slot: Slot, portion: Portion, text: List<u8> }

pub type Names {
  pub readonly entries: [Entry; slot_count],
  // The pieces so far of each name that's being learned again, since its entry is in doubt.
  pub readonly drafts: [Entry?; slot_count],
  // No story has begun from this record on. Unless records were missed, it's the one that follows
  // the latest opening name.
  pub readonly stable_from: Int = 0,
  // The first period after the handover. Only the sender's is of any use.
  pub readonly handover_end: Size = 0,
}
  // A mention is one byte and copies its name, so this limits what any packet can cost a receiver.
  claim every entry in @entries { entry.text.size <= longest_name }
  claim every each in @drafts {
    if each is some(draft) { draft.text.size <= longest_name }
  }
  // A draft is only kept until it's whole.
  claim every each in @drafts {
    if each is some(draft) { draft.is_partial }
  }

// The period that the record with this number is in.
pub fn period_of(number: Size) -> Size {
  claim result * period_size <= number < (result + 1) * period_size

  number / period_size
}

pub fn Names.new() -> Names {
  Names { entries: [Entry {}; slot_count], drafts: [none; slot_count] }
}

fn Names.now(self, number: Size) -> Now {
  Now { period: period_of(number), stable_from: @stable_from }
}

// Returns the slot's name, unless its lease has run out or some of it is missing.
pub fn Names.get(self, slot: Slot, number: Size) -> [u8]? {
  if period_of(number) >= @entries[slot].expires or @entries[slot].is_partial { return none }
  @entries[slot].text[..]
}

// The same for a dated mention, which can't use a name from an earlier story.
pub fn Names.get_dated(self, slot: Slot, age: StoryAge, number: Size) -> [u8]? {
  if @entries[slot].as_of < number - age { return none }
  @get(slot, number)
}

pub fn Names.is_in_handover(self, number: Size) -> Bool { period_of(number) < @handover_end }

// Returns how many periods are left of the slot's lease, which is 0 if the slot is free.
pub fn Names.lease(self, slot: Slot, number: Size) -> Lease {
  max(@entries[slot].expires - period_of(number), 0)
}

pub fn Names.find(self, text: [u8], number: Size) -> Slot? {
  for slot in 0..slot_count {
    if @get(slot, number) == text { return slot }
  }

  none
}

pub fn Names.free_slot(self, number: Size) -> Slot? {
  for slot in 0..slot_count {
    if @entries[slot].expires <= period_of(number) { return slot }
  }

  none
}

// Goes on after a loss, in which a story may have begun.
pub fn Names.skip_to(edit self, number: Size) { @stable_from = number }

// Forgets every name, as this record opens a story.
pub fn Names.start_story(edit self, number: Size) {
  claim old @handover_end <= @handover_end
  claim every entry in old @entries { entry.expires <= @handover_end }

  for entry in @entries { @handover_end = max(@handover_end, entry.expires) }
  @entries = [Entry {}; slot_count]
  @stable_from = number + 1
}

// A name that's too long to keep leaves the slot empty, so that its mentions are gaps.
pub fn Names.define(edit self, slot: Slot, text: [u8], lease: Lease, number: Size) {
  @entries[slot] = if text.size <= longest_name {
    Entry { text, expires: period_of(number) + lease, as_of: @stable_from }
  } else {
    Entry {}
  }
}

pub fn Names.refresh(edit self, refresh: Refresh, number: Size) {
  @refresh_entry(refresh, number)
  @refresh_draft(refresh, @now(number))
}

fn Names.refresh_entry(edit self, refresh: Refresh, number: Size) {
  Refresh { slot, portion, text } = refresh
  match portion {
    :whole(lease) => @define(slot, text, lease, number)
    :beginning(lease) => @entries[slot].begin(text, lease, @now(number))
    :handover_beginning(lease) => @entries[slot].begin_in_handover(text, lease, @now(number))
    :middle(offset) => @entries[slot].add_piece(offset, text, is_last: false)
    :ending(offset) => @entries[slot].add_piece(offset, text, is_last: true)
  }
}

// A draft only begins for an entry that's in doubt, and is given to the entry once it's whole.
fn Names.refresh_draft(edit self, refresh: Refresh, now: Now) {
  Refresh { slot, portion, text } = refresh
  match portion {
    :whole(_) => @drafts[slot] = none
    :beginning(_) => {}
    :handover_beginning(lease) => if @entries[slot].is_in_doubt(now) {
      var draft = @drafts[slot].take() else Entry {}
      draft.begin_in_handover(text, lease, now)
      @drafts[slot] = draft
    }
    :middle(offset) | :ending(offset) => {
      var draft = @drafts[slot].take() else return
      draft.add_piece(offset, text, is_last: portion is :ending(_))
      if draft.is_partial { @drafts[slot] = draft } else { @entries[slot].learn_from(draft, now) }
    }
  }
}

// Whether its lease still runs, and a story may have begun since it was last known to be right.
fn Entry.is_in_doubt(self, now: Now) -> Bool { now.period < @expires and @as_of < now.stable_from }

fn Entry.begin(edit self, piece: [u8], lease: Lease, now: Now) {
  // While the old lease runs, this is the same name, so what's known of it is kept.
  if @expires <= now.period { self = Entry { is_partial: true } }
  @expires = now.period + lease
  @as_of = now.stable_from
  @add_piece(0, piece, is_last: false)
}

fn Entry.begin_in_handover(edit self, piece: [u8], lease: Lease, now: Now) {
  if @is_in_doubt(now) { @add_piece(0, piece, is_last: false) } else { @begin(piece, lease, now) }
}

// A piece may overlap what's known, but it's no use if something before it is missing.
fn Entry.add_piece(edit self, offset: Offset, piece: [u8], is_last: Bool) {
  if not @is_partial or offset > @text.size or piece.size > longest_name - offset { return }
  overlap = @text.size - offset
  if overlap < piece.size { @text.extend(piece[overlap..]) }
  @is_partial = not is_last
}

// Adds the names that another table of the same stream holds.
pub fn Names.learn_from(edit self, other: Names, number: Size) {
  @stable_from = min(@stable_from, other.stable_from)
  for slot in 0..slot_count { @entries[slot].learn_from(other.entries[slot], @now(number)) }
}

// If no story can have begun between the two entries, they're for the same name, so the longer
// lease is kept. Otherwise the later entry is.
fn Entry.learn_from(edit self, other: Entry, now: Now) {
  if other.expires <= now.period or other.is_partial { return }
  mine = min(@as_of, now.stable_from)
  theirs = min(other.as_of, now.stable_from)
  if @expires <= now.period or mine < theirs {
    self = other
  } else if mine == theirs {
    self = Entry { ..other, expires: max(@expires, other.expires) }
  }
}

// Extends the lease of the slot's name, if it has one.
pub fn Names.mention(edit self, slot: Slot, number: Size) {
  period = period_of(number)
  edit entry = @entries[slot]
  if period < entry.expires {
    entry.expires = min(entry.expires + mention_lease, period + longest_lease)
    entry.as_of = @stable_from
  }
}

// The same for a dated mention, which drops a name from an earlier story.
pub fn Names.mention_dated(edit self, slot: Slot, age: StoryAge, number: Size) {
  @stable_from = number - age
  if @entries[slot].as_of < @stable_from { @entries[slot] = Entry {} }
  @mention(slot, number)
}

// Whether this could be the table of a decoder that has missed nothing, as the sender's is.
pub spec fn Names.is_complete(self, number: Size) -> Bool {
  period = period_of(number)
  @stable_from <= number and every slot in 0..slot_count {
    entry = @entries[slot]
    entry.expires <= period + longest_lease
      and not entry.is_partial
      and entry.as_of <= number
      and (entry.expires <= period or entry.as_of == @stable_from)
      and @drafts[slot] is none
  }
}

// Whether all that it holds was learned before the record with this number.
pub spec fn Names.was_learned_by(self, number: Size) -> Bool {
  @stable_from <= number and every slot in 0..slot_count {
    @entries[slot].as_of <= number
      and if @drafts[slot] is some(draft) { draft.as_of <= number } else { true }
  }
}

// Whether each name that a viewer's table still holds is the sender's, with no longer a lease, or
// else is from an earlier story, and won't outlast the handover.
pub spec fn Names.agrees_with(self, truth: Names, number: Size) -> Bool {
  period = period_of(number)
  truth.is_complete(number) and every slot in 0..slot_count {
    truth.allows(@entries[slot], slot, period)
      and if @drafts[slot] is some(draft) { truth.allows(draft, slot, period) } else { true }
  }
}

spec fn Names.allows(self, believed: Entry, slot: Slot, period: Int) -> Bool {
  believed.expires <= period
    or if believed.as_of < @stable_from {
      believed.expires <= @handover_end
    } else {
      believed.agrees_with(@entries[slot])
    }
}

spec fn Entry.agrees_with(self, actual: Entry) -> Bool {
  @expires <= actual.expires
    and if @is_partial { @text.is_prefix_of(actual.text) } else { @text == actual.text }
}

// Whether the refresh is of a name that this table holds, and all that it says of it is true.
pub spec fn Names.confirms(self, refresh: Refresh, number: Size) -> Bool {
  name = @entries[refresh.slot].text
  periods_left = @entries[refresh.slot].expires - period_of(number)
  periods_left > 0 and match refresh.portion {
    :whole(lease) => lease == periods_left and refresh.text == name
    :beginning(lease) => {
      lease == periods_left
        and refresh.text.is_prefix_of(name)
        and @handover_end <= period_of(number)
    }
    :handover_beginning(lease) => lease == periods_left and refresh.text.is_prefix_of(name)
    :middle(offset) => offset <= name.size and refresh.text.is_prefix_of(name[offset..])
    :ending(offset) => offset <= name.size and refresh.text == name[offset..]
  }
}

pub spec fn Names.has_any(self, number: Size) -> Bool {
  any slot in 0..slot_count { period_of(number) < @entries[slot].expires }
}

// Whether no lease is longer than a refresh can say.
pub spec fn Names.has_leases_in_range(self, number: Size) -> Bool {
  every slot in 0..slot_count { @entries[slot].expires <= period_of(number) + longest_lease }
}
