// The table of newly heard names.
//
// Each name has a lease on its slot, and the sender never gives the slot to another name until that
// has run out. Mentions only make a lease longer, so a receiver that misses some has a lease that
// ends too soon, and never too late. That's why it can keep its table across a loss, and still
// never show a slot's old name in place of its new one.
//
// Leases are measured in periods of eight records. Each `number` here is that of the next record.

pub const slot_count = 32
pub const period_size = 8

// Each mention adds this many periods to a name's lease, up to the longest.
pub const mention_lease = 32
pub const longest_lease = 255

pub type Slot = Int where 0 <= it < slot_count
pub type Lease = Int where 0 <= it <= longest_lease

// `expires` is the first period in which the name no longer holds.
pub data Entry { text: List<u8> = [], expires: Size = 0 }

pub data Refresh { slot: Slot, lease: Lease, text: List<u8> }

pub type Names { pub readonly entries: [Entry; slot_count] }

pub fn Names.new() -> Names { Names { entries: [Entry {}; slot_count] } }

// Returns the slot's name, unless its lease has run out.
pub fn Names.get(self, slot: Slot, number: Size) -> [u8]? {
  if number / period_size < @entries[slot].expires { @entries[slot].text[..] } else { none }
}

// Returns what a receiver needs to learn the slot's name, if it has one.
pub fn Names.refresh_for(self, slot: Slot, number: Size) -> Refresh? {
  text = try @get(slot, number)
  Refresh { slot, lease: @entries[slot].expires - number / period_size, text }
}

pub fn Names.find(self, text: [u8], number: Size) -> Slot? {
  for slot in 0..slot_count {
    if @get(slot, number) == text { return slot }
  }

  none
}

pub fn Names.free_slot(self, number: Size) -> Slot? {
  for slot in 0..slot_count {
    if @get(slot, number) is none { return slot }
  }

  none
}

pub fn Names.define(edit self, slot: Slot, text: [u8], lease: Lease, number: Size) {
  @entries[slot] = Entry { text, expires: number / period_size + lease }
}

// Extends the lease of the slot's name, if it has one.
pub fn Names.mention(edit self, slot: Slot, number: Size) {
  period = number / period_size
  edit entry = @entries[slot]
  if period < entry.expires {
    entry.expires = min(entry.expires + mention_lease, period + longest_lease)
  }
}

// Whether each name that a viewer's table still holds is the sender's, with no longer a lease.
pub spec fn Names.agrees_with(self, truth: Names, number: Int) -> Bool {
  period = number / period_size
  every slot in 0..slot_count {
    believed = @entries[slot]
    actual = truth.entries[slot]
    actual.expires <= period + longest_lease
      and (believed.expires <= period
        or (believed.text == actual.text and believed.expires <= actual.expires))
  }
}
