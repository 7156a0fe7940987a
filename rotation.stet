// Decides which names to repeat in a packet's spare bytes.
//
// With each packet, every name earns credit by how useful it is, and those with the most are
// repeated and start again from nothing. So useful names come round more often, and none is left
// out.
import ./names { Names, Refresh, Slot, slot_count }
import ./wire

pub type Rotation { credits: [Int; slot_count] }

pub fn Rotation.new() -> Rotation { Rotation { credits: [0; slot_count] } }

// Returns refreshes that take at most `room` bytes in all. `number` is that of the next record.
pub fn Rotation.fill(edit self, known: Names, number: Size, room: Size) -> List<u8> {
  claim result.size <= room

  var due = List<Slot>()
  for slot in 0..slot_count {
    lease = known.lease(slot, number)
    if lease > 0 {
      @credits[slot] += usefulness(lease)
      due.push(slot)
    } else {
      @credits[slot] = 0
    }
  }

  due.sort_by(slot => -@credits[slot])

  // A name that doesn't fit keeps its credit, and so its place for an emptier packet.
  var out = List<u8>()
  for slot in due {
    text = known.entries[slot].text
    if not wire.name_fits(text, room - out.size) { continue }
    refresh = Refresh { slot, portion: :whole(known.lease(slot, number)), text }
    out.extend(wire.encode_refresh(refresh))
    @credits[slot] = 0
  }

  out
}

// A lease grows with each mention and shrinks with time, so this counts recent mentions, from 1
// to 8.
fn usefulness(lease: names.Lease) -> Int { lease.ceil_div(names.mention_lease) }
