// Shares out the bytes that live text leaves free in a packet.
//
// Refreshes of names and repeats of recent records both want them. One of the two has first call,
// and the other gets what it leaves. `Spare.order` has the whole rule for which comes first.
import ./names { Names }
import ./repeater { Repeater }
import ./rotation { Rotation }
import ./turns { Turns }
import ./wire { Age, Record }

pub type Spare {
  turns: Turns = Turns(),
  pub readonly rotation: Rotation = Rotation(),
  pub readonly repeater: Repeater = Repeater(),
}

// Repeats may be told to begin with the record of a certain age.
type Taker = names | repeats(Age?)

const names_first: [Taker; 2] = [:names, :repeats(none)]
const repeats_first: [Taker; 2] = [:repeats(none), :names]

pub fn Spare.new() -> Spare { Spare {} }

fn Spare.order(edit self, room: Size, is_pause: Bool) -> [Taker; 2] {
  claim result is [:names, :repeats(_)] | [:repeats(_), :names]

  // Speech that leaves no room for a piece of a name takes no turn, since it would be wasted.
  if not is_pause and room < wire.smallest_piece { return names_first }

  match @turns.next(is_pause) {
    :names => names_first
    :repeats => repeats_first
    :paired(age) => [:repeats(age), :names]
    // Repeats need this turn if long words or a correction have put them behind.
    :reserve => if @repeater.is_behind(room) { repeats_first } else { names_first }
  }
}

// Adds refreshes and then repeats to a packet that can have `limit` bytes. `number` is that of the
// next record.
pub fn Spare.fill(
  edit self,
  edit packet: List<u8>,
  limit: Size,
  known: Names,
  number: Size,
  is_pause: Bool,
) {
  proved require packet.size <= limit, known.has_leases_in_range(number)
  claim never panics except [Rotation.add_credit]
  claim terminates
  claim packet.size <= limit and @repeater.sent == old @repeater.sent
  claim packet
    == old packet
      + @rotation.latest.flat_map(wire.refresh_bytes)
      + @repeater.latest.flat_map(wire.repeat_bytes)
  claim every refresh in @rotation.latest { known.confirms(refresh, number) }
  claim every repeat in @repeater.latest { repeat.is_copy_from(@repeater.sent) }
  claim if known.has_any(number) {
    @rotation.latest.size > 0 or limit - packet.size < wire.smallest_piece
  }

  room = limit - packet.size
  var refreshes = List<u8>(), repeats = List<u8>()
  for taker in @order(room, is_pause) {
    left = room - refreshes.size - repeats.size
    match taker {
      :names => refreshes = @rotation.fill(known, number, left)
      :repeats(first) => repeats = @repeater.fill(left, is_pause, first)
    }
  }

  packet.extend(refreshes)
  packet.extend(repeats)
}

// Keeps the bytes of each record of a packet, so that later ones can repeat it.
pub fn Spare.remember(edit self, take live: List<List<u8>>, records: ProofOnly<List<Record>>) {
  proved require live.size == records.size,
    every i, bytes in live { bytes == wire.record_bytes(records[i]) }

  @repeater.remember(live, records)
}
