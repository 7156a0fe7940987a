// Decides which names to repeat in a packet's spare bytes.
//
// With each packet, every name earns credit by how useful it is, and those with the most are
// repeated and start again from nothing. So useful names come round more often, and none is left
// out.
//
// If the name whose turn it is doesn't fit, it's sent in pieces. It can't wait for an emptier
// packet, since there may be none for as long as someone is speaking.
//
// A channel may lose packets at a steady beat, and then a steady rotation could lose the same name
// or piece every time round. So at uneven intervals it stalls: a packet's turns are taken again in
// the next one, which shifts all that follow.
import random
import ./names { Names, Offset, Portion, Refresh, Slot, slot_count }
import ./wire

// There are from this many to twice as many packets between stalls, so they cost 2% of the turns.
const stall_interval = 32

pub type Rotation {
  credits: [Int; slot_count],
  // The name that's being sent in pieces, and how many of its bytes have gone.
  unfinished: (Slot, Offset)? = none,
  packets_until_stall: Size = 2 * stall_interval,
  // The seed is fixed, so the same calls always give the same packets.
  rng: random.Rng = random.new(0),
  // The refreshes that `fill` last returned.
  pub readonly latest: ProofOnly<List<Refresh>> = proof_only([]),
}

pub fn Rotation.new() -> Rotation { Rotation { credits: [0; slot_count] } }

// Returns refreshes that take at most `room` bytes in all. `number` is that of the next record.
pub fn Rotation.fill(edit self, known: Names, number: Size, room: Size) -> List<u8> {
  proved require known.has_leases_in_range(number)
  claim never panics except [Rotation.add_credit]
  claim result.size <= room and @latest.size <= slot_count
  claim result == @latest.flat_map(wire.refresh_bytes)
  claim every refresh in @latest { known.confirms(refresh, number) }

  // No name is too long to be repeated in the room that there is.
  claim if room >= wire.smallest_piece and known.has_any(number) { @latest.size > 0 }

  (credits, unfinished) = (@credits, @unfinished)
  var out = List<u8>()
  spec var chosen = List<Refresh>()
  due = @line_up(known, number)
  for at, slot in due {
    invariant out.size <= room and out == chosen.flat_map(wire.refresh_bytes)
    invariant if at > 0 and room >= wire.smallest_piece { chosen.size > 0 }

    text = known.entries[slot].text
    lease = known.lease(slot, number)
    refresh = if wire.name_fits(text, room - out.size) {
      @end_turn(slot)
      Refresh { slot, portion: :whole(lease), text }
    } else if out.is_empty() and room >= wire.smallest_piece {
      @next_piece(slot, text, lease, known.is_in_handover(number), room)
    } else {
      continue
    }

    out.extend(wire.encode_refresh(refresh))
    spec chosen = chosen + [refresh]
  }

  if @packets_until_stall > 0 {
    @packets_until_stall -= 1
  } else {
    @credits = credits
    @unfinished = unfinished
    @packets_until_stall = stall_interval + Int(@rng.next() % stall_interval)
  }

  @latest = proof_only(chosen)
  out
}

// Gives each name its credit for one packet, and returns their slots in the order of their turns.
fn Rotation.line_up(edit self, known: Names, number: Size) -> List<Slot> {
  proved require known.has_leases_in_range(number)
  claim never panics except [Rotation.add_credit]
  claim every slot in result { names.period_of(number) < known.entries[slot].expires }
  claim result.size <= slot_count
  claim if known.has_any(number) { result.size > 0 }

  var due = List<Slot>()
  for slot in 0..slot_count {
    lease = known.lease(slot, number)
    if lease > 0 {
      @add_credit(slot, lease)
      due.push(slot)
    } else {
      @end_turn(slot)
    }
  }

  due.sort_by(slot => (@sent_size(slot) == 0, -@credits[slot]))
  due
}

// This could only overflow after 2^60 packets without a turn.
fn Rotation.add_credit(edit self, slot: Slot, lease: names.Lease) {
  @credits[slot] += usefulness(lease)
}

fn Rotation.next_piece(
  edit self,
  slot: Slot,
  text: [u8],
  lease: names.Lease,
  is_in_handover: Bool,
  room: Size,
) -> Refresh {
  proved require text.size <= names.longest_name, room >= wire.smallest_piece
  claim never panics

  // The slot may have gone to a shorter name since the last piece.
  start = if @sent_size(slot) < text.size { @sent_size(slot) } else { 0 }
  end = start + wire.fitting_piece_size(text[start..], room)
  portion: Portion = if start == 0 {
    if is_in_handover { :handover_beginning(lease) } else { :beginning(lease) }
  } else if end < text.size {
    :middle(start)
  } else {
    :ending(start)
  }

  if end < text.size { @unfinished = (slot, end) } else { @end_turn(slot) }
  Refresh { slot, portion, text: copy text[start..end] }
}

fn Rotation.sent_size(self, slot: Slot) -> Offset {
  if @unfinished is some((cut, size)) and cut == slot { size } else { 0 }
}

fn Rotation.end_turn(edit self, slot: Slot) {
  @credits[slot] = 0
  if @sent_size(slot) > 0 { @unfinished = none }
}

// A lease grows with each mention and shrinks with time, so this counts recent mentions, from 1
// to 8.
fn usefulness(lease: names.Lease) -> Int { lease.ceil_div(names.mention_lease) }
