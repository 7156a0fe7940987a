// Decides which recent records to repeat in a packet's spare bytes.
//
// Those that have gone longest without a repeat come first. So in a pause, each that fits is in one
// of any 16 packets where repeats have first call. Speech leaves too little room for them all, so
// there the latest few come before the rest.
import ./wire { repeat_prefix_size, repeat_window }

// How many of the latest records come first in speech.
const fresh_count = 6

// A record is overdue if it hasn't been repeated by the time that it's this many records back.
const overdue_age = 3

// A record's idle time is counted in packets, and starts at the longest. That's more than a pause
// needs to repeat them all, so there's no use in counting further.
const longest_idle = 64

type Idle = Int where 0 <= it <= longest_idle

// A record was alone if it was the only one in its packet.
data Recent { bytes: List<u8>, was_alone: Bool, idle: Idle = longest_idle }

// Says which of the recent records are to be repeated.
type Choice = [Bool; repeat_window]

pub type Repeater {
  // The last records that were sent, oldest first.
  recent: List<Recent> = [],
}

pub fn Repeater.new() -> Repeater { Repeater {} }

// Keeps the bytes of each record of a packet, for those that follow it.
pub fn Repeater.remember(edit self, take records: List<List<u8>>) {
  was_alone = records.size == 1
  for bytes in take records {
    if @recent.size == repeat_window { @recent.remove(0) }
    @recent.push(Recent { bytes, was_alone })
  }
}

// Whether an overdue record would fit in the room. Speech with several records in a packet doesn't
// count, since it would always be behind.
pub fn Repeater.is_behind(self, room: Size) -> Bool {
  older = @recent[..max(@recent.size + 1 - overdue_age, 0)]
  older.any(each => each.idle == longest_idle and repeat_prefix_size + each.bytes.size <= room)
    and @recent.all(each => each.was_alone)
}

// Returns repeats that take at most `room` bytes in all.
pub fn Repeater.fill(edit self, room: Size, is_pause: Bool) -> List<u8> {
  chosen = @choose(room, is_pause)
  for at, edit each in @recent {
    each.idle = if chosen[at] { 0 } else { min(each.idle + 1, longest_idle) }
  }

  @encode(chosen)
}

fn Repeater.choose(self, room: Size, is_pause: Bool) -> Choice {
  first_fresh = if is_pause { 0 } else { @recent.size - fresh_count }
  var due = List.filled_by(@recent.size, at => at)
  due.sort_by(at => (at < first_fresh, -@recent[at].idle))

  var chosen: Choice = [false; repeat_window], used = 0
  for at in due {
    // Records in a row share one prefix.
    var cost = repeat_prefix_size + @recent[at].bytes.size
    if at > 0 and chosen[at - 1] { cost -= repeat_prefix_size }
    if at + 1 < @recent.size and chosen[at + 1] { cost -= repeat_prefix_size }
    if cost > room - used { continue }

    chosen[at] = true
    used += cost
  }

  chosen
}

fn Repeater.encode(self, chosen: Choice) -> List<u8> {
  var out = List<u8>(), start = 0
  for at in 0..@recent.size {
    if not chosen[at] {
      start = at + 1
    } else if at + 1 == @recent.size or not chosen[at + 1] {
      out.extend(wire.repeat_prefix(@recent.size - start, at + 1 - start))
      for each in @recent[start..at + 1] { out.extend(each.bytes) }
      start = at + 1
    }
  }

  out
}
