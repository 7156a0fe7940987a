// Decides which recent records to repeat in a packet's spare bytes.
//
// Those that have gone longest without a repeat come first. So in a pause, each that fits is in one
// of any 16 packets where repeats have first call, not counting paired turns, which spend two
// packets on one record (turns.stet). Speech leaves too little room for them all, so there the
// latest few come before the rest.
//
// That repeats most records only once, and so soon that a short outage can take both copies. Near a
// correction it would leave a withdrawn word up. So those records become urgent once such an outage
// would be over, and go ahead of the rest for one more repeat.
import ./wire { Age, Record, Repeat, repeat_prefix_size, repeat_window }

part proofs/repeater

// How many of the latest records come first in speech.
const fresh_count = 6

// A record is overdue if it hasn't been repeated by the time that it's this many records back.
const overdue_age = 3

// How many records in a row can be lost near a correction, and still be repeated afterward.
const short_outage = 4

// A repeat is forgotten after this many packets, and then counts as none. That's more than a pause
// needs to repeat every record.
const repeat_memory = 64

type Idle = Int where 0 <= it < repeat_memory

data Recent {
  bytes: List<u8>,
  // Whether it was the only record in its packet.
  was_alone: Bool,
  // How many packets have followed its last repeat, if it has had one.
  idle: Idle? = none,
  is_urgent: Bool = false,
}

// Records are chosen in this order. Where they take turns, the one that has waited longest goes
// first. Otherwise the oldest does.
table Priority | takes_turns: Bool {
  paired       | false
  urgent       | false
  fresh        | true
  stale        | true
}

// Says which of the recent records are to be repeated.
type Choice = [Bool; repeat_window]

pub type Repeater {
  // The last records that were sent, oldest first.
  recent: List<Recent> = [],
  // Every record that was sent, and the repeats that `fill` last returned.
  pub readonly sent: ProofOnly<List<Record>> = proof_only([]),
  pub readonly latest: ProofOnly<List<Repeat>> = proof_only([]),
}
  claim @recent.size == min(@sent.size, repeat_window)
  claim every i, each in @recent {
    each.bytes == wire.record_bytes(@sent[@sent.size - @recent.size + i])
  }

pub fn Repeater.new() -> Repeater { Repeater {} }

// Keeps the bytes of each record of a packet, for those that follow it.
pub fn Repeater.remember(edit self, take live: List<List<u8>>, records: ProofOnly<List<Record>>) {
  proved require live.size == records.size,
    every i, bytes in live { bytes == wire.record_bytes(records[i]) }
  claim never panics
  claim @sent == old @sent + records

  was_alone = live.size == 1
  for at, bytes in take live {
    invariant every i, each in @recent {
      each.bytes == wire.record_bytes((@sent + records)[@sent.size + at - @recent.size + i])
    }

    if @recent.size == repeat_window { @recent.remove(0) }
    @recent.push(Recent { bytes, was_alone })
    if @recent.size >= short_outage { mark_urgent(edit @recent[@recent.size - short_outage..]) }
  }

  @sent = proof_only(@sent + records)
}

// Takes the latest records, which a short outage could just have cost a viewer, and marks those
// that a correction's repair would need.
fn mark_urgent(edit outage: [Recent]) {
  proved require outage.size == short_outage
  claim never panics
  claim every i, each in outage { each.bytes == (old outage)[i].bytes }

  if outage[0].is_correction() {
    // A loss is repaired whole, so the correction needs all that was lost with it.
    for edit each in outage { each.is_urgent = true }
  } else if outage[1..].any(each => each.is_correction()) {
    // The first record may stand between that correction and its word.
    outage[0].is_urgent = true
  }
}

// Whether an urgent or overdue record would fit in the room. Speech with several records in a
// packet doesn't count, since it would always be behind.
pub fn Repeater.is_behind(self, room: Size) -> Bool {
  older = @recent[..max(@recent.size + 1 - overdue_age, 0)]
  has_overdue = older.any(each => each.idle is none and each.fits(room))
  has_urgent = @recent.any(each => each.is_urgent and each.fits(room))
  (has_overdue or has_urgent) and @recent.all(each => each.was_alone)
}

fn Recent.fits(self, room: Size) -> Bool { repeat_prefix_size + @bytes.size <= room }

fn Recent.is_correction(self) -> Bool { wire.is_take_back(@bytes) }

// How many packets it has waited for a repeat. One that has had none has waited longest.
fn Recent.wait(self) -> Int { @idle else repeat_memory }

// Returns repeats that take at most `room` bytes in all. If `first` is given, the record of that
// age goes ahead of all others.
pub fn Repeater.fill(edit self, room: Size, is_pause: Bool, first: Age? = none) -> List<u8> {
  claim never panics
  claim result.size <= room and @latest.size <= repeat_window
  claim result == @latest.flat_map(wire.repeat_bytes)
  claim @sent == old @sent and every repeat in @latest { repeat.is_copy_from(@sent) }

  chosen = @choose(room, is_pause, first)
  out = @encode(chosen)
  for at, edit each in @recent {
    if chosen[at] {
      each.idle = 0
      each.is_urgent = false
    } else if each.idle is some(idle) {
      each.idle = Idle.of(idle + 1)
    }
  }

  out
}

fn Repeater.choose(self, room: Size, is_pause: Bool, first: Age?) -> Choice {
  claim never panics
  claim total_cost(@recent, result, @recent.size) <= room

  due = @line_up(room, is_pause, first)
  var chosen: Choice = [false; repeat_window], used = 0
  for turn, at in due {
    invariant total_cost(@recent, chosen, @recent.size) <= used <= room
    invariant every later in due[turn..] { not chosen[later] }

    // Records in a row share one prefix.
    var cost = repeat_prefix_size + @recent[at].bytes.size
    if at > 0 and chosen[at - 1] { cost -= repeat_prefix_size }
    if at + 1 < @recent.size and chosen[at + 1] { cost -= repeat_prefix_size }
    if cost > room - used { continue }

    spec before = chosen
    chosen[at] = true
    proof adds_cost(@recent, before, chosen, at, @recent.size)
    used += cost
  }

  chosen
}

// Returns the positions of the records that could fit, in the order in which they're offered room.
fn Repeater.line_up(self, room: Size, is_pause: Bool, first: Age?) -> List<Int> {
  var due = List.filled_by(@recent.size, at => at)
  due.retain(at => @recent[at].fits(room))

  // A key is one Int, which sorts faster than a pair, and no wait outweighs a step in priority. The
  // sort is stable, so of two records with the same key the older goes first.
  var keys = [0; repeat_window]
  for at in due {
    priority = @priority(at, is_pause, first)
    wait = if priority.takes_turns { @recent[at].wait() } else { 0 }
    keys[at] = Int(priority) * (repeat_memory + 1) - wait
  }

  due.sort_by(at => keys[at])
  due
}

fn Repeater.priority(self, at: Size, is_pause: Bool, first: Age?) -> Priority {
  proved require at < @recent.size

  age = @recent.size - at
  if first == age { return :paired }
  if @recent[at].is_urgent { return :urgent }
  if is_pause or age <= fresh_count { :fresh } else { :stale }
}

fn Repeater.encode(edit self, chosen: Choice) -> List<u8> {
  claim never panics
  claim @recent == old @recent and @sent == old @sent
  claim result.size == total_cost(@recent, chosen, @recent.size) and @latest.size <= repeat_window
  claim result == @latest.flat_map(wire.repeat_bytes)
  claim every repeat in @latest { repeat.is_copy_from(@sent) }

  var out = List<u8>(), start = 0
  spec var repeats = List<Repeat>()
  for at in 0..@recent.size {
    invariant 0 <= start <= at and every i in start..at { chosen[i] }
    invariant if start < at { at < @recent.size and chosen[at] }
    invariant start == 0 or start == @recent.size or not chosen[start - 1] or not chosen[start]
    invariant out.size == total_cost(@recent, chosen, start)

    if not chosen[at] {
      start = at + 1
    } else if at + 1 == @recent.size or not chosen[at + 1] {
      out.extend(@encode_run(start, at + 1))
      spec repeats = repeats + [@run(start, at + 1)]
      proof run_cost(@recent, chosen, start, at + 1)
      start = at + 1
    }
  }

  @latest = proof_only(repeats)
  out
}

fn Repeater.encode_run(self, start: Size, end: Size) -> List<u8> {
  proved require start < end <= @recent.size
  claim never panics
  claim result == wire.repeat_bytes(@run(start, end))
  claim result.size == repeat_prefix_size + @recent[start..end].sum(each => each.bytes.size)

  proof flat_map_same(
    @recent[start..end],
    each => each.bytes,
    @run(start, end).records,
    wire.record_bytes,
  )
  var out = List<u8>()
  out.extend(wire.repeat_prefix(@recent.size - start, end - start))
  spec prefix = out
  for at, each in @recent[start..end] {
    invariant out == prefix + @recent[start..end][..at].flat_map(done => done.bytes)

    out.extend(each.bytes)
  }

  out
}

spec fn Repeater.run(self, start: Int, end: Int) -> Repeat {
  require 0 <= start < end <= @recent.size

  first = @sent.size - @recent.size
  Repeat { age: @recent.size - start, records: @sent[first + start..first + end] }
}
