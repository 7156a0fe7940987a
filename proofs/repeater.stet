// Why the records that are chosen fit in the room.
part of repeater

// How many bytes it takes to repeat those that are chosen of the first `count` records.
spec fn total_cost(recent: [Recent], chosen: Choice, count: Int) -> Int {
  claim result >= 0

  if not (0 < count <= min(recent.size, repeat_window)) { return 0 }
  at = count - 1
  prefix_size = if at > 0 and chosen[at - 1] { 0 } else { repeat_prefix_size }
  total_cost(recent, chosen, at) + if chosen[at] { prefix_size + recent[at].bytes.size } else { 0 }
}

proof fn adds_cost(recent: [Recent], before: Choice, after: Choice, at: Int, count: Int) {
  require 0 <= at < recent.size, 0 <= count <= recent.size <= repeat_window
  require not before[at], every i in 0..repeat_window { after[i] == (before[i] or i == at) }
  claim total_cost(recent, after, count)
    == total_cost(recent, before, count)
      + (if at < count { recent[at].bytes.size } else { 0 })
      + (if at < count and (at == 0 or not before[at - 1]) { repeat_prefix_size } else { 0 })
      - (if at + 1 < count and before[at + 1] { repeat_prefix_size } else { 0 })

  if count > 0 { adds_cost(recent, before, after, at, count - 1) }
}

proof fn run_cost(recent: [Recent], chosen: Choice, start: Int, end: Int) {
  require 0 <= start < end <= recent.size <= repeat_window
  require start == 0 or not chosen[start - 1], every i in start..end { chosen[i] }
  claim total_cost(recent, chosen, end)
    == total_cost(recent, chosen, start)
      + repeat_prefix_size
      + recent[start..end].sum(each => each.bytes.size)

  if start + 1 < end { run_cost(recent, chosen, start, end - 1) }
}
