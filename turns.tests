test "names get one of any three evenly spaced turns of the round" {
  (start, step) = (each(0..7), each(1..7))
  expect [0, 1, 2].any(n => round[(start + n * step) % 7] != :repeats)
}

fn first_turns(count: Size) -> List<Turn> {
  var turns = Turns()
  List.filled_by(count, _ => turns.next())
}

test "no steady beat falls only on the repeats' turns" {
  (start, step) = (each(0..7), each(7, 8, 14, 56))
  turns = first_turns(1000)
  expect turns[start..].chunks(step).any(beat => beat[0] == :names)
}

test "repeats get at least 16 of any 50 turns" {
  turns = first_turns(5000)
  for start in 0..turns.size - 50 {
    expect turns[start..start + 50].count(turn => turn == :repeats) >= 16
  }
}
