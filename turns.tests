test "names get one of any three evenly spaced turns of the round" {
  (start, step) = (each(0..7), each(1..7))
  expect [0, 1, 2].any(n => round[(start + n * step) % 7] != :repeats)
}

fn first_turns(count: Size, is_pause: Bool) -> List<Turn> {
  var turns = Turns()
  List.filled_by(count, _ => turns.next(is_pause))
}

test "no steady beat falls only on the repeats' turns" {
  (start, step) = (each(0..26), each(7, 8, 14, 24, 25, 26, 56))
  turns = first_turns(1000, is_pause: each(false, true))
  expect turns[start..].chunks(step).any(beat => beat[0] == :names)
}

test "repeats get at least 16 of any 50 turns" {
  turns = first_turns(5000, is_pause: each(false, true))
  for start in 0..turns.size - 50 {
    expect turns[start..start + 50].count(turn => turn == :repeats) >= 16
  }
}

test "any 500 turns of a pause have two in a row for each record" {
  turns = first_turns(5000, is_pause: true)
  for start in 0..turns.size - 500 {
    var paired = Set<Int>()
    for at in start + 1..start + 500 {
      if turns[at] is :paired(age) and turns[at - 1] == turns[at] { paired.add(age) }
    }

    expect paired.size == 16
  }
}
