// Runs whole programs over a channel that loses packets.
import random
import ./fixtures/studio { Studio }

const phrases: List<Text> = [
  "the prime minister said",
  "Heavy rain, heavy SNOW.",
  "still still still",
  "Okafor",
  "Okafor's",
  "OKAFOR",
  "Zoë,",
  "Llanfairpwllgwyngyll!",
  "levee",
]

type Step = phrase(u8) | say(Text) | take_back | new_story | send | lose | rejoin

test "any short program is received exactly, or with gaps" (steps: List<Step>, extra: u8) {
  var studio = Studio(9 + Int(extra) % 24)
  for step in steps {
    match step {
      :phrase(pick) => for word in phrases[Int(pick) % phrases.size].words() { studio.say(word) }
      :say(word) => studio.say(word)
      :take_back => studio.take_back()
      :new_story => studio.sender.new_story()
      :send => studio.send(false)
      :lose => studio.send(true)
      :rejoin => studio.rejoin()
    }
  }

  studio.finish()
  studio.expect_caught_up(["Okafor", "OKAFOR", "Zoë", "Llanfairpwllgwyngyll"])
}

// Generated programs are short, so this one runs for long enough to have long outages, and far more
// names than a table could hold.
test "a long program with outages is received exactly, or with gaps" {
  set_time_limit(120s)
  var studio = Studio(each(9, 13, 41)), rng = random.new(each(1, 2)), outage = 0
  story_length = each(none, some(40), some(1500))
  for _ in 0..6000 {
    if story_length is some(length) and rng.below(length) == 0 { studio.sender.new_story() }
    match rng.below(10) {
      0 => studio.take_back()
      1..=3 => studio.say("N{rng.below(1 + rng.below(150))}")
      4..=6 => for word in phrases[rng.below(phrases.size)].words() { studio.say(word) }
      else => {}
    }

    if outage == 0 and rng.below(20) == 0 { outage = 1 + rng.below(1 << rng.below(10)) }
    studio.send(outage > 0)
    outage = max(outage - 1, 0)
  }

  studio.finish()
  studio.expect_caught_up(List.filled_by(150, n => "N{n}"))
}
