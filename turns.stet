// Decides whether repeats or names have first call on a packet's spare bytes.
//
// A viewer may hear only every second or third packet, or only those may have much room. In this
// round, names get one of any three evenly spaced turns, unless they're whole rounds apart. So that
// even those can't shut the names out, about one round in eight has an extra turn.
import random

// Repeats have a `:reserve` turn only if they need it.
pub type Turn = repeats | names | reserve

const round: [Turn; 7] = [:repeats, :repeats, :names, :repeats, :names, :reserve, :names]

pub type Turns {
  position: Size = 0,
  // The seed is fixed, so the same calls always give the same packets.
  rng: random.Rng = random.new(1),
}

pub fn Turns.new() -> Turns { Turns {} }

pub fn Turns.next(edit self) -> Turn {
  if @position >= round.size {
    @position = 0
    if @rng.next() % 8 == 0 { return :names }
  }

  @position += 1
  round[@position - 1]
}
