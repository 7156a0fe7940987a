// The round of turns by which repeats and names take first call on spare bytes (spare.stet).
//
// A viewer may hear only every second or third packet, or only those may have much room. In this
// round, names get one of any three evenly spaced turns, unless they're whole rounds apart. So that
// even those can't shut the names out, about one round in eight has an extra turn.
//
// In a pause, repeats go round in order, so losses at a steady beat could take every copy of one
// record. But losing every Nth packet never takes two in a row. So every few rounds of a pause, a
// pair of extra turns both go to the same record, and each of the latest records has its pair.
import random
import ./wire { Age, repeat_window }

// Repeats have a `:reserve` turn only if they need it. In a `:paired` one, they begin with the
// record of that age.
pub type Turn = repeats | names | reserve | paired(Age)

const round: [Turn; 7] = [:repeats, :repeats, :names, :repeats, :names, :reserve, :names]

// This puts pairs from 24 to 26 turns apart. So any 500 have 16 whole pairs, and any 50 still have
// 16 other turns for repeats.
const rounds_per_pair = 3

pub type Turns {
  position: Size = 0,
  // The turns to take before the next round, last first.
  extra: List<Turn> = [],
  // How many rounds have ended since the last speech or pair, and which record is paired next.
  quiet_rounds: Size = 0,
  next_paired: Age = 1,
  // The seed is fixed, so the same calls always give the same packets.
  rng: random.Rng = random.new(1),
}

pub fn Turns.new() -> Turns { Turns {} }

pub fn Turns.next(edit self, is_pause: Bool) -> Turn {
  if not is_pause { @quiet_rounds = 0 }
  if @position >= round.size { @end_round() }
  if @extra.pop() is some(turn) { return turn }

  @position += 1
  round[@position - 1]
}

fn Turns.end_round(edit self) {
  @position = 0
  if @quiet_rounds < rounds_per_pair - 1 {
    @quiet_rounds += 1
    if @rng.next() % 8 == 0 { @extra = [:names] }
  } else {
    // The next round begins with repeats too, so names get a turn in between.
    @extra = [:names, :paired(@next_paired), :paired(@next_paired)]
    @next_paired = @next_paired % repeat_window + 1
    @quiet_rounds = 0
  }
}
