// As much as a receiver has to know of the screen to say how to repair it. It keeps no words, so it
// doesn't grow.
import ./decoder { Event }
import ./transcript { Item, Repair, Transcript }

// No stream has this many records, even with those of its last packet.
pub const size_limit = 1 << 50

// Both count only the items since the last change of stream or new start.
pub data Outline {
  size: Size = 0,
  // Where the last "[...]" ends, if there is one. No correction reaches past that.
  floor: Size? = none,
}

// Follows what a Transcript does with a live event.
pub fn Outline.apply(edit self, event: Event) {
  proved require event is not :repair(_)

  match event {
    :word(_) | :gap => @size += 1
    :take_back => if @size > (@floor else 0) { @size -= 1 }
    :lost => {
      if @floor != @size { @size += 1 }
      @floor = @size
    }
    :repair(_) => panic("a repair isn't a live event")
  }
}

// Returns the repair that undoes a loss and all since, and applies these events in their place.
// `before` is the outline from just before that loss, of that `screen`.
pub fn Outline.redraw(
  edit self,
  before: Outline,
  events: [Event?],
  screen: ProofOnly<List<Item>>,
) -> Repair {
  spec base = screen.size - before.size

  proved require before.describes(screen, base), before.size <= @size <= size_limit
  proved require every event in events { event is not some(:lost | :repair(_)) }
  claim never panics
  claim @describes(transcript.drawn(screen, events), base) and not result.added.has(:lost)
  claim 0 <= old @size - result.removed <= before.size
    and transcript.drawn(screen, events)
      == screen[..base + old @size - result.removed] + result.added

  var after = before, added = Transcript()
  for at, each in events {
    invariant after.describes(transcript.drawn(screen, events[..at]), base)

    // The screen is what the corrections have left of the old one, and then all that's been added.
    invariant transcript.drawn(screen, events[..at])
      == screen[..base + after.size - added.items.size] + added.items

    event = each else continue
    after.apply(event)
    added.apply(event)
  }

  kept = after.size - added.items.size
  removed = @size - kept
  self = after
  Repair { removed, added: added.items }
}

// Whether this is the outline of a screen whose first `base` items aren't counted.
pub spec fn Outline.describes(self, screen: [Item], base: Int) -> Bool {
  end_of_loss = if @floor is some(floor) { base + floor } else { 0 }
  0 <= base <= end_of_loss <= screen.size
    and screen.size == base + @size
    and (@floor is none or (end_of_loss > 0 and screen[end_of_loss - 1] is :lost))
    and every i in end_of_loss..screen.size { screen[i] is not :lost }
}
