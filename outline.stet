// As much as a receiver has to know of the screen to say how to repair it. It keeps no words, so it
// doesn't grow.
import ./decoder { Event }
import ./transcript { Repair, Transcript }

// Both count only the items since the last change of stream or new start.
pub data Outline {
  size: Size = 0,
  // Where the last "[...]" ends, if there is one. No correction reaches past that.
  floor: Size? = none,
}

// Follows what a Transcript does with a live event.
pub fn Outline.apply(edit self, event: Event) {
  match event {
    :word(_) | :gap => @size += 1
    :take_back => if @size > (@floor else 0) { @size -= 1 }
    :lost => {
      if @floor != @size { @size += 1 }
      @floor = @size
    }
    :repair(_) => panic("a repair isn't a live event")
  }
}

// Returns the repair that undoes a loss and all since, and applies these events in their place.
// `before` is the outline from just before that loss.
pub fn Outline.redraw(edit self, before: Outline, events: [Event?]) -> Repair {
  var after = before, added = Transcript()
  for each in events {
    event = each else continue
    after.apply(event)
    added.apply(event)
  }

  kept = after.size - added.items.size
  removed = @size - kept
  self = after
  Repair { removed, added: added.items }
}
