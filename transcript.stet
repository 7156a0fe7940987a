// What a viewer should see, after a receiver's events.
import ./decoder { Event }

// A gap stands for one word, and `lost` for a stretch of unknown length.
pub type Item = word(Text) | gap | lost

// Remove that many items from the end of the screen, and then add these words and gaps.
pub data Repair { removed: Size, added: List<Item> }

pub type Transcript { pub readonly items: List<Item> }

pub fn Transcript.new() -> Transcript { Transcript { items: [] } }

pub fn Transcript.apply(edit self, event: Event) {
  claim @items == after(old @items, event)

  // A correction that reaches a lost stretch may be meant for a word inside it, so it stops there.
  ends_in_loss = @items.last() is some(:lost)
  match event {
    :word(text) => @items.push(:word(text))
    :gap => @items.push(:gap)
    :lost => if not ends_in_loss { @items.push(:lost) }
    :take_back => if not ends_in_loss { _ = @items.pop() }
    :repair(repair) => {
      // A transcript that was begun after its receiver may not have them all.
      @items.truncate(max(@items.size - repair.removed, 0))
      @items.extend(repair.added)
    }
  }
}

// Returns the words with spaces between them, "[?]" for each gap and "[...]" for each lost stretch.
pub fn Transcript.text(self) -> Text {
  shown = @items.map(item => match item {
    :word(text) => text[..]
    :gap => "[?]"
    :lost => "[...]"
  })

  shown.join(" ")
}

// The screen after an event.
pub spec fn after(items: [Item], event: Event) -> [Item] {
  last = items.last()
  match event {
    :word(text) => items + [:word(text)]
    :gap => items + [:gap]
    :lost => if last is some(:lost) { items } else { items + [:lost] }
    :take_back => if last is some(:word(_) | :gap) { items[..items.size - 1] } else { items }
    :repair(repair) => items[..max(items.size - repair.removed, 0)] + repair.added
  }
}

pub spec fn after_all(items: [Item], events: [Event]) -> [Item] {
  last = events.last() else return items
  after(after_all(items, events[..events.size - 1]), last)
}

// The screen after some records, given the event of each. A piece of a long word may have none.
pub spec fn drawn(items: [Item], told: [Event?]) -> [Item] {
  if told.is_empty() { return items }
  before = drawn(items, told[..told.size - 1])
  if told[told.size - 1] is some(event) { after(before, event) } else { before }
}

// Whether the repair's items are just words and gaps, and the screen ends with them.
pub spec fn Repair.ends(self, items: [Item]) -> Bool {
  not @added.has(:lost)
    and @added.size <= items.size
    and items[items.size - @added.size..] == @added
}
