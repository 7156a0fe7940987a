// What a viewer should see, after a receiver's events.
import ./decoder { Event }

// A gap stands for one word, and `lost` for a stretch of unknown length.
pub type Item = word(Text) | gap | lost

// Remove that many items from the end of the screen, and then add these words and gaps.
pub data Repair { removed: Size, added: List<Item> }

pub type Transcript { pub readonly items: List<Item> }

pub fn Transcript.new() -> Transcript { Transcript { items: [] } }

pub fn Transcript.apply(edit self, event: Event) {
  spec before = old @items
  spec last = before.last()

  claim match event {
    :word(text) => @items == before + [:word(text)]
    :gap => @items == before + [:gap]
    :lost => @items == if last is some(:lost) { before } else { before + [:lost] }
    :take_back => @items
      == if last is some(:word(_) | :gap) { before[..before.size - 1] } else { before }
    :repair(repair) => @items == before[..max(before.size - repair.removed, 0)] + repair.added
  }

  // A correction that reaches a lost stretch may be meant for a word inside it, so it stops there.
  ends_in_loss = @items.last() is some(:lost)
  match event {
    :word(text) => @items.push(:word(text))
    :gap => @items.push(:gap)
    :lost => if not ends_in_loss { @items.push(:lost) }
    :take_back => if not ends_in_loss { _ = @items.pop() }
    :repair(repair) => {
      // A transcript that was begun after its receiver may not have them all.
      @items.truncate(max(@items.size - repair.removed, 0))
      @items.extend(repair.added)
    }
  }
}

// Returns the words with spaces between them, "[?]" for each gap and "[...]" for each lost stretch.
pub fn Transcript.text(self) -> Text {
  shown = @items.map(item => match item {
    :word(text) => text[..]
    :gap => "[?]"
    :lost => "[...]"
  })

  shown.join(" ")
}
