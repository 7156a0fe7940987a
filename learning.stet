// Laws about how a Decoder learns a name from refreshes. This file is only here for its proofs.
//
// In each, `meant` is the sender's decoder, and `viewer` is one that may have missed any records.
import ./decoder { Decoder }
import ./names { Entry, Refresh, Slot }
import ./replay

// Whether a viewer's entry is left over from a story that has ended.
spec fn is_left_over(entry: Entry, meant: Decoder) -> Bool {
  names.period_of(meant.number) < entry.expires and entry.as_of < meant.names.stable_from
}

// Whether the viewer has the sender's name for the slot, and can use it for a dated mention.
spec fn knows_name(viewer: Decoder, meant: Decoder, slot: Slot) -> Bool {
  viewer.names.get(slot, viewer.number) == meant.names.entries[slot].text[..]
    and meant.names.stable_from <= viewer.names.entries[slot].as_of
}

// A whole refresh gives the viewer the name, for as long as the sender has it.
pub fn learn_whole_name(edit viewer: Decoder, meant: Decoder, slot: Slot) {
  proved require viewer.agrees_with(meant), viewer.number == meant.number
  claim viewer.agrees_with(meant) and viewer.number == meant.number
  claim if meant.names.get(slot, meant.number) is none {
    viewer.names.get(slot, viewer.number) is none or is_left_over(viewer.names.entries[slot], meant)
  } else {
    knows_name(viewer, meant, slot)
  }

  // It changes nothing for a viewer who has missed nothing.
  claim if identical(old viewer, meant) { identical(viewer, meant) }

  if meant.names.get(slot, meant.number) is some(text) {
    viewer.refresh(Refresh { slot, portion: :whole(meant.names.lease(slot, meant.number)), text })
  }
}

// Pieces add up to the name. None takes away what's known, and each that joins on adds to it.
// If the viewer's entry is left over, they add up in its draft.
pub fn learn_piece(edit viewer: Decoder, meant: Decoder, piece: Refresh) {
  spec period = names.period_of(meant.number)
  spec actual = meant.names.entries[piece.slot]
  spec before = old viewer.names.entries[piece.slot]
  spec draft = draft_of(old viewer, piece.slot)
  spec has_start = period < before.expires and not is_left_over(before, meant)
  spec has_draft = not has_start and period < draft.expires and not is_left_over(draft, meant)

  proved require replay.is_in_step(viewer, meant), meant.names.confirms(piece, meant.number)
  claim if has_start {
    after = viewer.names.entries[piece.slot]
    before.text.is_prefix_of(after.text)
      and not is_left_over(after, meant)
      and (before.expires <= after.expires or period < draft.expires == after.expires)
      and (before.is_partial or not after.is_partial)
  }

  claim if piece.portion is :beginning(_) {
    after = viewer.names.entries[piece.slot]
    piece.text.is_prefix_of(after.text)
      and after.expires == actual.expires
      and not is_left_over(after, meant)
  }

  claim if piece.portion is :handover_beginning(_) {
    if is_left_over(before, meant) {
      is_left_over(draft, meant) or has_begun(draft_of(viewer, piece.slot), meant, piece.text)
    } else {
      has_begun(viewer.names.entries[piece.slot], meant, piece.text)
    }
  }

  claim if piece.portion is :middle(offset) and has_start and offset <= before.text.size {
    viewer.names.entries[piece.slot].text.size >= offset + piece.text.size
  }

  claim if piece.portion is :middle(offset) and has_draft and offset <= draft.text.size {
    has_begun(draft_of(viewer, piece.slot), meant, actual.text[..offset + piece.text.size])
  }

  claim if piece.portion is :ending(offset)
      and ((has_start and offset <= before.text.size)
        or (has_draft and offset <= draft.text.size)) {
    knows_name(viewer, meant, piece.slot)
  }

  viewer.refresh(piece)
}

// Whether a viewer's entry is of this story, still holds, and has at least this much of its name.
spec fn has_begun(entry: Entry, meant: Decoder, start: [u8]) -> Bool {
  names.period_of(meant.number) < entry.expires
    and not is_left_over(entry, meant)
    and start.is_prefix_of(entry.text)
}

// A slot with no draft counts as having one whose lease has run out.
spec fn draft_of(viewer: Decoder, slot: Slot) -> Entry { viewer.names.drafts[slot] else Entry {} }
