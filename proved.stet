// Laws about a viewer who may miss any part of the stream. This file is only here for its proofs.
//
// `truth` is the sender's decoder, and `Encoder.emit` shows that its records honor their leases. A
// new viewer agrees with it, and still does after each thing that can happen: a record that's
// missed, a header, a record that arrives, or a refresh. While they agree, the viewer is shown what
// the sender meant, or a gap.
import ./decoder { Decoder }
import ./names { Refresh, Slot }
import ./wire { Number, Record }

pub fn start() -> (Decoder, Decoder) {
  claim result.0.agrees_with(result.1)

  (Decoder.new(), Decoder.new())
}

// A viewer who joins late is one who has missed every record so far.
pub fn miss_record(viewer: Decoder, edit truth: Decoder, record: Record) {
  proved require viewer.agrees_with(truth), truth.honors_leases(record)
  claim viewer.agrees_with(truth)

  _ = truth.apply(record)
}

pub fn hear_header(edit viewer: Decoder, truth: Decoder, number: Number) {
  proved require viewer.agrees_with(truth), number == truth.number
  claim viewer.agrees_with(truth) and viewer.number == truth.number

  if viewer.number != number { viewer.skip_to(number) }
}

// Returns whether the viewer was shown the right thing, or else a gap in place of a word.
pub fn hear_record(edit viewer: Decoder, edit truth: Decoder, record: Record) -> Bool {
  proved require viewer.agrees_with(truth), viewer.number == truth.number
  proved require truth.honors_leases(record)
  claim result
  claim viewer.agrees_with(truth) and viewer.number == truth.number

  meant = truth.apply(record)
  shown = viewer.apply(record)
  shown == meant or (shown is some(:gap) and meant is some(:word(_)))
}

// A refresh also gives the viewer the name, for as long as the sender has it.
pub fn hear_refresh(edit viewer: Decoder, truth: Decoder, slot: Slot) {
  proved require viewer.agrees_with(truth), viewer.number == truth.number
  claim viewer.agrees_with(truth) and viewer.number == truth.number
  claim viewer.names.get(slot, viewer.number) == truth.names.get(slot, truth.number)

  // It changes nothing for a viewer who has missed nothing.
  claim if identical(old viewer, truth) { identical(viewer, truth) }

  if truth.names.get(slot, truth.number) is some(text) {
    viewer.refresh(Refresh { slot, portion: :whole(truth.names.lease(slot, truth.number)), text })
  }
}
