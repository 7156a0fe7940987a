// The steps behind the laws in replay.stet, a record or a refresh at a time.
part of replay

proof fn miss_record(viewer: Decoder, truth: Decoder, missed: Record) {
  require viewer.agrees_with(truth), truth.honors_leases(missed)
  claim if record(truth, missed) is some(meant) {
    viewer.agrees_with(meant.0) and meant.0.number == truth.number + 1
  }
}

proof fn hear_header(viewer: Decoder, truth: Decoder, number: Number) {
  require viewer.agrees_with(truth), number == truth.number
  claim is_in_step(header(viewer, number), truth)
}

pub proof fn hear_record(viewer: Decoder, truth: Decoder, heard: Record) {
  require is_in_step(viewer, truth), truth.honors_leases(heard)
  claim if record(truth, heard) is some(meant) and record(viewer, heard) is some(shown) {
    is_in_step(shown.0, meant.0)
  }

  claim if record(truth, heard) is some(meant) and record(viewer, heard) is some(shown) {
    shown.1 == meant.1 or (shown.1 is some(:gap) and meant.1 is some(:word(_)))
  }

  // Each kind of name changes the table in its own way, so they're proved one at a time.
  if record(truth, heard) is some(meant) and record(viewer, heard) is some(shown) {
    match heard {
      :word(_, :name(_)) => { prove is_in_step(shown.0, meant.0) }
      :word(_, :dated_name(_, _)) => { prove is_in_step(shown.0, meant.0) }
      :word(_, :new_name(_, _)) => { prove is_in_step(shown.0, meant.0) }
      :word(_, :opening_name(_)) => { prove is_in_step(shown.0, meant.0) }
      else => { prove is_in_step(shown.0, meant.0) }
    }
  }
}

proof fn hear_records(viewer: Decoder, truth: Decoder, heard: [Record]) {
  require is_in_step(viewer, truth), honors_leases(truth, heard)
  claim if records(truth, heard) is some(meant) and records(viewer, heard) is some(shown) {
    is_in_step(shown.decoder, meant.decoder) and is_same_or_gaps(shown.events, meant.events)
  }

  if heard.last() is some(last) {
    earlier = heard[..heard.size - 1]
    hear_records(viewer, truth, earlier)
    if records(truth, earlier) is some(meant) and records(viewer, earlier) is some(shown) {
      hear_record(shown.decoder, meant.decoder, last)
    }
  }
}

proof fn hear_refresh(viewer: Decoder, truth: Decoder, heard: Refresh) {
  require is_in_step(viewer, truth), truth.names.confirms(heard, truth.number)
  claim if refresh(viewer, heard) is some(next) { is_in_step(next, truth) }
  claim if refresh(viewer, heard) is some(next) and identical(viewer, truth) {
    identical(next, truth)
  }
}

pub proof fn hear_refreshes(viewer: Decoder, truth: Decoder, heard: [Refresh]) {
  require is_in_step(viewer, truth),
    every each in heard { truth.names.confirms(each, truth.number) }
  claim if refreshes(viewer, heard) is some(next) { is_in_step(next, truth) }
  claim if refreshes(viewer, heard) is some(next) and identical(viewer, truth) {
    identical(next, truth)
  }

  if heard.last() is some(last) {
    earlier = heard[..heard.size - 1]
    hear_refreshes(viewer, truth, earlier)
    if refreshes(viewer, earlier) is some(before) { hear_refresh(before, truth, last) }
  }
}
