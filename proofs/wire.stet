// Why `parse` undoes encoding.
part of wire

spec fn is_refresh_code(code: u8) -> Bool {
  code == piece_code or first_refresh <= code < first_predicted
}

spec fn is_stem_code(code: u8) -> Bool {
  code == spelled_code
    or code == ending_code
    or code == new_name_code
    or first_listed <= code < first_style
    or first_name <= code < first_refresh
    or first_predicted <= code
}

// Whether the input is what's left of the packet after that many of each kind of item.
spec fn is_left(input: [u8], sent: Packet, records: Int, refreshes: Int, repeats: Int) -> Bool {
  opaque

  claim if result {
    0 <= records <= sent.records.size
      and 0 <= refreshes <= sent.refreshes.size
      and 0 <= repeats <= sent.repeats.size
  }

  claim if result and input.is_empty() {
    records == sent.records.size
      and refreshes == sent.refreshes.size
      and repeats == sent.repeats.size
  }

  0 <= records <= sent.records.size
    and 0 <= refreshes <= sent.refreshes.size
    and 0 <= repeats <= sent.repeats.size
    and (refreshes + repeats == 0 or records == sent.records.size)
    and (repeats == 0 or refreshes == sent.refreshes.size)
    and is_padded(
      input,
      sent.records[records..].flat_map(record_bytes)
        + sent.refreshes[refreshes..].flat_map(refresh_bytes)
        + sent.repeats[repeats..].flat_map(repeat_bytes),
    )
}

// The same, taken apart as the parser does it: one item or a zero, and then the rest.
spec fn comes_next(input: [u8], sent: Packet, records: Int, refreshes: Int, repeats: Int) -> Bool {
  if sent.records.get(records) is some(record) {
    refreshes == 0
      and repeats == 0
      and input.starts_with(record_bytes(record))
      and is_left(input[record_bytes(record).size..], sent, records + 1, refreshes, repeats)
  } else if sent.refreshes.get(refreshes) is some(refresh) {
    input.starts_with(refresh_bytes(refresh))
      and is_left(input[refresh_bytes(refresh).size..], sent, records, refreshes + 1, repeats)
  } else if sent.repeats.get(repeats) is some(repeat) {
    input.starts_with(repeat_bytes(repeat))
      and is_left(input[repeat_bytes(repeat).size..], sent, records, refreshes, repeats + 1)
  } else {
    input.size > 0
      and input[0] == padding
      and is_left(input[1..], sent, records, refreshes, repeats)
  }
}

proof fn next_item(input: [u8], sent: Packet, records: Int, refreshes: Int, repeats: Int) {
  require is_left(input, sent, records, refreshes, repeats), input.size > 0
  claim comes_next(input, sent, records, refreshes, repeats)

  all_refreshes = sent.refreshes[refreshes..].flat_map(refresh_bytes)
  all_repeats = sent.repeats[repeats..].flat_map(repeat_bytes)
  if sent.records.get(records) is some(record) {
    later = sent.records[records + 1..].flat_map(record_bytes)
    split_padded(input, record_bytes(record), later + all_refreshes + all_repeats)
  } else if sent.refreshes.get(refreshes) is some(refresh) {
    later = sent.refreshes[refreshes + 1..].flat_map(refresh_bytes)

    // A refresh comes off the front just as a record does.
    split_padded(input, refresh_bytes(refresh), later + all_repeats)
  } else if sent.repeats.get(repeats) is some(repeat) {
    // So does a repeat.
    split_padded(input, repeat_bytes(repeat), sent.repeats[repeats + 1..].flat_map(repeat_bytes))
  }
}

proof fn next_repeated(input: [u8], sent: Repeat, done: [Record]) {
  claim if input.starts_with(repeat_bytes(sent))
      and done.is_prefix_of(sent.records)
      and done.size < sent.records.size {
    at = repeat_prefix_size + done.flat_map(record_bytes).size
    at <= input.size and input[at..].starts_with(record_bytes(sent.records[done.size]))
  }

  if done.is_prefix_of(sent.records) and sent.records.get(done.size) is some(record) {
    rest = sent.records[done.size + 1..]
    prove sent.records == done + [record] + rest
    prove sent.records.flat_map(record_bytes)
      == done.flat_map(record_bytes) + record_bytes(record) + rest.flat_map(record_bytes)
  }
}

proof fn split_padded(input: [u8], first: [u8], rest: [u8]) {
  require is_padded(input, first + rest)
  claim input.starts_with(first) and is_padded(input[first.size..], rest)
}

// A frame of zeros is the blank packet and its padding, so that's what `parse` returns for it.
pub proof fn zeros_are_blank(bytes: [u8]) {
  spec blank = Packet { stream: 0, number: 0, records: [], refreshes: [] }

  claim if is_padded(bytes, []) and bytes.size >= 2 { is_padded(bytes, packet_bytes(blank)) }
}
