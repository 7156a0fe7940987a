// Why `parse` undoes encoding.
part of wire

spec fn is_refresh_code(code: u8) -> Bool {
  code == piece_code or first_refresh <= code < first_predicted
}

spec fn is_stem_code(code: u8) -> Bool {
  code == spelled_code
    or code == ending_code
    or code == new_name_code
    or first_listed <= code < first_style
    or first_name <= code < first_refresh
    or first_predicted <= code
}

// Whether the input is what's left of the packet after that many of its records and refreshes.
spec fn is_left(input: [u8], sent: Packet, records: Int, refreshes: Int) -> Bool {
  opaque

  claim if result {
    0 <= records <= sent.records.size and 0 <= refreshes <= sent.refreshes.size
  }

  claim if result and input.is_empty() {
    records == sent.records.size and refreshes == sent.refreshes.size
  }

  0 <= records <= sent.records.size
    and 0 <= refreshes <= sent.refreshes.size
    and (refreshes == 0 or records == sent.records.size)
    and is_padded(
      input,
      sent.records[records..].flat_map(record_bytes)
        + sent.refreshes[refreshes..].flat_map(refresh_bytes),
    )
}

// The same, taken apart as the parser does it: a record, a refresh or a zero, and then the rest.
spec fn comes_next(input: [u8], sent: Packet, records: Int, refreshes: Int) -> Bool {
  if sent.records.get(records) is some(record) {
    refreshes == 0
      and input.starts_with(record_bytes(record))
      and is_left(input[record_bytes(record).size..], sent, records + 1, refreshes)
  } else if sent.refreshes.get(refreshes) is some(refresh) {
    input.starts_with(refresh_bytes(refresh))
      and is_left(input[refresh_bytes(refresh).size..], sent, records, refreshes + 1)
  } else {
    input.size > 0 and input[0] == padding and is_left(input[1..], sent, records, refreshes)
  }
}

proof fn next_item(input: [u8], sent: Packet, records: Int, refreshes: Int) {
  require is_left(input, sent, records, refreshes), input.size > 0
  claim comes_next(input, sent, records, refreshes)

  repeats = sent.refreshes[refreshes..].flat_map(refresh_bytes)
  if sent.records.get(records) is some(record) {
    later = sent.records[records + 1..].flat_map(record_bytes)
    split_padded(input, record_bytes(record), later + repeats)
  } else if sent.refreshes.get(refreshes) is some(refresh) {
    later = sent.refreshes[refreshes + 1..].flat_map(refresh_bytes)

    // A refresh comes off the front just as a record does.
    split_padded(input, refresh_bytes(refresh), later)
  }
}

proof fn split_padded(input: [u8], first: [u8], rest: [u8]) {
  require is_padded(input, first + rest)
  claim input.starts_with(first) and is_padded(input[first.size..], rest)
}
