fn plain(take stem: Stem) -> Record { :word(Style {}, stem) }

test "the format, worked by hand" {
  expect header(7, 0) == [0x07, 0x00] and header(255, 300) == [0xff, 0xac, 0x02]
  expect header(255, number_limit - 1).size == 6
  expect encode(:take_back) == [0x01]
  expect encode(plain(:listed(0))) == [0xa8] and encode(plain(:listed(87))) == [0xff]
  expect encode(plain(:listed(88))) == [0x08, 0x00] and encode(plain(:listed(345))) == [0x09, 0x01]
  expect encode(plain(:predicted(0))) == [0x68] and encode(plain(:predicted(63))) == [0xa7]
  expect encode(plain(:spelled(copy "hi".bytes))) == [0x02, 0xc0, 0x2f]
  expect encode(plain(:name(0))) == [0x28] and encode(plain(:name(31))) == [0x47]
  expect encode(plain(:new_name(5, copy "hi".bytes))) == [0x06, 0x05, 0xc0, 0x2f]
  expect encode_refresh(Refresh { slot: 1, portion: :whole(9), text: copy "hi".bytes })
    == [0x49, 0x09, 0xc0, 0x2f]
  expect encode(:beginning([])) == [0x03, 0xf0] and encode(:middle([])) == [0x04, 0xf0]
  expect encode(plain(:ending([]))) == [0x05, 0xf0]
  expect encode(:word(Style { case: :capitalized, mark: :period }, :listed(0))) == [0x1a, 0xa8]
}

test "a story's names, worked by hand" {
  expect encode(plain(:opening_name(copy "hi".bytes))) == [0x06, 0x80, 0xc0, 0x2f]
  expect encode(plain(:dated_name(1, 258))) == [0x0f, 0x09, 0x02]
  expect encode(plain(:dated_name(31, 2047))) == [0x0f, 0xff, 0xff]
  expect parse([1, 0, 0x0f, 0xff]) fails Damaged { offset: 2 }
}

fn encoded_piece(portion: Portion, text: [u8]) -> List<u8> {
  encode_refresh(Refresh { slot: 5, portion, text })
}

test "a name's pieces, worked by hand" {
  expect encoded_piece(:beginning(9), "hi") == [0x07, 0x05, 0x09, 0xc0, 0x2f]
  expect encoded_piece(:middle(2), "hi") == [0x07, 0x25, 0x02, 0xc0, 0x2f]
  expect encoded_piece(:ending(4), "hi") == [0x07, 0x45, 0x04, 0xc0, 0x2f]
  expect encoded_piece(:handover_beginning(9), "hi") == [0x07, 0x65, 0x09, 0xc0, 0x2f]
  expect encoded_piece(:beginning(9), "H") == [0x07, 0x85, 0x09, 'H']
  expect encoded_piece(:ending(254), [0]) == [0x07, 0xc5, 0xfe, 0x00]
}

test "a piece that's cut short is refused" {
  whole = encoded_piece(each(Portion.middle(2), Portion.handover_beginning(9)), each("H", "hi"))
  for size in 1..whole.size {
    expect parse(header(1, 0) + whole[..size]) fails Damaged { offset: 2 }
  }
}

test "a repeat, worked by hand" {
  expect repeat_prefix(1, 1) == [0x10, 0x00] and repeat_prefix(16, 16) == [0x10, 0xff]
  packet = parse([1, 9, 0xa9, 0x10, 0x21, 0xa8, 0x01, 0x00])
  expect packet.records == [plain(:listed(1))]
  expect packet.repeats == [Repeat { age: 3, records: [plain(:listed(0)), :take_back] }]
}

test "a repeat with too few or too many records is refused" {
  whole: List<u8> = [1, 9, 0x10, 0x21, 0xa8, 0x01]
  expect parse(whole[..each(3..6)]) fails Damaged { offset: 2 }
  expect parse(whole + [0xa8]) fails Damaged { offset: 6 }
}

test "parsing undoes encoding, with or without padding" (packet: Packet, is_padded: Bool) {
  var bytes = header(packet.stream, packet.number)
  for record in packet.records { bytes.extend(encode(record)) }
  for refresh in packet.refreshes { bytes.extend(encode_refresh(refresh)) }
  for repeat in packet.repeats {
    bytes.extend(repeat_prefix(repeat.age, repeat.records.size))
    for record in repeat.records { bytes.extend(encode(record)) }
  }

  if is_padded { bytes.extend([0, 0, 0]) }
  expect parse(bytes) == packet
}

test "a header's size is known in advance" {
  number = (1 << each(0..35)) - each(0, 1)
  expect header(each(0, 255), number).size == header_size(number)
}

test "every word of the vocabulary has its own code" {
  for id in 0..vocabulary.size {
    expect parse(header(1, 0) + encode(plain(:listed(id)))).records == [plain(:listed(id))]
  }
}

test "a failure says where the problem is" {
  expect parse([]) fails Damaged { offset: 0 }
  expect parse([1]) fails Damaged { offset: 0 }
  expect parse([1, 0x80]) fails Damaged { offset: 0 }
  expect parse([1, 0x80, 0x80, 0x80, 0x80, 0x80, 0x01]) fails Damaged { offset: 0 }
  expect parse([1, 0, 0xa8, 0x07]) fails Damaged { offset: 3 }  // The piece is cut short.
  expect parse([1, 0, 0x0e, 0xff]) fails Damaged { offset: 2 }  // The vocabulary isn't that large.
  expect parse([1, 0, 0x06, 32, 0xf0]) fails Damaged { offset: 2 }  // There's no such slot.
  expect parse([1, 0, 0x48, 9, 0xf0, 0xa8]) fails Damaged { offset: 5 }  // Records come first.
  expect parse([1, 0, 0x48, 9]) fails Damaged { offset: 2 }
  expect parse([1, 0, 0x08]) fails Damaged { offset: 2 }
  expect parse([1, 0, 0x11]) fails Damaged { offset: 2 }
  expect parse([1, 0, 0x11, 0x01]) fails Damaged { offset: 2 }  // Only a word can have a style.
  expect parse([1, 0, 0x02, 0x31]) fails Damaged { offset: 2 }
}
