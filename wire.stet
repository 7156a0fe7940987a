// The bytes of a packet.
//
// A stream is what one sender sends, and its records are numbered from 0. A packet's header is a
// byte that says which stream it's from, and then the number of its first record, as a LEB128
// varint. Whole records follow, and the first byte of each says what it is:
//
//   00            padding, which isn't a record
//   01            take back the last word
//   02 text       a word that's spelled out (spelling.stet)
//   03 text       the beginning of a word that's too long for one packet
//   04 text       more of that word
//   05 text       the end of that word
//   06 n text     a new name, which takes slot n of the table (names.stet)
//   06 80 text    a story's opening name, which empties the table and takes slot 0
//   07 k n text   a refresh that has one piece of a name (see below)
//   08-0e n       a word of the vocabulary, by its place after the common ones
//   0f n n        a name from the table, with its story's age (see below)
//   10 k records  a repeat of records from earlier packets (see below)
//   11-27         a style for the word that follows, as 8 * case + mark
//   28-47         a name from the table, by its slot
//   48-67 n text  a refresh: the name in a slot, whose lease has n periods left
//   68-a7         a word that's predicted from the previous one, by its rank
//   a8-ff         one of the vocabulary's common words
//
// A story's age is how many records have followed its opening name. The two bytes after 0f are
// 2048 * slot + age, with the high one first.
//
// A refresh isn't a record, so it has no number, and losing one does no harm. Refreshes come after
// all of a packet's records.
//
// In a piece, k is the name's slot plus one of these:
//
//   00   the beginning of the name, whose lease has n periods left
//   20   more of the name, from its byte n on
//   40   the end of the name, from its byte n on
//   60   the same as 00, during a story's handover (names.stet)
//
// If the piece is a single byte, k has 80 added, and the byte is sent as it is and not spelled. So
// four spare bytes are enough for a piece of any name.
//
// Repeats come last. Each has from 1 to 16 records in a row, just as they were first sent. Its age,
// from 1 to 16, is how far the first one's number is below the header's, and k is
// 16 * (age - 1) + (count - 1).
//
// A frame of only zeros is blank, and a receiver ignores it. It's what stream 0 sends before its
// first record, but it may also be a channel's idle frame.
import leb128
import ./names { Portion, Refresh, Slot, StoryAge, slot_count, story_age_limit }
import ./spelling
import ./styles { Case, Mark, Style }
import ./vocabulary { Rank, WordId, common_count }

part proofs/wire

// Numbers never wrap, or an outage of just the wrong length would go unnoticed. Five bytes last for
// over 300 years of speech.
pub const number_limit = 1 << 35

pub type Number = Int where 0 <= it < number_limit

pub type StreamNumber = Int where 0 <= it <= 255

pub type Stem =
  | listed(WordId)
  | predicted(Rank)
  | name(Slot)
  | dated_name(Slot, StoryAge)
  | new_name(Slot, List<u8>)
  | opening_name(List<u8>)
  | spelled(List<u8>)
  | ending(List<u8>)

pub type Record = word(Style, Stem) | take_back | beginning(List<u8>) | middle(List<u8>)

// How many of the records before a packet it can repeat.
pub const repeat_window = 16

pub type Age = Int where 1 <= it <= repeat_window
pub type Run = List<Record> where 1 <= it.size <= repeat_window

pub data Repeat { age: Age, records: Run }

pub data Packet {
  stream: StreamNumber,
  number: Number,
  records: List<Record>,
  refreshes: List<Refresh>,
  repeats: List<Repeat> = [],
}

// Whether this is what a frame of only zeros reads as.
pub fn Packet.is_blank(self) -> Bool {
  @stream == 0
    and @number == 0
    and @records.is_empty()
    and @refreshes.is_empty()
    and @repeats.is_empty()
}

// The offset is where the header or record that can't be read begins.
pub data Damaged { offset: Size }

Damaged is Shown {
  fn text(self) -> Text { "the packet can't be read from byte {@offset} on" }
}

const padding = 0x00
const take_back_code = 0x01
const spelled_code = 0x02
const beginning_code = 0x03
const middle_code = 0x04
const ending_code = 0x05
const new_name_code = 0x06
const piece_code = 0x07
const first_listed = 0x08
const dated_name_code = 0x0f
const repeat_code = 0x10  // This would be the plain style, which is never sent.
const first_style = 0x10
const first_name = 0x28
const first_refresh = 0x48
const first_predicted = 0x68
const first_common = 0xa8

const opening_slot_code = 0x80

const beginning_piece = 0x00
const middle_piece = 0x20
const ending_piece = 0x40
const handover_piece = 0x60
const single_byte_piece = 0x80

pub const smallest_piece = 4
pub const repeat_prefix_size = 2
pub const dated_name_size = 3

pub fn header(stream: StreamNumber, number: Number) -> List<u8> {
  claim result == [u8(stream)] + leb128.encoding(number)
  claim result.size == header_size(number)

  var out: List<u8> = [u8(stream)]
  leb128.put(edit out, u64(number))
  out
}

pub table header_size(number: Int) -> Size {
  ..=0x7f       => 2
  ..=0x3fff     => 3
  ..=0x1f_ffff  => 4
  ..=0xfff_ffff => 5
  else          => 6
}

pub fn encode(record: Record) -> List<u8> {
  claim result == record_bytes(record)
  claim result.size == record_size(record)

  match record {
    :take_back => [take_back_code]
    :word(style, stem) => encode_style(style) + encode_stem(stem)
    :beginning(text) => with_spelling([beginning_code], text)
    :middle(text) => with_spelling([middle_code], text)
  }
}

pub fn is_take_back(encoded: [u8]) -> Bool { encoded == [take_back_code] }

pub fn encode_refresh(refresh: Refresh) -> List<u8> {
  claim result == refresh_bytes(refresh)
  claim result.size == refresh_size(refresh)

  Refresh { slot, portion, text } = refresh
  match portion {
    :whole(lease) => with_spelling([u8(first_refresh + slot), u8(lease)], text)
    :beginning(lease) => encode_piece(u8(beginning_piece + slot), u8(lease), text)
    :handover_beginning(lease) => encode_piece(u8(handover_piece + slot), u8(lease), text)
    :middle(offset) => encode_piece(u8(middle_piece + slot), u8(offset), text)
    :ending(offset) => encode_piece(u8(ending_piece + slot), u8(offset), text)
  }
}

fn encode_piece(key: u8, lease_or_offset: u8, text: [u8]) -> List<u8> {
  if text.size == 1 {
    return [piece_code, single_byte_piece + key, lease_or_offset, text[0]]
  }

  with_spelling([piece_code, key, lease_or_offset], text)
}

// Returns what goes before the records of a repeat.
pub fn repeat_prefix(age: Age, count: Int) -> [u8; repeat_prefix_size] {
  require 1 <= count <= repeat_window

  [repeat_code, u8(repeat_window * (age - 1) + count - 1)]
}

// Whether there's room for a refresh of this name, or for the name as a new one with no style.
pub fn name_fits(text: [u8], room: Int) -> Bool { room > 2 and spelling.fits(text, room - 2) }

// Returns how many bytes from the start of the text a piece of at most `room` bytes can hold.
pub fn fitting_piece_size(text: [u8], room: Size) -> Size {
  require room >= smallest_piece
  claim min(text.size, 1) <= result <= text.size

  max(spelling.fitting_size(text, room - 3), min(text.size, 1))
}

pub fn style_size(style: Style) -> Size { encode_style(style).size }

fn encode_style(style: Style) -> List<u8> {
  if style == Style {} { [] } else { [u8(first_style + 8 * Int(style.case) + Int(style.mark))] }
}

fn encode_stem(stem: Stem) -> List<u8> {
  match stem {
    :listed(id) if id < common_count => [u8(first_common + id)]
    :listed(id) => [u8(first_listed + (id - common_count) / 256), u8((id - common_count) % 256)]
    :predicted(rank) => [u8(first_predicted + rank)]
    :name(slot) => [u8(first_name + slot)]
    :dated_name(slot, age) => [dated_name_code, u8(8 * slot + age / 256), u8(age % 256)]
    :new_name(slot, text) => with_spelling([new_name_code, u8(slot)], text)
    :opening_name(text) => with_spelling([new_name_code, opening_slot_code], text)
    :spelled(text) => with_spelling([spelled_code], text)
    :ending(text) => with_spelling([ending_code], text)
  }
}

fn with_spelling(start: [u8], text: [u8]) -> List<u8> {
  var out = copy start
  spelling.write(edit out, text)
  out
}

pub fn parse(bytes: [u8]) -> Packet fails Damaged {
  claim if succeeds { bytes.size >= 2 and result.stream == bytes[0] }
  claim every sent: Packet {
    if is_padded(bytes, packet_bytes(sent)) { succeeds and result == sent }
  }

  stream = bytes.first() else fail Damaged { offset: 0 }
  var at = 1
  varint = leb128.read(bytes, edit at) else fail Damaged { offset: 0 }
  if varint >= number_limit { fail Damaged { offset: 0 } }

  var packet = Packet { stream, number: Int(varint), records: [], refreshes: [] }
  while at < bytes.size {
    invariant every sent: Packet {
      if is_padded(bytes, packet_bytes(sent)) {
        packet.records.is_prefix_of(sent.records)
          and packet.refreshes.is_prefix_of(sent.refreshes)
          and packet.repeats.is_prefix_of(sent.repeats)
          and is_left(
            bytes[at..],
            sent,
            packet.records.size,
            packet.refreshes.size,
            packet.repeats.size,
          )
      }
    }

    prove every sent: Packet {
      if is_padded(bytes, packet_bytes(sent)) {
        comes_next(
          bytes[at..],
          sent,
          packet.records.size,
          packet.refreshes.size,
          packet.repeats.size,
        )
      }
    } by {
      next_item(bytes[at..], sent, packet.records.size, packet.refreshes.size, packet.repeats.size)
    }

    if bytes[at] == padding {
      at += 1
    } else if read_refresh(bytes[at..]) is some((refresh, rest)) {
      packet.refreshes.push(refresh)
      at = bytes.size - rest.size
    } else if read_repeat(bytes[at..]) is some((repeat, rest)) {
      packet.repeats.push(repeat)
      at = bytes.size - rest.size
    } else if packet.refreshes.is_empty()
        and packet.repeats.is_empty()
        and read_record(bytes[at..]) is some((record, rest)) {
      packet.records.push(record)
      at = bytes.size - rest.size
    } else {
      fail Damaged { offset: at }
    }
  }

  packet
}

// Each reader returns what's at the start of its input, and the bytes after that.

fn read_refresh(input: [u8]) -> (Refresh, [u8])? {
  claim if result is some(found) { found.1.size < input.size }
  claim every sent: Refresh {
    if input.starts_with(refresh_bytes(sent)) {
      result is some(found) and found.0 == sent and found.1 == input[refresh_bytes(sent).size..]
    }
  }

  claim if result is not none { input.size > 0 and is_refresh_code(input[0]) }

  code = Int(try input.first())
  if code == piece_code { return read_piece(input) }
  slot = try Slot.of(code - first_refresh)
  lease = Int(try input.get(1))
  (text, rest) = try spelling.read(input[2..])
  (Refresh { slot, portion: :whole(lease), text }, rest)
}

fn read_piece(input: [u8]) -> (Refresh, [u8])? {
  key = Int(try input.get(1))
  slot = key % slot_count
  portion = portion_of(key % single_byte_piece - slot, try input.get(2))
  if key >= single_byte_piece {
    return (Refresh { slot, portion, text: [try input.get(3)] }, input[4..])
  }

  (text, rest) = try spelling.read(input[3..])
  (Refresh { slot, portion, text }, rest)
}

fn portion_of(kind: Int, lease_or_offset: u8) -> Portion {
  if kind == beginning_piece { return :beginning(Int(lease_or_offset)) }
  if kind == middle_piece { return :middle(Int(lease_or_offset)) }
  if kind == ending_piece { return :ending(Int(lease_or_offset)) }
  :handover_beginning(Int(lease_or_offset))
}

fn read_repeat(input: [u8]) -> (Repeat, [u8])? {
  claim if result is some(found) { found.1.size < input.size and input[0] == repeat_code }
  claim every sent: Repeat {
    if input.starts_with(repeat_bytes(sent)) {
      result is some(found) and found.0 == sent and found.1 == input[repeat_bytes(sent).size..]
    }
  }

  if input.first() != repeat_code { return none }
  key = Int(try input.get(1))
  var records = List<Record>(), at = repeat_prefix_size
  for index in 0..key % repeat_window + 1 {
    invariant records.size == index and repeat_prefix_size <= at <= input.size
    invariant every sent: Repeat {
      if input.starts_with(repeat_bytes(sent)) {
        key == repeat_key(sent)
          and records.is_prefix_of(sent.records)
          and at == repeat_prefix_size + records.flat_map(record_bytes).size
      }
    }

    prove every sent: Repeat {
      if input.starts_with(repeat_bytes(sent)) {
        index < sent.records.size and input[at..].starts_with(record_bytes(sent.records[index]))
      }
    } by {
      next_repeated(input, sent, records)
    }

    (record, rest) = try read_record(input[at..])
    records.push(record)
    at = input.size - rest.size
  }

  (Repeat { age: key / repeat_window + 1, records }, input[at..])
}

fn read_record(input: [u8]) -> (Record, [u8])? {
  claim if result is some(found) { found.1.size < input.size }
  claim every sent: Record {
    if input.starts_with(record_bytes(sent)) {
      result is some(found) and found.0 == sent and found.1 == input[record_bytes(sent).size..]
    }
  }

  code = try input.first()
  if code == take_back_code { return (:take_back, input[1..]) }
  if code == beginning_code or code == middle_code {
    (text, rest) = try spelling.read(input[1..])
    return (if code == beginning_code { :beginning(text) } else { :middle(text) }, rest)
  }

  (style, after_style) = read_style(input)
  (stem, rest) = try read_stem(after_style)
  (:word(style, stem), rest)
}

fn read_style(input: [u8]) -> (Style, [u8]) {
  if input.first() is some(code) and first_style < code < first_name {
    index = Int(code) - first_style
    return (Style { case: Case.all[index / 8], mark: Mark.all[index % 8] }, input[1..])
  }

  (Style {}, input)
}

fn read_stem(input: [u8]) -> (Stem, [u8])? {
  claim if result is some(found) { found.1.size < input.size }
  claim every sent: Stem {
    if input.starts_with(stem_bytes(sent)) {
      result is some(found) and found.0 == sent and found.1 == input[stem_bytes(sent).size..]
    }
  }

  code = Int(try input.first())
  if code >= first_common { return (:listed(code - first_common), input[1..]) }
  if code >= first_predicted { return (:predicted(code - first_predicted), input[1..]) }
  if Slot.of(code - first_name) is some(slot) { return (:name(slot), input[1..]) }
  if first_listed <= code < dated_name_code {
    id = try WordId.of(common_count + (code - first_listed) * 256 + try input.get(1))
    return (:listed(id), input[2..])
  }

  if code == dated_name_code {
    key = 256 * Int(try input.get(1)) + try input.get(2)
    return (:dated_name(key / story_age_limit, key % story_age_limit), input[3..])
  }

  if code == new_name_code {
    key = Int(try input.get(1))
    (text, rest) = try spelling.read(input[2..])
    if key == opening_slot_code { return (:opening_name(text), rest) }
    return (:new_name(try Slot.of(key), text), rest)
  }

  if code != spelled_code and code != ending_code { return none }
  (text, rest) = try spelling.read(input[1..])
  (if code == spelled_code { :spelled(text) } else { :ending(text) }, rest)
}

// The format, as the claims above use it.

pub spec fn packet_bytes(packet: Packet) -> List<u8> {
  [u8(packet.stream)]
    + leb128.encoding(packet.number)
    + packet.records.flat_map(record_bytes)
    + packet.refreshes.flat_map(refresh_bytes)
    + packet.repeats.flat_map(repeat_bytes)
}

// Whether the bytes are the contents, followed by any number of zeros.
pub spec fn is_padded(bytes: [u8], contents: [u8]) -> Bool {
  bytes.starts_with(contents) and every i in contents.size..bytes.size { bytes[i] == 0 }
}

pub spec fn record_bytes(record: Record) -> List<u8> {
  opaque

  claim result.size > 0 and result[0] != padding and not is_refresh_code(result[0])
  claim result[0] != repeat_code

  match record {
    :take_back => [take_back_code]
    :word(style, stem) => style_bytes(style) + stem_bytes(stem)
    :beginning(text) => [u8(beginning_code)] + spelling.encoding(text)
    :middle(text) => [u8(middle_code)] + spelling.encoding(text)
  }
}

spec fn style_bytes(style: Style) -> List<u8> {
  if style == Style {} { [] } else { [u8(first_style + 8 * Int(style.case) + Int(style.mark))] }
}

spec fn stem_bytes(stem: Stem) -> List<u8> {
  opaque

  claim result.size > 0 and is_stem_code(result[0])

  match stem {
    :listed(id) if id < common_count => [u8(first_common + id)]
    :listed(id) => [u8(first_listed + (id - common_count) / 256), u8((id - common_count) % 256)]
    :predicted(rank) => [u8(first_predicted + rank)]
    :name(slot) => [u8(first_name + slot)]
    :dated_name(slot, age) => [dated_name_code, u8(8 * slot + age / 256), u8(age % 256)]
    :new_name(slot, text) => [u8(new_name_code), u8(slot)] + spelling.encoding(text)
    :opening_name(text) => [u8(new_name_code), u8(opening_slot_code)] + spelling.encoding(text)
    :spelled(text) => [u8(spelled_code)] + spelling.encoding(text)
    :ending(text) => [u8(ending_code)] + spelling.encoding(text)
  }
}

pub spec fn refresh_bytes(refresh: Refresh) -> List<u8> {
  opaque

  claim result.size > 0 and is_refresh_code(result[0])

  Refresh { slot, portion, text } = refresh
  match portion {
    :whole(lease) => [u8(first_refresh + slot), u8(lease)] + spelling.encoding(text)
    :beginning(lease) => piece_bytes(beginning_piece + slot, u8(lease), text)
    :handover_beginning(lease) => piece_bytes(handover_piece + slot, u8(lease), text)
    :middle(offset) => piece_bytes(middle_piece + slot, u8(offset), text)
    :ending(offset) => piece_bytes(ending_piece + slot, u8(offset), text)
  }
}

spec fn piece_bytes(key: Int, lease_or_offset: u8, text: [u8]) -> List<u8> {
  require 0 <= key < single_byte_piece

  if text.size == 1 {
    return [piece_code, u8(single_byte_piece + key), lease_or_offset, text[0]]
  }

  [u8(piece_code), u8(key), lease_or_offset] + spelling.encoding(text)
}

pub spec fn repeat_bytes(repeat: Repeat) -> List<u8> {
  opaque

  claim result.size > 0 and result[0] == repeat_code

  [u8(repeat_code), u8(repeat_key(repeat))] + repeat.records.flat_map(record_bytes)
}

// Whether the repeat is true, in a packet that follows these records.
pub spec fn Repeat.is_copy_from(self, earlier: [Record]) -> Bool {
  @records.size <= @age <= earlier.size
    and every i, record in @records { record == earlier[earlier.size - @age + i] }
}

spec fn repeat_key(repeat: Repeat) -> Int {
  repeat_window * (repeat.age - 1) + repeat.records.size - 1
}

pub spec fn record_size(record: Record) -> Int {
  match record {
    :take_back => 1
    :beginning(text) | :middle(text) => 1 + spelling.spelled_size(text)
    :word(style, stem) => (if style == Style {} { 0 } else { 1 }) + stem_size(stem)
  }
}

pub spec fn stem_size(stem: Stem) -> Int {
  match stem {
    :listed(id) => if id < common_count { 1 } else { 2 }
    :predicted(_) | :name(_) => 1
    :dated_name(_, _) => dated_name_size
    :new_name(_, text) | :opening_name(text) => 2 + spelling.spelled_size(text)
    :spelled(text) | :ending(text) => 1 + spelling.spelled_size(text)
  }
}

pub spec fn refresh_size(refresh: Refresh) -> Int {
  if refresh.portion is :whole(_) { return 2 + spelling.spelled_size(refresh.text) }
  if refresh.text.size == 1 { smallest_piece } else { 3 + spelling.spelled_size(refresh.text) }
}
