// Spells out a word that isn't in the vocabulary, at about five bits a letter.
//
// A spelling is a series of half-bytes, or nibbles, with the high half of each byte first:
//
//   0 to b    one of the twelve commonest letters
//   c n, d n  one of 32 rarer letters, digits and signs
//   e n n     any byte
//   f         the end, followed by a 0 if that's needed to fill the byte

part proofs/spelling

const common_letters: [u8] = "eairnotslcdu"
const rare_letters: [u8] = "hmpgbfywkvxzjq0123456789'-.,$%:\""

type Nibble = Int where 0 <= it < 16

const first_rare_page = 0xc
const any_byte = 0xe
const end_of_word = 0xf

pub fn write(edit out: List<u8>, text: [u8]) {
  claim out == old out + encoding(text)
  claim out.size == old out.size + spelled_size(text)

  var nibbles = text.flat_map(byte => nibbles_of(byte))
  prove nibbles == letter_nibbles(text)
  nibbles.push(end_of_word)
  if nibbles.size % 2 == 1 { nibbles.push(0) }
  for i in 0..nibbles.size / 2 {
    invariant out == old out + encoding(text)[..i]

    out.push(u8(nibbles[2 * i] * 16 + nibbles[2 * i + 1]))
  }
}

// Returns the text at the start of the input and the bytes after it, or none if it has no end.
pub fn read(input: [u8]) -> (List<u8>, [u8])? {
  claim if result is some(found) { found.1.size < input.size }
  claim every written: List<u8> {
    if input.starts_with(encoding(written)) {
      result is some(found) and found.0 == written and found.1 == input[spelled_size(written)..]
    }
  }

  var text = List<u8>(), at = 0
  while nibble_at(input, at) != end_of_word {
    invariant every written: List<u8> {
      if input.starts_with(encoding(written)) {
        text.is_prefix_of(written)
          and at == letter_nibbles(text).size
          and goes_on(input, at, written, text.size)
      }
    } by {
      next_letter(input, written, text)
    }

    (byte, size) = try letter_at(input, at)
    text.push(byte)
    at += size
  }

  (text, input[at / 2 + 1..])
}

pub fn fits(text: [u8], room: Size) -> Bool {
  claim if result { spelled_size(text) <= room }

  room > 0 and fitting_size(text, room) == text.size
}

// Returns how many bytes from the start of the text can be spelled in `room` bytes.
pub fn fitting_size(text: [u8], room: Size) -> Size {
  claim result <= text.size
  claim if room > 0 { spelled_size(text[..result]) <= room }

  var nibble_count = 1
  for at, byte in text {
    invariant nibble_count == 1 + text[..at].sum(each => nibble_width(each))

    nibble_count += nibbles_of(byte).size
    if nibble_count > 2 * room { return at }
  }

  text.size
}

fn nibbles_of(byte: u8) -> List<Nibble> {
  claim result == letter_code(byte) and result.size == nibble_width(byte)

  if common_letters.find(byte) is some(at) { return [at] }
  if rare_letters.find(byte) is some(at) { return [first_rare_page + at / 16, at % 16] }
  [any_byte, Int(byte) / 16, Int(byte) % 16]
}

// Returns the byte that's spelled at a position, and how many nibbles it takes.
fn letter_at(input: [u8], at: Size) -> (u8, Int)? {
  claim every byte: u8 {
    if has_letter(input, at, byte) {
      result is some(found) and found.0 == byte and found.1 == nibble_width(byte)
    }
  }

  first = try nibble_at(input, at)
  if first < first_rare_page { return (common_letters[first], 1) }
  second = try nibble_at(input, at + 1)
  if first < any_byte {
    return (rare_letters[(first - first_rare_page) * 16 + second], 2)
  }

  third = try nibble_at(input, at + 2)
  (u8(second * 16 + third), 3)
}

fn nibble_at(input: [u8], at: Size) -> Nibble? {
  byte = Int(try input.get(at / 2))
  if at % 2 == 0 { byte / 16 } else { byte % 16 }
}

pub spec fn spelled_size(text: [u8]) -> Int {
  claim result >= 1

  text.sum(byte => nibble_width(byte)) / 2 + 1
}

spec fn nibble_width(byte: u8) -> Int {
  claim 1 <= result <= 3

  if common_letters.has(byte) { 1 } else if rare_letters.has(byte) { 2 } else { 3 }
}

// The bytes that spell the text.
pub spec fn encoding(text: [u8]) -> List<u8> {
  opaque

  claim result.size == spelled_size(text)

  nibbles = letter_nibbles(text) + [end_of_word, 0]
  range_list(0, nibbles.size / 2).map(i => u8(nibbles[2 * i] * 16 + nibbles[2 * i + 1]))
}

spec fn letter_nibbles(text: [u8]) -> List<Nibble> {
  claim result.size == text.sum(byte => nibble_width(byte)) by { widths_add_up(text) }

  text.flat_map(letter_code)
}

spec fn letter_code(byte: u8) -> List<Nibble> {
  claim result.size == nibble_width(byte)

  if common_letters.find(byte) is some(at) { return [at] }
  if rare_letters.find(byte) is some(at) { return [first_rare_page + at / 16, at % 16] }
  [any_byte, Int(byte) / 16, Int(byte) % 16]
}
