// Why `read` undoes `write`.
part of spelling

spec fn has_nibble(input: [u8], at: Int, nibble: Int) -> Bool {
  0 <= at
    and at / 2 < input.size
    and nibble == if at % 2 == 0 { Int(input[at / 2]) / 16 } else { Int(input[at / 2]) % 16 }
}

spec fn has_letter(input: [u8], at: Int, byte: u8) -> Bool {
  code = letter_code(byte)
  has_nibble(input, at, code[0])
    and (code.size < 2 or has_nibble(input, at + 1, code[1]))
    and (code.size < 3 or has_nibble(input, at + 2, code[2]))
}

// Whether the input has what follows the first `done` bytes of the text, which may be its end.
spec fn goes_on(input: [u8], at: Int, text: [u8], done: Int) -> Bool {
  if text.get(done) is some(byte) {
    has_letter(input, at, byte)
  } else {
    has_nibble(input, at, end_of_word)
  }
}

proof fn next_letter(input: [u8], text: [u8], done: [u8]) {
  claim if input.starts_with(encoding(text)) and done.is_prefix_of(text) {
    goes_on(input, letter_nibbles(done).size, text, done.size)
  }

  // The next letter's nibbles, of which there are at most three, follow those that are done.
  if input.starts_with(encoding(text)) and done.is_prefix_of(text) {
    at = letter_nibbles(done).size
    unpacks(input, text, at)
    if text.get(done.size) is some(byte) {
      rest = text[done.size + 1..]
      prove text == done + [byte] + rest
      prove letter_nibbles(text) == letter_nibbles(done) + letter_code(byte) + letter_nibbles(rest)
      unpacks(input, text, at + 1)
      unpacks(input, text, at + 2)
    } else {
      prove done == text
    }
  }
}

proof fn unpacks(input: [u8], text: [u8], at: Int) {
  require input.starts_with(encoding(text))
  claim if 0 <= at < letter_nibbles(text).size { has_nibble(input, at, letter_nibbles(text)[at]) }
  claim if at == letter_nibbles(text).size { has_nibble(input, at, end_of_word) }
}

proof fn widths_add_up(text: [u8]) {
  claim text.flat_map(letter_code).size == text.sum(byte => nibble_width(byte))

  if text.size > 0 { widths_add_up(text[..text.size - 1]) }
}
