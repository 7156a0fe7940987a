fn spelled(text: [u8]) -> List<u8> {
  var out = List<u8>()
  write(edit out, text)
  out
}

test "the format, worked by hand" {
  expect spelled("") == [0xf0]
  expect spelled("rain") == [0x31, 0x24, 0xf0]
  expect spelled("hi") == [0xc0, 0x2f]
  expect spelled("A9") == [0xe4, 0x1d, 0x7f]
}

test "reading undoes writing, and leaves what follows" (text: List<u8>, later: List<u8>) {
  input = spelled(text) + later
  (found, rest) = read(input) else panic("it wasn't read")
  expect found == text and rest == later
}

test "every byte can be spelled" {
  text = List.filled_by(256, byte => u8(byte))
  expect read(spelled(text))?.0 == text
}

test "a spelling that's cut short is refused" {
  whole = spelled("Zoë-42")
  for size in 0..whole.size { expect read(whole[..size]) is none }
}

test "as much fits as possible, and no more" (text: List<u8>, extra: u8) {
  room = 1 + Int(extra) % 12
  size = fitting_size(text, room)
  expect spelled(text[..size]).size <= room
  expect size == text.size or spelled(text[..size + 1]).size > room
}
