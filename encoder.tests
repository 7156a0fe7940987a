import ./decoder { Event }

fn sizes_of(text: Str) -> List<Int> {
  var encoder = Encoder(32)
  text.words().map(word => encoder.word(word).sum(record => wire.encode(record).size))
}

test "a common or predicted word takes one byte, and another listed word takes two" {
  expect sizes_of("the prime minister said") == [1, 2, 1, 1]
  expect sizes_of("the heavy minister") == [1, 2, 2]
}

test "capitals and punctuation take one more byte together" {
  expect sizes_of("Good evening. YES!") == [2, 2, 2]
}

test "a name is spelled once, and then takes one byte" {
  expect sizes_of("Okafor Okafor Okafor's Éire Éire") == [8, 1, 2, 7, 1]
  expect sizes_of("levee levee") == [5, 5]
}

test "a name that's too long to repeat in one packet is always spelled" {
  var encoder = Encoder(9)
  for _ in 0..2 {
    expect encoder.word("Okafor") == [:word(Style {}, :spelled(copy "Okafor".bytes))]
  }
}

test "a name is only kept if a piece could give any offset in it" {
  var encoder = Encoder(1500)
  expect encoder.word("A" + "a".repeat(254)) is [:word(_, :new_name(_, _))]
  expect encoder.word("A" + "a".repeat(255)) is [:word(_, :spelled(_))]
}

test "a full table takes no new name until a lease runs out" {
  var encoder = Encoder(16)
  for n in 0..names.slot_count { _ = encoder.word("N{n}") }
  expect encoder.word("Okafor") is [:word(_, :spelled(_))]
  expect encoder.word("N0") is [:word(_, :name(0))]
  while encoder.number() < 256 { _ = encoder.word("the") }
  expect encoder.word("Okafor") is [:word(_, :new_name(1, _))]
}

test "a long word is cut into pieces that fill their packets" {
  var encoder = Encoder(9)
  expect encoder.word("internationalisation,") == [
    :beginning(copy "internation".bytes),
    :word(Style { mark: :comma }, :ending(copy "alisation".bytes)),
  ]
}

test "any word is decoded exactly, from records that each fit a packet" (
  words: List<Text>,
  extra: u8,
) {
  packet_size = 9 + Int(extra) % 16
  var encoder = Encoder(packet_size), decoder = Decoder()
  for word in words {
    var events = List<Event>()
    for record in encoder.word(word) {
      expect wire.header(1, decoder.number).size + wire.encode(record).size <= packet_size
      if decoder.apply(record) is some(event) { events.push(event) }
    }

    expect events == [:word(word)]
  }
}

// This would run out of time if each piece copied those before it.
test "a word of a megabyte takes linear time" {
  word = "x".repeat(1 << 20)
  var encoder = Encoder(9), decoder = Decoder()
  expect encoder.word(word).filter_map(record => decoder.apply(record)) == [:word(word)]
}

test "a name is spelled if the longest header leaves no room to date it" {
  var encoder = Encoder(9)
  encoder.decoder.skip_to((1 << 28) - 2)
  _ = encoder.word("E")
  encoder.new_story()
  expect encoder.word("E") is [:word(_, :opening_name(_))]
  expect encoder.word("E") is [:word(_, :spelled(_))]
}

test "a name with a place is only spelled once no packet has room for a piece of it" {
  (packet_size, is_spelled) = each((9, true), (10, false))
  var encoder = Encoder(packet_size)
  encoder.decoder.skip_to((1 << 28) - 1)
  encoder.decoder.refresh(names.Refresh { slot: 0, portion: :whole(32), text: copy "Kane".bytes })
  expect encoder.word("Kane") is [:word(_, :name(0))]
  expect (encoder.word("Kane") is not [:word(_, :name(0))]) == is_spelled
}

test "a one-letter name keeps its short mentions even then, if it fits whole" {
  var encoder = Encoder(9)
  encoder.decoder.skip_to((1 << 28) - 1)
  expect encoder.word("E") is [:word(_, :new_name(0, _))]
  expect encoder.word("E") is [:word(_, :name(0))]
}
