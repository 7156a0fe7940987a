import ./decoder { Event }

fn sizes_of(text: Str) -> List<Int> {
  var encoder = Encoder(32)
  text.words().map(word => encoder.word(word).sum(record => wire.encode(record).size))
}

test "a common or predicted word takes one byte, and another listed word takes two" {
  expect sizes_of("the prime minister said") == [1, 2, 1, 1]
  expect sizes_of("the heavy minister") == [1, 2, 2]
}

test "capitals and punctuation take one more byte together" {
  expect sizes_of("Good evening. YES!") == [2, 2, 2]
}

test "a long word is cut into pieces that fill their packets" {
  var encoder = Encoder(8)
  expect encoder.word("internationalisation,") == [
    :beginning(copy "internation".bytes),
    :word(Style { mark: :comma }, :ending(copy "alisation".bytes)),
  ]
}

test "any word is decoded exactly, from records that each fit a packet" (
  words: List<Text>,
  extra: u8,
) {
  packet_size = 8 + Int(extra) % 16
  var encoder = Encoder(packet_size), decoder = Decoder()
  for word in words {
    var events = List<Event>()
    for record in encoder.word(word) {
      expect wire.header(decoder.number).size + wire.encode(record).size <= packet_size
      if decoder.apply(record) is some(event) { events.push(event) }
    }

    expect events == [:word(word)]
  }
}
