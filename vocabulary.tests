import crc

fn id_of(text: Str) -> WordId { find(text) else panic("{text} isn't in the vocabulary") }

test "every word is found, whatever its capitals" {
  for id in 0..size {
    expect find(word(id)) == id and find(word(id).upper_ascii()) == id
  }

  expect word(id_of("monday")) == "Monday".bytes
  expect find("Okafor") is none and find("") is none
}

test "the format has a code for every word" { expect size <= common_count + max_uncommon_count }

test "the previous word decides what's predicted" {
  expect rank_of(id_of("prime"), id_of("minister")) == 0
  expect rank_of(id_of("heavy"), id_of("rain")) == 0
  expect rank_of(id_of("heavy"), id_of("minister")) is none
  expect rank_of(none, id_of("said")) is not none
}

test "no prediction is wasted on a repeat, or on a word that always has a short code" {
  for row in predictions {
    expect Set.of(row).size == prediction_count
    expect row.all(id => id >= common_count)
  }
}

// If this fails, the format has changed, and old receivers would misread new senders.
test "the vocabulary is fixed" {
  expect crc.crc32(crc.crc32(0, word_file), follower_file) == 0x2b197ef
}
