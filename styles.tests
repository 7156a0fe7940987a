fn listed(word: Str) -> (Case, Mark, Text)? {
  (style, id) = try split_listed(word)
  (style.case, style.mark, vocabulary.word(id).utf8_lossy())
}

test listed {
  "rain"     => (:unchanged, :bare, "rain")
  "Rain,"    => (:capitalized, :comma, "rain")
  "RAIN!"    => (:capitals, :exclamation, "rain")
  "Monday's" => (:unchanged, :possessive, "Monday")
  "It's"     => (:capitalized, :bare, "it's")
  "Mr."      => (:unchanged, :bare, "Mr.")
  "monday"   => none
  "rAin"     => none
  "rain?!"   => none
  ""         => none
}

fn unlisted(word: Str) -> (Case, Mark, Text) {
  (style, stem) = split_unlisted(word)
  (style.case, style.mark, stem.utf8_lossy())
}

test unlisted {
  "Okafor"   => (:unchanged, :bare, "Okafor")
  "Okafor's" => (:unchanged, :possessive, "Okafor")
  "OKAFOR."  => (:capitals, :period, "okafor")
  "1984"     => (:unchanged, :bare, "1984")
  "?"        => (:unchanged, :question, "")
}

test "a style puts back what was split off" (start: List<u8>, mark: Mark) {
  word = start + mark.suffix.bytes
  (style, stem) = split_unlisted(word)
  expect style.apply(stem) == word
}
