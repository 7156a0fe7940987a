// Separates a word from its capitals and punctuation, so that "Rain," is coded as "rain".
import ./vocabulary { WordId }

pub type Case = unchanged | capitalized | capitals

pub table Mark | suffix: Str {
  bare         | ""
  comma        | ","
  period       | "."
  question     | "?"
  exclamation  | "!"
  colon        | ":"
  semicolon    | ";"
  possessive   | "'s"
}

pub data Style { case: Case = :unchanged, mark: Mark = :bare }

pub fn Style.apply(self, stem: [u8]) -> List<u8> {
  var word = match @case {
    :unchanged => copy stem
    :capitalized => stem.first_items(1).upper_ascii() + stem[min(1, stem.size)..]
    :capitals => stem.upper_ascii()
  }

  word.extend(@mark.suffix)
  word
}

// Finds the vocabulary's word and the style that make up this word, if there are any.
pub fn split_listed(word: [u8]) -> (Style, WordId)? {
  claim if result is some(found) { found.0.apply(vocabulary.word(found.1)) == word }

  for mark in Mark.all {
    stem = word.strip_suffix(mark.suffix) else continue
    id = vocabulary.find(stem) else continue
    for case in Case.all {
      style = Style { case, mark }
      if style.apply(vocabulary.word(id)) == word { return (style, id) }
    }
  }

  none
}

// Splits any word into a style and a stem. A name keeps its first capital in its stem, so that
// later mentions of it need no style.
pub fn split_unlisted(word: [u8]) -> (Style, List<u8>) {
  claim result.0.apply(result.1) == word

  mark = Mark.all.last_where(each => word.ends_with(each.suffix)) else :bare
  stem = word[..word.size - mark.suffix.size]
  lower = stem.lower_ascii()
  shouted = Style { case: :capitals, mark }
  if lower != stem and shouted.apply(lower) == word { return (shouted, lower) }
  (Style { mark }, copy stem)
}
