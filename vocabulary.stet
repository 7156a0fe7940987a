// The fixed vocabulary, and the words that it predicts after each of its words.
//
// Both files in english/ are part of the wire format. If either changes, a receiver that has the
// old one shows wrong words.

// The first words of the vocabulary are so common that each always has a one-byte code.
pub const common_count = 88

// How many of the other words are predicted at any point, and so have a one-byte code there.
pub const prediction_count = 64

// The format has two-byte codes for this many more words.
pub const max_uncommon_count = 1792

// The words are separated by white space. No two differ only in their capitals.
const word_file: [u8] = embed "english/words.txt"

// Each paragraph has some words, a colon, and the words that are likely to follow any of them.
const follower_file: [u8] = embed "english/followers.txt"

const words: List<List<u8>> = word_file.words().map(word => copy word)
pub const size = words.size

pub type WordId = Int where 0 <= it < size
pub type Rank = Int where 0 <= it < prediction_count

type Row = [WordId; prediction_count]

const ids: Map<List<u8>, WordId> = index_words()

// There's a row for each word, and a last one for when the previous word isn't in the vocabulary.
const predictions: List<Row> = List.filled_by(size + 1, row => predict_row(row))

pub fn word(id: WordId) -> [u8] { words[id] }

// Finds a word, whichever of its letters are capitals.
pub fn find(text: [u8]) -> WordId? { ids.get(text.lower_ascii()) }

// Returns one of the words that are predicted after the previous one.
pub fn predicted(previous: WordId?, rank: Rank) -> WordId { predictions[previous else size][rank] }

// Returns the word's place among the predictions, or none if it wasn't predicted.
pub fn rank_of(previous: WordId?, id: WordId) -> Rank? {
  claim if result is some(rank) { predicted(previous, rank) == id }

  for rank in 0..prediction_count {
    if predicted(previous, rank) == id { return rank }
  }

  none
}

// The rest of this file only runs when the package is built.

fn index_words() -> Map<List<u8>, WordId> {
  var index = Map<List<u8>, WordId>()
  for id, text in words { index[text.lower_ascii()] = id }
  index
}

fn predict_row(previous: Int) -> Row {
  var likely = List<WordId>()
  for (leaders, followers) in follower_rules {
    if leaders.any(id => id == previous) { likely.extend(followers) }
  }

  if likely.is_empty() { general_row } else { fill_row(likely) }
}

const general_row: Row = fill_row([])

// The likely words come first, and the commonest of the others fill the row.
fn fill_row(likely: [WordId]) -> Row {
  var chosen = List<WordId>()
  for id in likely { chosen.push_unique(id) }
  for id in common_count..common_count + prediction_count { chosen.push_unique(id) }

  var row: Row = [0; prediction_count]
  for rank in 0..prediction_count { row[rank] = chosen[rank] }
  row
}

const follower_rules: List<(List<WordId>, List<WordId>)> = read_follower_rules()

fn read_follower_rules() -> List<(List<WordId>, List<WordId>)> {
  follower_file.split_bytes("\n\n").map(paragraph => {
    (leaders, followers) = paragraph.cut(':')
    (ids_of(leaders), ids_of(followers else panic("a paragraph of followers.txt has no colon")))
  })
}

fn ids_of(text: [u8]) -> List<WordId> {
  text.words().map(each => find(each) else panic("followers.txt has a word that words.txt lacks"))
}
