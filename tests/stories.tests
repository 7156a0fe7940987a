// What a new story does for the captioner and the viewer. A "#" starts one.
import ../captions { Item, NothingToTakeBack, Sender }
import ../wire
import ./helpers {
  Viewer, burst, pause, roster, screen_after, sizes, spoken, the_match, transcript_after, words,
}

test "a name gets a place after a new story, and not without one" {
  (story, size) = each(("#", 3), ("", 8))
  var from = Sender.new(16, stream: 1), viewer = Viewer {}
  _ = sizes(edit from, edit viewer, the_match + story)
  expect sizes(edit from, edit viewer, "Mayor Lindqvist said that Lindqvist will stay")[4] == size
  expect viewer.screen.items.size == 263
}

test "a new story has room for 32 names, and no more" {
  var from = Sender.new(16, stream: 1), viewer = Viewer {}
  _ = sizes(edit from, edit viewer, "{the_match} # {roster("Runner")}")
  expect sizes(edit from, edit viewer, roster("Runner")) == List.filled(32, 3)
  expect sizes(edit from, edit viewer, "Lindqvist Lindqvist") == [8, 8]
}

test "a forgotten name is a new one, and its style takes a byte" {
  var from = Sender.new(16, stream: 1), viewer = Viewer {}
  expect sizes(edit from, edit viewer, "Okafor Okafor # Okafor Okafor Okafor's # # Okafor")
    == [8, 1, 0, 8, 3, 4, 0, 0, 8]
}

test "a mention takes one byte again once the forgotten names' time would have run out" {
  (before, end) = each(("", 0), ("Xu", 256), ("Xu ".repeat(8), 2040))
  var from = Sender.new(16, stream: 1), viewer = Viewer {}
  opening = sizes(edit from, edit viewer, "{before} # Okafor").count(size => size > 0)
  for number in opening..2100 {
    expect sizes(edit from, edit viewer, "Okafor") == [if number < end { 3 } else { 1 }]
  }
}

test "after a new story, the old table isn't repeated, though the latest updates are" {
  var sender = Sender.new(16, stream: 1)
  packets = spoken(edit sender, the_match)
  sender.new_story()
  quiet = pause(edit sender, 51)
  for packet in quiet.map(bytes => wire.parse(bytes)) {
    repeated = packet.repeats.flat_map(repeat => repeat.records)
    expect packet.records == [] and packet.refreshes == []
    expect repeated.size > 0 and repeated.all(record => record is :word(_, :name(_)))
  }

  expect transcript_after(packets + quiet).items == the_match.words().map(word => Item.word(word))
}

test "a correction reaches back across a new story" {
  var from = Sender.new(16, stream: 1)
  expect screen_after(spoken(edit from, "Okafor resigns # < returns, says Okafor"))
    == "Okafor returns, says Okafor"
}

test "words that are waiting still go out" {
  text = "Okafor met Okafor # Lindqvist met Lindqvist"
  var from = Sender.new(each(16, 9), stream: 1), viewer = Viewer {}
  expect viewer.hear(burst(edit from, text)) == words(text)
}

test "a new story isn't a word to take back, and gives no event" {
  var from = Sender.new(16, stream: 1), viewer = Viewer {}
  expect viewer.hear(spoken(edit from, "# # #")) == []
  expect from.take_back() fails NothingToTakeBack {}
  expect viewer.hear(spoken(edit from, "good evening")) == words("good evening")
}

test "losing the packet after a new story costs nothing" {
  var from = Sender.new(16, stream: 1), viewer = Viewer {}
  var packets = spoken(edit from, "Okafor thank # you Tanaka Tanaka")
  packets.remove(2)
  expect viewer.hear(packets) == words("Okafor thank you Tanaka Tanaka")
}

test "a viewer who missed a story's opening sees a gap, however many stories or words ago" {
  var from = Sender.new(16, stream: 1), viewer = Viewer {}
  _ = viewer.hear(spoken(edit from, "Okafor ".repeat(8)))
  _ = spoken(
    edit from,
    each(
      "# Lindqvist ".repeat(each(1, 2, 256, 1024, 2048)),
      "# " + "Lindqvist ".repeat(each(20, 2030, 2031, 2032, 2033)),
    ),
  )

  expect viewer.hear(spoken(edit from, "Lindqvist"))[..2] == [:lost, :gap]
  _ = viewer.hear(pause(edit from))
  expect viewer.hear(spoken(edit from, "Lindqvist")) == words("Lindqvist")
}

test "a loss later in a story costs a viewer none of its names" {
  var from = Sender.new(16, stream: 1), viewer = Viewer {}
  _ = viewer.hear(spoken(edit from, "{the_match} # Lindqvist"))
  _ = spoken(edit from, "the ".repeat(each(1, 20, 200)))
  expect viewer.hear(spoken(edit from, "Lindqvist"))[..2] == [:lost, :word("Lindqvist")]
}

test "whatever is lost around a new story is repaired, and the names are right afterward" {
  var from = Sender.new(16, stream: 1), viewer = Viewer {}
  _ = viewer.hear(spoken(edit from, "Okafor Tanaka"))
  packets = spoken(edit from, "Okafor # Xu Xu Okafor < # Al Al").filter(_ => each(true, false))
  _ = viewer.hear(packets + pause(edit from))
  expect viewer.screen.text() == "Okafor Tanaka Okafor Xu Xu Al Al"
  expect viewer.hear(spoken(edit from, "Al")) == words("Al")
}
