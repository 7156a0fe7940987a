// A viewer who has heard 50 packets of a pause needs no word from before it.
import captions { Event, Sender }
import ./helpers { Viewer, bulletin, burst, pause, spoken }

test "a viewer who tunes in during a pause reads the first words after it" {
  var from = Sender.new(16, stream: 1), viewer = Viewer {}
  _ = spoken(edit from, "the ".repeat(200) + "the prime minister")
  _ = viewer.hear(pause(edit from, each(50, 1000)))
  for word in "said today that the".words() {
    expect viewer.hear(spoken(edit from, word)) == [Event.word(word)]
  }

  expect viewer.screen.text() == "[...] said today that the"
}

test "that holds wherever the pause comes, whatever was missed, and however speech goes on" {
  // With no capitals there are no names, so a gap could only be for want of the word before.
  text = bulletin.lower_ascii()
  words = text.words().list()
  opening = each("", "#", "<")
  var speaker = Sender.new(each(9, 16), stream: 1), early = Viewer {}
  start = burst(edit speaker, words[..2].join(" "))
  if each(false, true) { _ = early.hear(start) }
  for place in 2..words.size - 8 {
    var from = copy speaker, viewer = copy early
    _ = viewer.hear(pause(edit from))
    speech = burst(edit from, "{opening} {words[place..place + 8].join(" ")}")
    expect not viewer.hear(speech).has(:gap)
    _ = burst(edit speaker, words[place])
  }
}

test "only the first word after a pause of 50 takes one more byte" {
  (length, size) = each((49, 1), (50, 2))
  var from = Sender.new(16, stream: 1)
  _ = spoken(edit from, "the prime") + pause(edit from, length)
  from.say("minister")
  expect from.backlog() == size
  if each(false, true) { _ = from.next_packet() }
  before = from.backlog()
  from.say("said")
  expect from.backlog() == before + 1
}

test "packets that clear a backlog aren't part of the pause" {
  (length, size) = each((49, 1), (50, 2))
  var from = Sender.new(9, stream: 1)
  expect burst(edit from, "the ".repeat(17) + "prime").size == 3
  _ = pause(edit from, length)
  from.say("minister")
  expect from.backlog() == size
}
