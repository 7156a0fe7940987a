// A viewer who has heard 50 packets of a pause needs no word from before it.
import captions { Event, Sender }
import ./helpers { Viewer, pause, spoken }

test "a viewer who tunes in during a pause reads the first words after it" {
  var from = Sender.new(16, stream: 1), viewer = Viewer {}
  _ = spoken(edit from, "the ".repeat(200) + "the prime minister")
  _ = viewer.hear(pause(edit from, each(50, 1000)))
  for word in "said today that the".words() {
    expect viewer.hear(spoken(edit from, word)) == [Event.word(word)]
  }

  expect viewer.screen.text() == "[...] said today that the"
}
