// A screen that stays on for weeks drops old words by starting a new Transcript.
import captions { Sender, Transcript }
import ./helpers { Viewer, spoken }

test "a repair can reach back past the start of a new Transcript" {
  var from = Sender.new(16, stream: 1), viewer = Viewer {}
  _ = viewer.hear(spoken(edit from, "he is guilty"))
  viewer.screen = Transcript.new()
  _ = viewer.hear(spoken(edit from, "< innocent he says")[1..])
  expect viewer.screen.text() == "innocent he says"
}
