// A screen that stays on for weeks drops old words by starting a new Transcript.
import captions { Repair, Sender, Transcript }
import ./helpers { Viewer, say_drawn, spoken }

test "a repair can reach back past the start of a new Transcript" {
  var from = Sender.new(16, stream: 1), viewer = Viewer {}
  _ = viewer.hear(spoken(edit from, "he is guilty"))
  viewer.screen = Transcript.new()
  _ = viewer.hear(spoken(edit from, "< innocent he says")[1..])
  expect viewer.screen.text() == "innocent he says"
}

const phrases: List<Text> = ["", "<", "< < <", "thank you", "Okafor", "pneumonoultramicroscopic"]

type Step = send(u8) | lose(u8) | trim(u8)

test "a screen that's trimmed as README.md says always shows the end of the whole one" (
  steps: List<Step>,
) {
  var from = Sender.new(16, stream: 1), whole = Viewer {}, screen = Transcript.new()
  for step in steps {
    match step {
      :send(pick) | :lose(pick) => {
        _ = say_drawn(edit from, phrases[Int(pick) % phrases.size])
        packet = from.next_packet()
        if step is :lose(_) { continue }
        for event in whole.hear([packet]) { screen.apply(event) }
      }
      :trim(count) => {
        kept = copy screen.items.last_items(Int(count) % 4)
        screen = Transcript.new()
        screen.apply(:repair(Repair { removed: 0, added: kept }))
        expect screen.items == kept
      }
    }

    expect screen.items == whole.screen.items.last_items(screen.items.size)
  }
}
