type Live = word | gap | take_back | lost

// Each word is different.
fn events_of(steps: [Live], label: Str) -> List<Event> {
  List.filled_by(steps.size, at => match steps[at] {
    :word => Event.word("{label}{at}")
    :gap => Event.gap
    :take_back => Event.take_back
    :lost => Event.lost
  })
}

fn show(edit screen: Transcript, edit outline: Outline, events: [Event]) {
  for event in events {
    screen.apply(event)
    outline.apply(event)
  }
}

test "a repair leaves the screen as if its events had come in place of the loss" (
  earlier: List<Live>,
  since: List<Live>,
  meant: List<Live>,
) {
  var screen = Transcript(), outline = Outline {}
  show(edit screen, edit outline, events_of(earlier, "earlier"))
  before = outline
  start = copy screen.items

  events = events_of(meant.filter(step => step != :lost), "meant")
  var expected = copy screen, expected_outline = copy outline
  show(edit expected, edit expected_outline, events)

  show(edit screen, edit outline, [Event.lost] + events_of(since, "since"))
  screen.apply(:repair(outline.redraw(before, events.map(event => some(event)), proof_only(start))))
  expect screen.items == expected.items and outline == expected_outline
}
