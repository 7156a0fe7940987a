fn text_after(events: [Event]) -> Text {
  var transcript = Transcript()
  for event in events { transcript.apply(event) }
  transcript.text()
}

test "a correction removes the last word or gap" {
  expect text_after([:word("at"), :word("nine"), :take_back, :word("ten")]) == "at ten"
  expect text_after([:word("Mr."), :gap, :word("says"), :take_back]) == "Mr. [?]"
  expect text_after([:word("Mr."), :gap, :take_back, :take_back]) == ""
  expect text_after([:take_back]) == ""
}

test "a correction never reaches across a loss" {
  expect text_after([:word("not"), :lost, :word("a"), :take_back, :take_back, :take_back])
    == "not [...]"
}

test "losses in a row are shown once" {
  expect text_after([:lost, :lost, :word("so"), :lost]) == "[...] so [...]"
}

test "a repair replaces the last items, or all that there are" {
  repair = Event.repair(Repair { removed: 3, added: [:gap, :word("innocent")] })
  expect text_after([:word("is"), :word("guilty"), :lost, :word("innocent"), repair])
    == "is [?] innocent"
  expect text_after([:word("innocent"), repair]) == "[?] innocent"
}
