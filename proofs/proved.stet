// The steps behind the claims on Broadcast.
part of proved

proof fn applies_in_parts(items: [Item], first: [Event], second: [Event]) {
  claim transcript.after_all(items, first + second)
    == transcript.after_all(transcript.after_all(items, first), second)

  if second.size > 0 { applies_in_parts(items, first, second[..second.size - 1]) }
}

proof fn leaves_words(updates: [Event], received: [Event]) {
  require received.is_prefix_of(updates),
    every update in updates { update is :word(_) | :take_back }
  claim transcript.after_all([], received) == words_left(received)

  if received.size > 0 { leaves_words(updates, received[..received.size - 1]) }
}

proof fn stays_right(viewer: Receiver, sent: [wire.Record], longer: [wire.Record]) {
  require sent.is_prefix_of(longer)
  claim if viewer.agrees_with(sent) { viewer.agrees_with(longer) }
}
