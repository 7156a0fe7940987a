# Notes

## Open questions
None.

Settled by the owner:
- The channel may lose packets. It keeps the rest in order, doesn't repeat them, and drops damaged
  ones. There's no checksum. It may fill an idle frame with zeros.
- A word has no greatest length, so a receiver keeps a long word's pieces until it ends.
- Words that may have been taken back during a loss aren't blanked, since most of them are right.
  README.md warns of it.
- No name needs repeating in a packet with under four free bytes, or with live text left waiting.
  Names share that room with repeats, so a late viewer may take three times as long to learn them.
  That's an average, and a viewer who loses packets at a steady beat may take longer.
- Each `:lost` is a loss of its own, even if two show as one `[...]`.
- A loss waits for a later one, and stays if that one does.
- A word needn't be repeated if it leaves under four free bytes in a packet of its own, or goes in
  pieces.
- The stream's byte may cost a word that only just fitted.
- Two senders with the same stream number can't be told apart, except that a lower count is a new
  start. So rules 3, 7 and 9 need their numbers to differ.
- An outage of over four packets in speech may leave a withdrawn word up.
- Of the gaps in REVIEWS.md, those that no rule here or in README.md closes are limits.

## Rules that must always hold
1. A word goes out as soon as the channel has room for it. It never waits for later text.
2. If no packet is lost, I see every word and every correction, exactly as the captioner made them.
3. Whatever I missed, I'm never shown another word in place of the one that was said. I see a gap.
4. Repeating names or updates never delays live text, and no packet is larger than the channel allows.
5. If I join late or lose a packet, I catch up, without having to ask the sender for anything.
6. No packet, whatever is in it, crashes my receiver.
7. However packets from senders with different stream numbers are lost or interleaved, each word that
   I'm shown is the one that its packet's sender said. One sender's correction never removes another's
   word.
8. All of these hold for every stream number.
9. Whatever I lose or hear, a repair shows me only words that were said, each once and in its place,
   and removes only words that were taken back. It never shows one that had been taken back by then.
10. If I've missed only updates among the latest 16, and no word that needn't be repeated, any 50
    packets in a row of a pause give me the screen of a viewer who missed nothing.
11. The `[...]` for a change of stream or a new start is never repaired, and nothing before it changes.
12. The memory that either end keeps for repairs doesn't grow with a program or a pause.
13. Right after a new story, there's room for 32 names.
14. Starting a story adds nothing to the captions and takes nothing away.
15. Frames of zeros, however many and wherever they come, make no difference to what I'm shown.
16. In a pause I catch up, even if I joined late or lose packets at a steady beat. If I lose every Nth,
    for N from 2 to 50, rule 10 holds of 500 packets in place of 50.

## Other rules
- A name is a word outside the vocabulary that begins with a capital or a character that isn't ASCII.
- Each mention keeps a name in the table for about 256 more records, up to about 2,040 ahead. The
  more time a name has left, the more useful it is, and the more often it's repeated.
- A new name gets no place, and is spelled, if the table is full, if it would be too long to repeat in
  one packet 2,040 records on, or if it has over 255 bytes. A receiver that's sent a longer one shows
  its mentions as gaps.
- A name that has a place keeps its short mentions as the header grows. It's only spelled once no packet
  has room for even a piece of it, which takes 9-byte packets and 2^28 records.
- A new story forgets every name, and spare bytes stop repeating them. It isn't an update, and sends
  nothing by itself. Its first name tells receivers of it.
- Until the time of all the forgotten names would have run out, a mention takes three bytes and not
  one. That's so that rule 3 holds for a viewer who missed the start of the story.
- In that time, a one-letter name is spelled, in two bytes, if a packet has no room for three.
- A viewer who missed the start of a story learns its names from the spare bytes, as a late one does.
  If it was partway through relearning an old name from pieces, that place takes one more round.
- A word that's too long for one packet is sent in pieces, and shown when the last one arrives.
- After a loss, at most seven words in a row are gaps for want of the word before.
- A pause is counted in packets with no live text, so those that clear a backlog aren't part of it.
- A name that doesn't fit in a packet's spare bytes is repeated in pieces, over several packets.
- About one packet in 50 has the same turns as the one before, so that losses at a steady beat don't
  always fall on the same name.
- If live text fills every packet, nothing is repeated, and a late receiver's gaps last that long.
- Repeats have first call on the room in three packets of seven, or four if long words or a correction
  have put them behind. Names have it in the rest, and each gets what the other leaves.
- A correction and the three updates on each side of it are repeated once more, ahead of the rest, when
  an outage of four packets would be over. In the bulletin, one of 1, 2, 3 or 4 packets may leave the
  withdrawn word up at 0, 5, 35 or 70 places of 200.
- About once in 24 packets of a pause, two in a row give first call to the same update. Each of the
  latest 16 has its turn.
- In a Transcript, a correction never reaches across a lost stretch, and losses in a row show once.
- A stream has room for 2^35 records, which is over 300 years of speech. After that the Sender panics.
