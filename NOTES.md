# Notes
README.md explains the terms, and gives the limits.

## Open questions
None.

## Rules that must always hold
They hold for every stream number. Rules 3 and 6 need each sender's number to be different.

1. A word goes out as soon as the channel has room for it. It never waits for later text, or for
   anything that's repeated, and no packet is larger than the channel allows.
2. If no packet is lost, I see every word and every correction, exactly as the captioner made them.
3. However packets are lost, or interleaved with another sender's, each word that I'm shown is the one
   that its packet's sender said. If my receiver can't tell, I see a gap. One sender's correction never
   removes another's word.
4. If I join late or lose packets, I catch up, without having to ask the sender for anything. If I've
   missed only records among the latest 16, and no word that README.md says may not be repeated, any 50
   packets in a row of a pause give me the screen of a viewer who missed nothing. So do any 500, if I
   lose every Nth, for N from 2 to 50.
5. No packet, whatever is in it, crashes my receiver.
6. Whatever I lose or hear, a repair shows me only words that were said, each once and in its place,
   and removes only words that were taken back. It never shows one that had been taken back by then.
7. The `[...]` for a change of stream or a new start is never repaired, and nothing before it changes.
8. The memory that either end keeps for repairs doesn't grow with a program or a pause.
9. Starting a story leaves room for 32 names. It adds nothing to the captions and takes nothing away.
10. Frames of zeros, however many and wherever they come, make no difference to what I'm shown.

## Other rules
**Names**
- Each mention keeps a name in the table for about 256 more records, up to about 2,040 ahead. The
  more time a name has left, the more useful it is, and the more often it's repeated.
- A new name is too long for a slot if it has over 255 bytes, or wouldn't fit whole in a packet 2,040
  records on. A receiver that's sent one of over 255 bytes shows its mentions as gaps.
- A name that has a slot is only spelled in 9-byte packets, after 2^28 records. Even then, a one-letter
  name that fits a packet whole keeps its short mentions, unless they'd be the three-byte ones.
- A new story's first name is what tells receivers of it. A viewer who missed that learns its names as
  a late one does. If they were partway through relearning an old name from pieces, that slot takes one
  more round. While mentions take three bytes, any loss can slow the learning of a name from pieces.

**Losses**
- A word that goes in pieces is shown when the last one arrives.
- After a loss, at most seven words in a row are gaps for want of the word before.
- Each `:lost` is a loss of its own, even if two show as one `[...]`.
- Words that may have been taken back during a loss aren't blanked, since most of them are right.
- A loss that stays, a late join or a change of stream doesn't stop later losses from being repaired.
  The gaps that it caused may stay, and a repaired word can be one of them.
- The count of records never wraps, so no outage can go unnoticed.
- Stream 0's packets are all zeros until its first word, so a receiver only notices it from then on.

**Spare bytes**
- Records have first call on them in three packets of seven, or four if long words or a correction
  have put them behind. Names have it in the rest, and each gets what the other leaves.
- So a late viewer may take three times as long to learn the names as if nothing else were repeated.
  That's an average, and one who loses packets at a steady beat may take longer.
- About one packet in 50 gives the names the same turns as the one before, so that losses at a steady
  beat don't always fall on the same name.
- About once in 24 packets of a pause, two in a row give first call to the same record. Each of the
  latest 16 has its turn.
- A correction and the three records on each side of it are repeated once more, ahead of the rest, when
  an outage of four packets would be over. In the bulletin, one of 1, 2, 3 or 4 packets may leave the
  withdrawn word up at 0, 5, 35 or 70 points of 200.
