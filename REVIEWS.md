# Reviews

## 2027-01-07, at 5e9ce7b
Two bugs. Neither gives a word that wasn't said. In each case below there's one packet after each
word or correction, packets are counted from 1, and they have 16 bytes unless the case says otherwise.

### What was tried
All of it went through a separate program that added the package as README.md says.
- 800 random programs (2.9 million updates) with corrections, new stories, backlogs, padding and odd
  words, in packets of 9 to 300 bytes. Viewers lost nothing, 5%, half, or up to 3,000 packets in a row.
  No live word was wrong, and rule 10 held in all 69,372 pauses where it was checked.
- Late viewers under 13 patterns of loss, with and without a new story. All learned the names.
- The growth of the header, a word of 4 MB (a second at most), a packet size of 2^56, and a million
  packets of which half were damaged. Nothing panicked.
- README.md's example, the demo, and the 97% figure for repairs. All are as it says.

### Bugs
**1. Losses at a steady beat can block a repair for the whole of a pause.**
- Input: 10-byte packets, "he is guilty", a correction, "innocent", and 10,000 packets with nothing
  said. The viewer loses packet 4 (the correction) and every second one after it.
- Right: "he is innocent". The viewer missed one update, of one byte, and then heard 5,000 packets.
  Rule 5 says that they catch up, and none of README.md's limits of repair applies. Rule 10 isn't
  broken, as it asks for 50 packets in a row, but the same fault in names was mended (f4085cf).
- Seen: "he is guilty [...] innocent", to the end of the pause.
- Lighter losses can do it. With 10-byte packets and packets 3, 8, 13 and so on lost, "Police are
  looking for a man who robbed a jewelry store downtown" never gets its "robbed".
- So can 16-byte packets. With every even packet lost, "by two goals to one, with Mbeki scoring" never
  gets its "with".
- Of 240 passages of the bulletin, losing one packet in every 2 to 10 blocked a repair in 60 at 9
  bytes, 37 at 10 and 7 at 12. At 16 bytes it was 9 of 2,160. Hearing 50 in a row unblocked them.

**2. About 90 minutes into a stream, a name that has a place can be spelled at every mention.**
- Input: "the" 14,085 times, the ticket's match, a new story, and "Calvert-Lewin" six times.
- Right: 13, 3, 3, 3, 3 and 3 bytes, as it is with 1,000 "the". The ticket and README.md say that a
  name with a place is spelled once, and that each later mention takes three bytes at most. NOTES.md
  excepts a name that's too long to repeat in one packet, but this one isn't yet.
- Seen: 13, 3, 3, 12, 12 and 12 bytes, changing after 14,344 updates. Yet 29 of the next 50 packets
  repeat the whole name, which no mention uses. A viewer who loses the fifth mention keeps a `[...]`.
- It only hits names that just fit: "Lindqvist" at 12 bytes, "Okafor" at 11 and "Kane" at 9. For
  those, mentions of one byte went to 8, 7 and 5.

### For the owner to decide
These are gaps that README.md or NOTES.md names. Each was tried.
- **A receiver from before `new_story` can show a wrong name.** README.md only says that it refuses
  packets. Send "Okafor", "the" 230 times, a new story, "Lindqvist Ramsdale", "the" 23 times and
  "Lindqvist" three times, and lose packets 232 to 251 and 253. A receiver built at f84ff0f ends with
  "Okafor Okafor Lindqvist". Today's is right. It's rare: 3 million packets with random losses gave none.
- **A lost long name keeps a withdrawn word up.** Send "he is guilty", a correction and
  "Oxlade-Chamberlain says", and lose the correction and the name's first piece. The screen stays
  "he is guilty [...] [?] says". A loss of 17 updates from the correction on keeps "guilty" too.
- **So does one stray packet from another stream,** even an empty one, with nothing lost. Heard just
  before the correction, it leaves "he is guilty [...] innocent" for good.
- **Three-byte mentions can leave no room to teach a late viewer.** At the extreme, with 9-byte packets
  and "Kane" said 1,500 times, a late viewer saw 1,438 gaps after a new story, and 6 without one.
- **One name can take several places.** `Okafor`, `OKAFOR`, `Okafor’s` (with a curly apostrophe),
  `Okafor's,` and `Okafor."` are each spelled as a new name. `"Okafor` is spelled every time.
- Already settled, and still so: a restart with the same stream number showed "Okafor resigns" for
  "Lindqvist resigns", one flipped bit turned "he is not guilty" into "he is as guilty", and a packet
  that came twice gave "he is not [...] not guilty".

Also, README.md's table gives 5.4 and 2.0 bytes a word for a bulletin of 250 words. The only bulletin
here, tests/bulletin.txt, is newer than that table and gives 5.98 and 2.28.
