# Reviews

## 2027-01-07, at 5e9ce7b
Two bugs. Neither gives a word that wasn't said. In each case below there's one packet after each
word or correction, packets are counted from 1, and they have 16 bytes unless the case says otherwise.

### What was tried
All of it went through a separate program that added the package as README.md says.
- 800 random programs (2.9 million updates) with corrections, new stories, backlogs, padding and odd
  words, in packets of 9 to 300 bytes. Viewers lost nothing, 5%, half, or up to 3,000 packets in a row.
  No live word was wrong, and rule 10 held in all 69,372 pauses where it was checked.
- Late viewers under 13 patterns of loss, with and without a new story. All learned the names.
- The growth of the header, a word of 4 MB (a second at most), a packet size of 2^56, and a million
  packets of which half were damaged. Nothing panicked.
- README.md's example, the demo, and the 97% figure for repairs. All are as it says.

### Bugs
**1. Losses at a steady beat can block a repair for the whole of a pause.**
- Input: 10-byte packets, "he is guilty", a correction, "innocent", and 10,000 packets with nothing
  said. The viewer loses packet 4 (the correction) and every second one after it.
- Right: "he is innocent". The viewer missed one update, of one byte, and then heard 5,000 packets.
  Rule 5 says that they catch up, and none of README.md's limits of repair applies. Rule 10 isn't
  broken, as it asks for 50 packets in a row, but the same fault in names was mended (f4085cf).
- Seen: "he is guilty [...] innocent", to the end of the pause.
- Lighter losses can do it. With 10-byte packets and packets 3, 8, 13 and so on lost, "Police are
  looking for a man who robbed a jewelry store downtown" never gets its "robbed".
- So can 16-byte packets. With every even packet lost, "by two goals to one, with Mbeki scoring" never
  gets its "with".
- Of 240 passages of the bulletin, losing one packet in every 2 to 10 blocked a repair in 60 at 9
  bytes, 37 at 10 and 7 at 12. At 16 bytes it was 9 of 2,160. Hearing 50 in a row unblocked them.

**2. About 90 minutes into a stream, a name that has a place can be spelled at every mention.**
- Input: "the" 14,085 times, the ticket's match, a new story, and "Calvert-Lewin" six times.
- Right: 13, 3, 3, 3, 3 and 3 bytes, as it is with 1,000 "the". The ticket and README.md say that a
  name with a place is spelled once, and that each later mention takes three bytes at most. NOTES.md
  excepts a name that's too long to repeat in one packet, but this one isn't yet.
- Seen: 13, 3, 3, 12, 12 and 12 bytes, changing after 14,344 updates. Yet 29 of the next 50 packets
  repeat the whole name, which no mention uses. A viewer who loses the fifth mention keeps a `[...]`.
- It only hits names that just fit: "Lindqvist" at 12 bytes, "Okafor" at 11 and "Kane" at 9. For
  those, mentions of one byte went to 8, 7 and 5.

### For the owner to decide
These are gaps that README.md or NOTES.md names. Each was tried.
- **A receiver from before `new_story` can show a wrong name.** README.md only says that it refuses
  packets. Send "Okafor", "the" 230 times, a new story, "Lindqvist Ramsdale", "the" 23 times and
  "Lindqvist" three times, and lose packets 232 to 251 and 253. A receiver built at f84ff0f ends with
  "Okafor Okafor Lindqvist". Today's is right. It's rare: 3 million packets with random losses gave none.
- **A lost long name keeps a withdrawn word up.** Send "he is guilty", a correction and
  "Oxlade-Chamberlain says", and lose the correction and the name's first piece. The screen stays
  "he is guilty [...] [?] says". A loss of 17 updates from the correction on keeps "guilty" too.
- **So does one stray packet from another stream,** even an empty one, with nothing lost. Heard just
  before the correction, it leaves "he is guilty [...] innocent" for good.
- **Three-byte mentions can leave no room to teach a late viewer.** At the extreme, with 9-byte packets
  and "Kane" said 1,500 times, a late viewer saw 1,438 gaps after a new story, and 6 without one.
- **One name can take several places.** `Okafor`, `OKAFOR`, `Okafor’s` (with a curly apostrophe),
  `Okafor's,` and `Okafor."` are each spelled as a new name. `"Okafor` is spelled every time.
- Already settled, and still so: a restart with the same stream number showed "Okafor resigns" for
  "Lindqvist resigns", one flipped bit turned "he is not guilty" into "he is as guilty", and a packet
  that came twice gave "he is not [...] not guilty".

Also, README.md's table gives 5.4 and 2.0 bytes a word for a bulletin of 250 words. The only bulletin
here, tests/bulletin.txt, is newer than that table and gives 5.98 and 2.28.

## 2027-01-07, at fe70a25
No new bug. The code is as it was for the review above, so its two bugs are still open. Packets are as
they are there, and "the bulletin" is tests/bulletin.txt.

### What was tried
All of it went through a separate program that added the package.
- Old streams, across each growth of the header up to six bytes (2^28 updates): 7,099 random programs
  and 23 million updates, with corrections, new stories, odd words, heavy losses and another stream
  cutting in, in packets of 9 to 140 bytes. No live word was wrong, and no packet was too large.
- Catching up, in those programs. After a pause of 400 packets and one more word, no viewer saw a gap
  until their next loss. All 85,188 pauses that followed fresh losses then gave the right screen.
- Rule 10 at its hardest: 16 lost words that each leave just four bytes free, with and without a full
  table, in packets of 9 to 300 bytes. In 35,000 runs of 50 packets, the slowest repair took 41.
- Earlier builds. Without `new_story`, 400,000 updates gave the same bytes as at f84ff0f. At 16 bytes, a
  late viewer takes 1.67 times as long to learn the names as at 2b35923, as README.md says. None of 11
  packet sizes averaged over 1.71.
- 3,000 stories in a row, a backlog of 100,000 words, and `stet release` on a copy. All were fine.

### For the owner to decide
README.md or NOTES.md allows each of these, or assumes that it can't happen. Each was seen.
- **In speech, an outage of a second or two often leaves a withdrawn word up for good.** Send "he is
  guilty", a correction, "innocent" and the bulletin, and lose packets 4 to 6. The screen keeps "he is
  guilty [...] [?] Mayor Okafor". With those words at 200 places in the bulletin, losing 1, 2, 3, 4, 6
  and 8 packets from the correction on kept "guilty" 0, 16, 78, 119, 187 and 200 times. Eight aren't
  repaired even if only "the" follows, with 13 bytes free in each packet. README.md's "latest 16"
  suggests much more, and its only figures for speech are for scattered losses.
- **A frame of nothing but zeros is read as the start of stream 0.** Packets may be padded with zeros, so
  a channel with frames of one size could well fill an idle one that way.
  - On stream 0, send "he is guilty", 16 zeros, a correction and "innocent". A repair then shows two
    words twice, which rule 9 forbids if such a frame can arrive: "he is guilty [...] he is innocent".
  - On stream 1, with such a frame between its packets, "Okafor says Okafor will stay" is shown as
    "Okafor [...] says [...] [?] [...] will [...] [?]".
- **README.md's 97% of losses repaired is only for a stream that has just begun.** The bulletin gives
  97.1% on a new Sender, 95.9% after 128 updates, 94.5% after 16,384 (90 minutes) and 91.4% after
  2,097,152 (eight days). By then *Opticks* has gone from 92.2% to 88.7%, which is under the nine in
  ten that the ticket on repairs asked of ordinary English. Each figure is from about 50,000 losses.
- **No pause is long enough to teach a late viewer the word before.** Join after the bulletin's "the
  prime minister", and hear 1,000 packets with nothing said. Then "said today that the" is shown as
  "[...] [?] [?] that the", and stays so. Of 230 places to join the bulletin, 33 gave such gaps.
- **Punctuation can keep a name out of an empty table.** After 200 "the", the speaker's label
  "Calvert-Lewin:" takes 13 bytes every time. Without the colon it takes 13 once, and then 1.
- **A Transcript can't drop old words.** After 1.8 million words, or a week on air, it had taken about
  130 MB, and each `text()` took 75 ms. README.md doesn't say how a screen that stays on should trim it.
