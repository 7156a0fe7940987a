# Notes

## Open questions
- **What is the channel?** SPEC.md doesn't say. We take it to carry packets of a fixed greatest
  size, in order, and to lose some of them whole. It has to drop a damaged packet itself, since the
  format spends nothing on a checksum.
- **What if the lost packet held a correction?** The receiver can't know. It leaves the word that was
  taken back on the screen, with a gap after it, and doesn't blank words that are probably right.
  The word also stays if its correction arrives, but something between the two was lost: "he is
  guilty of", two corrections and "innocent" read "he is guilty [...] innocent" if "of" is lost. The
  alternative is to turn each word that may have been taken back into a gap.
- **Can a sender restart?** A packet whose number is lower than expected is taken as a new start: the
  receiver reports a loss, forgets its names and goes on from there. So a repeated or late packet
  shows its words again, after a gap. Packets don't name their sender, so a receiver that hears
  nothing until a new sender's count has reached the old one's could show a wrong word, with no
  warning. Having heard "Okafor arrested", and missed a new sender's "Lindqvist wins", it shows that
  sender's next "Lindqvist" as "Okafor". If that can happen, the caller has to make a new Receiver.
  The alternative is a new format that spends a byte or more of each packet on naming its sender.
- **Should a word have a greatest length?** Any text can be a word, so a receiver keeps a long word's
  pieces until it ends. A sender that never ends one costs it up to two bytes for each byte sent.
- **Are any receivers from before pieces in use?** We take it that none are. One would refuse a packet
  that has a piece of a name (code 07), and so lose its live text too. Update receivers first.

## Rules that must always hold
1. A word goes out as soon as the channel has room for it. It never waits for later text.
2. If no packet is lost, I see every word and every correction, exactly as the captioner made them.
3. Whatever I missed, I'm never shown another word in place of the one that was said. I see a gap.
4. Repeating names never delays live text, and no packet is larger than the channel allows.
5. If I join late or lose a packet, I catch up, without having to ask the sender for anything.
6. No packet, whatever is in it, crashes my receiver.

## Other rules
- A name is a word outside the vocabulary that begins with a capital or a character that isn't ASCII.
- Each mention keeps a name in the table for about 256 more records, up to about 2,040 ahead. The
  more time a name has left, the more useful it is, and the more often it's repeated.
- A name is spelled every time if the table is full, if it's too long to repeat in one packet, or if
  it has over 255 bytes. A receiver that's sent a longer one shows its mentions as gaps.
- A word that's too long for one packet is sent in pieces, and shown when the last one arrives.
- After a loss, at most seven words in a row are gaps for want of the word before.
- A name that doesn't fit in a packet's spare bytes is repeated in pieces, over several packets.
- About one packet in 50 has the same turns as the one before, so that losses at a steady beat don't
  always fall on the same name.
- If live text fills every packet, no name is repeated, and a late receiver's gaps last that long. A
  packet counts as full if it has under four bytes free, or if it leaves live text waiting.
- In a Transcript, a correction never reaches across a lost stretch, and losses in a row show once.
- A stream has room for 2^35 records, which is over 300 years of speech. After that the Sender panics.
