# Notes

## Open questions
- **What is the channel?** SPEC.md doesn't say. We take it to carry packets of a fixed greatest
  size, in order, and to lose some of them whole. It has to drop a damaged packet itself, since the
  format spends nothing on a checksum.
- **What if the lost packet held a correction?** The receiver can't know. It leaves the word that was
  taken back on the screen, with a gap after it, and doesn't blank words that are probably right.

## Rules that must always hold
1. A word goes out as soon as the channel has room for it. It never waits for later text.
2. If no packet is lost, I see every word and every correction, exactly as the captioner made them.
3. Whatever I missed, I'm never shown another word in place of the one that was said. I see a gap.
4. Repeating names never delays live text, and no packet is larger than the channel allows.
5. If I join late or lose a packet, I catch up, without having to ask the sender for anything.
6. No packet, whatever is in it, crashes my receiver.
