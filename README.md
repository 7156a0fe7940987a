# captions
This package codes live English captions for a very narrow, one-way channel. Each word or correction
goes out in the next packet that has room, and most words take only a few bytes. A viewer who joins late
or loses packets catches up without asking for anything. Until then, a word that they can't read is a
gap, and never another word.

## Sending and receiving
Add the package with `stet add DIR live/captions`, where DIR is this folder.

```stet
import live/captions { Receiver, Sender, Transcript }

fn main() {
  var sender = Sender.new(16, stream: 1)  // No packet will be larger than 16 bytes.
  sender.say("Mayor")
  sender.say("Okafor")
  sender.say("resigns")
  sender.take_back()
  sender.say("returns.")

  // On air, call next_packet whenever the channel can take one, even if nothing has been said.
  var receiver = Receiver.new(), screen = Transcript.new()
  while sender.has_live_text() {
    packet = sender.next_packet()
    events = receiver.receive(packet) catch _ { continue }  // An unreadable packet is a lost one.
    for event in events { screen.apply(event) }
  }

  Console.print(screen.text())  // Mayor Okafor returns.
}
```

A *stream* is all that one Sender sends. It's made of *records*, each of which is a word, a correction
or one piece of a word that's too long for a packet. A word is predicted from the one before, found in
a fixed vocabulary of 1,710 words, or else spelled out. A *name* is a word outside the vocabulary that
begins with a capital or a character that isn't ASCII. It's spelled once and given one of 32 *slots* in
a table, and each later mention usually takes one byte.

A packet's header has the stream's number and a count of its records so far. Next comes *live text*,
which is records that are being sent for the first time. Any *spare bytes* repeat the names, whole or in
pieces, and the latest 16 records. From those, a receiver learns names that it missed, and *repairs* a
loss by putting the screen right.

| Call | What it does |
|-|-|
| `Sender.new(packet_size, stream)` | It starts a stream with that number, from 0 to 255. Packets need at least 9 bytes, and 16 leave room for most names. |
| `say(word)` | It codes a word, with its capitals and punctuation. Any text can be a word. |
| `take_back()` | It takes back the last word that's left, and fails if there's none. |
| `new_story()` | It forgets every name. |
| `next_packet()` | It returns the bytes to send now. |
| `has_live_text()`, `backlog()` | They say whether live text is waiting for a packet, and how many bytes. |
| `Receiver.receive(packet)` | It returns the packet's events, and fails if the packet can't be read. |
| `Transcript.apply(event)` | It keeps what a viewer should see, as `items` or as `text()`. |

To draw your own screen, start an empty list with the Receiver, and apply each packet's events in order.

| Event | What it means | What to do |
|-|-|-|
| `:word(text)` | This word was said. | Add the word. |
| `:gap` | One word was said, but this receiver lacks its name, its start or the word that predicts it. | Add `[?]`. |
| `:take_back` | The last word was taken back. | Remove the last item, unless it's `[...]`. |
| `:lost` | Some records were missed, or the stream changed. | Add `[...]`, unless that's the last item. |
| `:repair(repair)` | All that was missed has now been repeated. This is always a packet's last event. | Remove the last `repair.removed` items, and add the words and gaps in `repair.added`. |

For instance, a repair that removes three items and adds `innocent` turns `he is guilty [...] innocent`
into `he is innocent`. demo/main.stet shows a bulletin as three viewers read it. Build it with
`stet build demo/main.stet -o tmp/demo`.

## What you must get right
**The channel** may lose any packets, but it must keep the rest in order, never repeat one, and drop
damaged ones. There's no checksum, so a flipped bit can give a wrong word. It may pad a packet with
zeros, or fill an idle frame with them. Both ends need the same files in english/. The format is at the
top of wire.stet.

**Give each new Sender a stream number that no receiver may still be following.** When a packet comes
from another stream, a Receiver reports one `:lost` and goes on as if it had just joined. It does the
same if the count of records goes down. Otherwise it can't tell two senders with one number apart, and
may show a wrong word or remove a right one, with no warning.
- For a restart, use the next number, and save it where it survives a crash before you send a packet.
  Go through all your numbers before you use one again, since a viewer's outage may span several
  restarts. A random number would match the last one once in 256 times.
- For a standby, use numbers that the main encoder never does, such as the odd ones.
- For a change of channel, make a new Receiver and Transcript, unless no two channels share a number.

**Keep calling `next_packet` in a pause,** which is a run of packets with no live text. That's when
viewers catch up most surely. Within the limits below, one who has missed only records among the latest
16 has the right screen after any 50 packets in a row, or after 500 if they lose every Nth. The first
word after a pause of 50 packets isn't predicted, so it may take one more byte, but no viewer needs the
word before it.

**Call `new_story()` when the names so far are done with,** as when a match gives way to the news.
Otherwise they keep their slots for up to 2,040 more records, or about 14 minutes of speech, and a name
that finds the table full is spelled every time. You can call it at any time, but it has a cost. A
forgotten name is spelled once more if it's said again. And until the old names would have lost their
slots, each mention takes three bytes and not one, so that a viewer who missed the change never sees an
old name. So between short items that leave the table half empty, it's cheaper not to call it.

## What's proved
The proofs cover the real calls and their bytes (proved.stet), for any words, corrections, new stories,
packet size and padding. They assume the channel and the stream numbers above. They rely on Stet's
standard library and on memory not running out, and say nothing of what follows a call that panics.

**What a viewer sees**
- No packet from a sender is refused, and each has its stream's number.
- A receiver that gets every packet of one stream, and no others, returns exactly the words and
  corrections that were made. It has had them all whenever `has_live_text()` is false, and its
  Transcript's `items` are just the words that weren't taken back.
- One that joins late, loses packets or hears other streams may get a gap for any word. Otherwise each
  packet gives just its own words and corrections, with `:lost` first if any were missed or the stream
  has changed, and perhaps a repair last.
- Its screen shows the stream's records once each and in order, with `[...]` in place of some. A word
  only leaves it if it was taken back, and no correction is undone. What follows the last `[...]`
  matches the end of the screen of a viewer who missed nothing.
- A repair adds only the latest words, and none that had been taken back when its packet was sent.

**The sender**
- `say` and `take_back` queue their records before they return. `take_back` fails only if no word is
  left, and then changes nothing.
- `new_story` never panics, queues and drops nothing, and leaves the same words to take back. All 32
  slots are then free. Until the last is taken, each new name that isn't too long gets just one, and
  nothing else gets any.
- A name that has a slot isn't spelled, so long as a packet has four bytes after its header.
- No packet is too large. Each takes the oldest live text until the next record doesn't fit, and always
  takes some if any is waiting.
- Spare bytes hold only true copies of records and names, and don't change how words are coded. They're
  only used if no live text is left waiting. Then a packet has at least a piece of a name, if there is
  one, unless its live and repeated records leave under four bytes free.
- `next_packet` doesn't loop forever, and doesn't panic until a counter runs out.

**The receiver**
- No bytes can make `receive` panic or loop forever, or keep a name of over 255 bytes.
- A packet that's refused changes nothing. Nor does a frame of only zeros, which gives no event, and is
  only refused if it has under two bytes.
- No correction or repair changes the `[...]` for a change of stream or a lower count, or anything
  before it.
- It learns a name that's repeated whole (learning.stet). A piece adds to the start that it still holds,
  if nothing between them is missing, and the last one completes the name. That leaves out a receiver
  that missed a new story while it was relearning that slot's old name from pieces.
- Between calls, it keeps at most 16 records for repairs, and so does the sender.

## What's only tested
- The proofs say that a repair is never wrong. That one comes at all, how soon, and that it's whole and
  fills its gaps are only tested.
- So is catching up: that every name gets its turn, even under losses at a steady beat, that useful ones
  get more, that a receiver keeps what it has learned, and that a run of gaps comes to an end.
- So are which words count as names, how long a name keeps its slot, and how many bytes a word takes.
- So are the format, which damaged packets are refused, and what else a receiver does when a sender
  starts again with the same number.
- So are `Transcript.text`, `backlog`, that `has_live_text()` turns false, and that `say` and
  `take_back` don't panic.

## Limits
**Repairs**
- A word that was taken back stays on the screen, with `[...]` after it, while its correction or
  anything between the two is lost. If that loss is never repaired, it stays for good.
- A loss is repaired whole or not at all. It stays once any of it is over 16 records back, and an
  outage of over four packets in speech often does. It also waits for any later loss, which may have
  taken its words back, and stays if that one does.
- A word may not be repeated if it goes in pieces, or leaves under four spare bytes in a packet of its
  own. So losing a long name along with a correction can leave the withdrawn word up.
- A change of stream is never repaired. So one stray packet from another stream, heard just before a
  correction, leaves the withdrawn word up too.

**Names**
- A name needs four spare bytes to be sure of being repeated. If live text leaves fewer, a late
  viewer's gaps can last as long as that does. So after a new story, when mentions are longer, 9-byte
  packets may have no room to teach a late viewer a name.
- One name can take several slots, as `Okafor`, `OKAFOR` and `Okafor’s` with a curly apostrophe do.
  Punctuation can keep out a name that only just fits a packet, until it's said without any.

**Long runs**
- A Transcript keeps every word. To drop old ones, keep the Receiver and start a new Transcript. To
  carry the last few items over, apply `:repair(Repair { removed: 0, added: items })` to the new one.
  It then always shows the end of the whole screen, though a repair may bring back a few dropped words.
- A word has no greatest length, so a receiver keeps a long word's pieces until it ends.
- A stream has room for 2^35 records, or over 300 years of speech. After that the Sender panics.

## Measurements
demo/measure.stet reports these for the text on its standard input. The bulletin is tests/bulletin.txt.
The last column is the share of losses that are repaired within six packets, with a 16-byte packet for
each word, and one in 20 lost at random.

| Text | Plain bytes a word | Coded bytes a word | Repaired |
|-|-:|-:|-:|
| The bulletin | 6.0 | 2.3 | 97% |
| The Gettysburg Address | 5.4 | 2.4 | 98% |
| Newton's *Opticks* | 5.6 | 2.6 | 92% |

Text with more long words is repaired less often, such as software licenses at 89%. Sending and
receiving a word takes about two microseconds. The vocabulary and its predictions were written by hand,
and not trained on real captions. Capitals cost a byte a word, so for all-capital captions, send
ordinary text and raise it on the screen.

The header takes three bytes for the first 90 minutes or so of speech, and four for the next week. That
leaves less room, so the bulletin's 97% is 94% after 90 minutes, and 92% after eight days. By then
*Opticks* is at 89%.

With a word taken back at each of 200 points in the bulletin, and packets lost from the correction on,
this is how often the word stays up for good:

| Packets lost in a row | 1 | 2 | 3 | 4 | 5 | 6 | 7 | 8 |
|-|-:|-:|-:|-:|-:|-:|-:|-:|
| On a new stream | 0 | 0 | 0 | 0 | 101 | 173 | 198 | 200 |
| After 90 minutes | 0 | 0 | 1 | 2 | 101 | 183 | 200 | 200 |
| After eight days | 0 | 0 | 6 | 12 | 95 | 169 | 196 | 199 |

Away from a correction, an outage of three packets leaves its `[...]` about a third of the time.
