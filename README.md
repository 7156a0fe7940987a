# captions
A low-delay coder for live English captions on a very narrow, one-way channel. Each word or
correction becomes whole bytes as soon as it's made. A word is predicted from the one before, looked
up in a fixed vocabulary of 1,710 words or a table of 32 newly heard names, or else spelled out.
Spare bytes repeat the names in rotation, so a receiver that joins late or loses a packet catches up.
Until then it shows a gap. A name that doesn't fit goes in pieces, so four spare bytes a packet are
enough. They also repeat the latest words and corrections, so most losses are repaired on the screen.

Add it with `stet add DIR live/captions`, where DIR is this folder.

```stet
import live/captions { Receiver, Sender, Transcript }

fn main() {
  var sender = Sender.new(16, stream: 1)  // No packet will be larger than 16 bytes.
  sender.say("Mayor")
  sender.say("Okafor")
  sender.say("resigns")
  sender.take_back()
  sender.say("returns.")

  // On air, call next_packet whenever the channel can take one, even if nothing has been said.
  var receiver = Receiver.new(), screen = Transcript.new()
  while sender.has_live_text() {
    packet = sender.next_packet()
    events = receiver.receive(packet) catch _ { continue }  // An unreadable packet is a lost one.
    for event in events { screen.apply(event) }
  }

  Console.print(screen.text())  // Mayor Okafor returns.
}
```

| Call | What it does |
|-|-|
| `Sender.new(packet_size, stream)` | Starts a stream with that number, from 0 to 255 (see below). Packets need at least 9 bytes, and 16 leave room for most names. |
| `say(word)` | Codes a word, with its capitals and punctuation. Any text can be a word. |
| `take_back()` | Takes back the last word that's left. It fails if there's none. |
| `new_story()` | Forgets every name, so that all 32 places are free (see below). It never fails. |
| `next_packet()` | Returns the waiting live text, and then names and recent updates in any room that's left. You may pad it with zeros. |
| `has_live_text()`, `backlog()` | Say whether live text is waiting for a packet, and how many bytes. |
| `Receiver.receive(packet)` | Returns the packet's events. If it can't be read, the call fails and changes nothing. |
| `Transcript.apply(event)` | Keeps what a viewer should see, as `items` or as `text()`. |

| Event | What it means | In `text()` |
|-|-|-|
| `:word(text)` | This word was said. | The word |
| `:gap` | One word was said, but this receiver lacks its definition, its start or the word that predicts it. | `[?]` |
| `:take_back` | The last word or gap was taken back. If none is left since the last `:lost`, remove nothing. | |
| `:lost` | Some words or corrections were missed, or the stream changed. Add one mark, unless the screen already ends with one. | `[...]` |
| `:repair(repair)` | Remove the last `repair.removed` items, and then add those in `repair.added`. | |

**The channel** may lose any packets, but it must keep the rest in order, never repeat one, and drop
damaged ones. There's no checksum, so a flipped bit can give a wrong word. Both ends need the same
files in english/. The format is at the top of wire.stet.

**A frame of only zeros** gives no event and changes nothing, so a channel may fill idle frames that
way. One of under two bytes is refused. Stream 0's own packets are all zeros until its first word, so
a receiver only notices that stream from then on.

**A word that was taken back can stay on the screen,** with `[...]` after it, if the correction was
lost, or anything between the word and its correction was. It stays until that loss is repaired.

demo/main.stet shows a bulletin as three viewers read it, one of them late and one losing packets
that are then repaired. Build it with `stet build demo/main.stet -o tmp/demo`.

## Starting a new story
**Call `new_story()` when the names so far are done with,** as when a match gives way to the news.
Otherwise they keep their places for up to 2,040 more words, spare bytes go on repeating them, and a
name that finds the table full is spelled every time. You can call it at any time, and as often as you
like. Viewers are shown nothing, words that are waiting still go out, and a correction can still take
back a word from before it.

**What it costs.** The call sends nothing, and isn't an update. A stream that never uses it pays nothing.
- A forgotten name that's said again is a new name, so it's spelled once more.
- For a while, each later mention of a name takes three bytes and not one, besides any byte for its
  punctuation or capitals. The other two say where the story began, so that a viewer who missed that
  sees a gap, and never an old name. This lasts until the forgotten names would have lost their places
  anyway, which is at most 2,040 updates after the call, or about 14 minutes of speech. So between short
  items that leave the table half empty, it's cheaper not to call it.
- A viewer who loses packets in that time can take longer to learn a name that's repeated in pieces.
- A receiver that was built before this call was added refuses packets with the new codes, so update
  the receivers first.

## Repairs
An *update* is a word or a correction, and each piece of a long word counts as one. The sender repeats
the latest 16 in the room that live text leaves, in speech and throughout a pause, so keep calling
`next_packet`. Once a receiver has all that it missed, it returns a `:repair`. That takes away the
`[...]`, puts the missed words in their places and fills the gaps that the loss caused. It also carries
out the corrections that were missed, or that stopped at the `[...]`. Live words never wait for it.

**To draw your own screen,** keep a list in which each word, each gap and each `[...]` is one item, and
start it empty with the Receiver. Apply a packet's events in order, as the table above says, and then
draw. A packet has at most one repair, which is its last event. Each item that it adds is a
`:word(text)` or a `:gap`, and some may be words that it has just removed. For instance:

| Screen | `removed` | `added` | New screen |
|-|-|-|-|
| `he is guilty [...] innocent` | 3 | `innocent` | `he is innocent` |
| `we [...] [?] all` | 3 | `thank`, `you`, `all` | `we thank you all` |

**In a pause,** a viewer who has missed only updates among the latest 16, and none of the long words
below, has the right screen after any 50 packets in a row. That holds at every packet size, and for
one who joined within a stream's first 16 updates. If they lose every Nth packet of the pause, for any
N from 2 on, it takes at most 500.

**After a pause** of 50 packets, the first word isn't predicted, and so may take one more byte. A viewer
who tuned in during that pause, or lost words before it, then has no gap for want of the word before.

**In speech,** 97% of a news bulletin's losses are repaired within the next six packets. That's with a
16-byte packet for each word, and one in 20 lost at random. Text with more long words does worse:
demo/measure.stet gives 98% for the Gettysburg Address, 92% for Newton's *Opticks* and 89% for software
licenses. The bulletin is tests/bulletin.txt. An older stream's header leaves less room, so the
bulletin's 97% is 94% after 90 minutes, and 92% after eight days. By then *Opticks* is at 89%.

**An outage in speech** is harder, as there's only room to repeat most updates once or twice. Those
within three of a correction get one more repeat, timed to follow an outage of up to four packets. With
a word taken back at each of 200 places in the bulletin, and packets lost from the correction on, this
is how often demo/measure.stet finds that the word stays up for good:

| Packets lost in a row | 1 | 2 | 3 | 4 | 5 | 6 | 7 | 8 |
|-|-:|-:|-:|-:|-:|-:|-:|-:|
| On a new stream | 0 | 0 | 0 | 0 | 101 | 173 | 198 | 200 |
| After 90 minutes | 0 | 0 | 1 | 2 | 101 | 183 | 200 | 200 |
| After eight days | 0 | 0 | 6 | 12 | 95 | 169 | 196 | 199 |

Away from a correction, an outage of three packets leaves its `[...]` about a third of the time.

**The limits of repair:**
- A loss is repaired whole or not at all. It stays once any of it is more than 16 updates back.
- A word may not be repeated if it goes in pieces, or leaves under four free bytes in a packet of its
  own. A loss that has such a word may stay. Nothing is repeated while live text is left waiting.
- A loss waits for any later one, which may have taken its words back. If that one stays, so does it.
- The `[...]` for a change of stream, or for a new start with the same number, is never repaired, and
  nothing before it changes.
- A loss that stays, a late join or a change of stream doesn't stop later losses from being repaired.
  The gaps that it caused may stay, and a repaired word can be one of them.
- Names now have first call on the spare bytes in only about four packets of seven. So a late viewer
  takes about 1.7 times as long to learn them, on average, as if nothing else were repeated. It's a
  little longer in a long pause, and frequent corrections can cut the names' share to three of seven.

## Choosing stream numbers
Every packet says which stream it's from. A Receiver follows the stream of the first packet that it
can read and that isn't all zeros. When it reads one from another stream, it reports one `:lost`,
forgets the old stream, and goes on as if it had just joined. Going back to an earlier stream is one
more such change.

**Two senders with the same number can't be told apart.** If a packet's count is lower than the
receiver expects, it reports a loss and takes that as a new start. But if it hears nothing until the
new sender's count has reached the old one's, it can show a wrong word or remove a right one, with no
warning, or take the new start for a loss and repair it with the new sender's words. So give each new
Sender a number that no receiver may still be following:
- **For a restart,** use a new number each time, and not one that's fixed in the settings. Keep the
  last one where it survives a crash, and save the next before you send a packet. Go through all your
  numbers before you use one again, since a viewer's outage may span several restarts. A random number
  would match the last one once in 256 times.
- **For a standby,** use numbers that the main encoder never does. For instance, give the main one 0,
  2, 4 and so on, and the standby 1, 3, 5. Each adds 2, modulo 256, whenever it starts a Sender.
- **For a change of channel,** one Receiver will do if no two channels share a number. Otherwise make
  a new Receiver and a new Transcript.

## Size and speed
demo/measure.stet reports these for the text on its standard input.

| Text | Plain bytes a word | Coded bytes a word |
|-|-:|-:|
| The bulletin, of 255 words | 6.0 | 2.3 |
| The Gettysburg Address | 5.4 | 2.4 |
| Newton's *Opticks* | 5.6 | 2.6 |

Each packet also has a header. That's three bytes for the first 90 minutes or so of speech, and four
for the next week. One byte is the stream number, and the rest is a count that never wraps, so no
outage can go unnoticed. Sending and receiving a word takes about two microseconds.

The vocabulary and its predictions were written by hand, and not trained on real captions. Capitals
cost a byte a word, so for all-capital captions, send ordinary text and raise it on the screen.

## What's proved
**What a viewer sees.** These are proved of the real calls and their bytes, from `say` to `receive`
(proved.stet), for any words, corrections and new stories, at any packet size and with any padding.
They assume that no two Senders have the same number, and that each one's packets arrive once, in order
and undamaged, or not at all.
- No packet from the sender is refused, and each has the stream number given to `Sender.new`.
- A receiver that gets every packet of one stream, and no others, returns exactly the words and
  corrections that were made, in order. It has had them all whenever `has_live_text()` is false. Its
  Transcript's `items` are just the words that weren't taken back.
- A receiver may also join late, lose any packets, or hear other streams and unreadable packets in
  between. Then any word may be a gap, but otherwise:
  - Each packet gives just its own words and corrections, and perhaps a repair after them. `:lost`
    comes first if any were missed, or if the stream has changed. One of only zeros isn't a change.
  - The screen shows the stream's updates once each and in order, with `[...]` in place of some. A word
    only leaves it if it was taken back, and no correction is undone.
  - What follows the last `[...]` matches the end of the screen of a viewer who missed nothing.
  - A repair adds only the latest words, in order, and none that had been taken back when its packet
    was sent.

**The sender.**
- `say` and `take_back` queue their update before they return. `take_back` fails only if no word is
  left, and then changes nothing.
- `new_story` never fails or panics. It adds no word or correction, drops none that's waiting, and
  leaves the same words to take back.
- After `new_story`, the table has no name to repeat, and 32 free places. Until the last of those is
  taken, each new name that isn't too long gets just one, and nothing else gets any.
- A name that has a place is sent as a short mention, and not spelled, so long as a packet has four
  bytes after its header.
- No packet is larger than the size given to `Sender.new`. Each takes the oldest live text until the
  next update doesn't fit. It always takes some if any is waiting.
- Spare bytes hold only true copies of earlier updates, and of names in the table, whole or in pieces.
  There are none while live text is left waiting, and they don't change how words are coded.
- If no live text is left waiting and the table has a name, a packet repeats at least a piece of one,
  unless its live and repeated updates leave under four bytes free.
- `next_packet` doesn't loop forever, and doesn't panic until a counter runs out, which takes over 300
  years of speech.

**The receiver.**
- No bytes can make `receive` panic or loop forever.
- A packet that's refused changes nothing, including which stream is followed. Nor does a frame of
  only zeros, which gives no event, and is only refused if it has under two bytes.
- Whatever it's sent, no correction or repair changes the `[...]` for a change of stream or a lower
  count, or anything before it.
- It learns a name that's repeated whole. A piece adds to the start of the name that it still holds,
  if nothing between them is missing, and the last piece completes it. That leaves out a receiver that
  missed a new story while it was relearning that place's old name from pieces.
- Whatever it's sent, it keeps no name of over 255 bytes.
- Between calls, it keeps at most 16 updates for repairs, and so does the sender.

All of the proofs rely on Stet's standard library, and on memory not running out. They say nothing of
what follows a call that panics.

## What's only tested
- That a loss is repaired at all, how soon, that it's repaired whole, and that its gaps are filled. That
  goes for outages and steady beats too. The proofs only say that a repair is never wrong.
- That a receiver catches up, in a pause or during speech. The proofs allow a gap for any word after a
  loss. So these are only tested:
  - Every name gets its turn, useful ones get more, and a name's pieces are sent in order.
  - Losses at a steady beat don't shut a name out.
  - A receiver keeps the names and pieces that it has learned, through later words, losses and repairs.
  - One that missed a new story while relearning a name needs just one more round of pieces.
  - A run of gaps for want of the word before comes to an end, and none outlasts a pause of 50 packets.
- Which words count as names, that mentions keep a name in its place, and that a place in a full table
  is used again once its name's time is up.
- That after a new story a name is spelled only once, that a mention takes three bytes at most, and when
  it goes back to one.
- What else a receiver does when a sender starts again with the same stream number, and which damaged
  packets it refuses.
- That `say` and `take_back` don't panic. The limit on a stream's length is checked at run time.
- That the bytes are those that the top of wire.stet describes, and how few of them a word takes.
- `Transcript.text`, `backlog`, and that `has_live_text()` is false once everything has been sent.
