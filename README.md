# captions
A low-delay coder for live English captions on a very narrow, one-way channel. Each word or
correction becomes whole bytes as soon as it's made. A word is predicted from the one before, looked
up in a fixed vocabulary of 1,710 words or a table of 32 newly heard names, or else spelled out.
Spare bytes repeat the names in rotation, so a receiver that joins late or loses a packet catches up.
Until then it shows a gap. A name that doesn't fit goes in pieces, so four spare bytes a packet are
enough.

Add it with `stet add DIR live/captions`, where DIR is this folder.

```stet
import live/captions { Receiver, Sender, Transcript }

fn main() {
  var sender = Sender.new(16, stream: 1)  // No packet will be larger than 16 bytes.
  sender.say("Mayor")
  sender.say("Okafor")
  sender.say("resigns")
  sender.take_back()
  sender.say("returns.")

  // On air, call next_packet whenever the channel can take one, even if nothing has been said.
  var receiver = Receiver.new(), screen = Transcript.new()
  while sender.has_live_text() {
    packet = sender.next_packet()
    events = receiver.receive(packet) catch _ { continue }  // An unreadable packet is a lost one.
    for event in events { screen.apply(event) }
  }

  Console.print(screen.text())  // Mayor Okafor returns.
}
```

| Call | What it does |
|-|-|
| `Sender.new(packet_size, stream)` | Starts a stream with that number, from 0 to 255 (see below). Packets need at least 9 bytes, and 16 leave room for most names. |
| `say(word)` | Codes a word, with its capitals and punctuation. Any text can be a word. |
| `take_back()` | Takes back the last word that's left. It fails if there's none. |
| `next_packet()` | Returns the waiting live text, and then names in any room that's left. You may pad it with zeros. |
| `has_live_text()`, `backlog()` | Say whether live text is waiting for a packet, and how many bytes. |
| `Receiver.receive(packet)` | Returns the packet's events. If it can't be read, the call fails and changes nothing. |
| `Transcript.apply(event)` | Keeps what a viewer should see, as `items` or as `text()`. |

| Event | What it means | In `text()` |
|-|-|-|
| `:word(text)` | This word was said. | The word |
| `:gap` | One word was said, but this receiver lacks its definition, its start or the word that predicts it. | `[?]` |
| `:take_back` | The last word or gap was taken back. If none is left since the last `:lost`, remove nothing. | |
| `:lost` | Some words or corrections were missed, or the stream changed. | `[...]` |

**The channel** may lose any packets, but it must keep the rest in order, never repeat one, and drop
damaged ones. There's no checksum, so a flipped bit can give a wrong word. Both ends need the same
files in english/. The format is at the top of wire.stet.

**A word that was taken back can stay on the screen,** with `[...]` after it, if the correction was
lost, or anything between the word and its correction was.

demo/main.stet shows a bulletin as three viewers read it, one of them late and one losing packets.
Build it with `stet build demo/main.stet -o tmp/demo`.

## Choosing stream numbers
Every packet says which stream it's from. A Receiver follows the stream of the first packet that it
can read. When it reads one from another stream, it reports one `:lost`, forgets the old stream, and
goes on as if it had just joined. Going back to an earlier stream is one more such change.

**Two senders with the same number can't be told apart.** If a packet's count is lower than the
receiver expects, it reports a loss and takes that as a new start. But if it hears nothing until the
new sender's count has reached the old one's, it can show a wrong word or remove a right one, with no
warning. So give each new Sender a number that no receiver may still be following:
- **For a restart,** use a new number each time, and not one that's fixed in the settings. Keep the
  last one where it survives a crash, and save the next before you send a packet. Go through all your
  numbers before you use one again, since a viewer's outage may span several restarts. A random number
  would match the last one once in 256 times.
- **For a standby,** use numbers that the main encoder never does. For instance, give the main one 0,
  2, 4 and so on, and the standby 1, 3, 5. Each adds 2, modulo 256, whenever it starts a Sender.
- **For a change of channel,** one Receiver will do if no two channels share a number. Otherwise make
  a new Receiver and a new Transcript.

## Size and speed
demo/measure.stet reports these for the text on its standard input.

| Text | Plain bytes a word | Coded bytes a word |
|-|-:|-:|
| A made-up news bulletin of 250 words | 5.4 | 2.0 |
| The Gettysburg Address | 5.4 | 2.4 |
| Newton's *Opticks* | 5.6 | 2.6 |

Each packet also has a header. That's three bytes for the first 90 minutes or so of speech, and four
for the next week. One byte is the stream number, and the rest is a count that never wraps, so no
outage can go unnoticed. Sending and receiving a word takes about two microseconds.

The vocabulary and its predictions were written by hand, and not trained on real captions. Capitals
cost a byte a word, so for all-capital captions, send ordinary text and raise it on the screen.

## What's proved
The first five are about the real calls and their bytes, from `say` to `receive` (proved.stet). They
cover any series of words, corrections and packets, at any packet size and stream number, and with any
padding.
- A receiver that gets every packet of one stream, and no others, returns exactly the words and
  corrections that were made, in order. It has had them all whenever `has_live_text()` is false. Its
  Transcript's `items` are just the words that those leave.
- Whichever packets a receiver loses, and however late it joins, each packet that it gets gives just
  that packet's words and corrections, except that a word may be a gap. If it has missed any, `:lost`
  comes first.
- That still holds if packets with other stream numbers, or ones that can't be read, come in between.
  After a packet from another stream, `:lost` comes first.
- Whatever a receiver is sent, no correction removes anything that was in its Transcript before the
  last change of stream.
- No packet from the sender is refused, and each has the stream number given to `Sender.new`.
- A packet that's refused changes nothing, including which stream is followed.
- `say` and `take_back` queue their update before they return. `take_back` fails only if no word is
  left, and then changes nothing.
- No packet is larger than the size given to `Sender.new`. Each takes the oldest live text until the
  next word, piece of a long word or correction doesn't fit. It always takes some if any is waiting.
- All that follows the live text is *refreshes*: true copies of names in the sender's table, or of
  pieces of them. There are none while live text is left waiting, and they don't change how words are
  coded. Otherwise there's at least one, if the table has a name and four bytes are free.
- A whole refresh gives a receiver the name. So do its pieces, if they arrive in order with none
  missing, and before the name's time in the receiver's table runs out.
- No bytes can make `receive` panic or loop forever. Nor does `next_packet`, until a counter runs out,
  which takes over 300 years of speech.
- Whatever it's sent, a receiver keeps no name of over 255 bytes.

**Where the proofs stop.** The first three take it that no two Senders have the same number, and that
each one's packets arrive once, in order and undamaged, or not at all. The first five are about calls
that return. All of the proofs rely on Stet's standard library, and on memory not running out.

## What's only tested
- That a receiver catches up, in a pause or during speech. The proofs allow a gap for any word after a
  loss. That every name gets its turn, that useful ones get more, that a name's pieces are sent in
  order, that losses at a steady beat don't shut a name out, and that a run of unreadable predictions
  ends are only tested.
- What a receiver does when a sender starts again with the same stream number, and which damaged
  packets it refuses.
- That `say` and `take_back` don't panic. The limit on a stream's length is checked at run time.
- That the bytes are those that the top of wire.stet describes, and how few of them a word takes.
- `Transcript.text`, `backlog`, and that `has_live_text()` is false once everything has been sent.
