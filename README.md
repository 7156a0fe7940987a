# captions
A low-delay coder for live English captions on a very narrow, one-way channel. Each word or
correction becomes whole bytes as soon as it's made. A word is predicted from the one before, looked
up in a fixed vocabulary of 1,710 words or a table of 32 newly heard names, or else spelled out.
Spare bytes repeat the names in rotation, so a receiver that joins late or loses a packet catches up.
Until then it shows a gap.

Add it with `stet add DIR live/captions`, where DIR is this folder.

```stet
import live/captions { Receiver, Sender, Transcript }

fn main() {
  var sender = Sender.new(16)  // No packet will be larger than 16 bytes.
  sender.say("Mayor")
  sender.say("Okafor")
  sender.say("resigns")
  sender.take_back()
  sender.say("returns.")

  // On air, call next_packet whenever the channel can take one, even if nothing has been said.
  var receiver = Receiver.new(), screen = Transcript.new()
  while sender.has_live_text() {
    packet = sender.next_packet()
    events = receiver.receive(packet) catch _ { continue }  // An unreadable packet is a lost one.
    for event in events { screen.apply(event) }
  }

  Console.print(screen.text())  // Mayor Okafor returns.
}
```

| Call | What it does |
|-|-|
| `Sender.new(packet_size)` | Starts a stream. Packets need at least 8 bytes, and 16 leave room for most names. |
| `say(word)` | Codes a word, with its capitals and punctuation. Any text can be a word. |
| `take_back()` | Takes back the last word that's left. It fails if there's none. |
| `next_packet()` | Returns the waiting live text, and then names in any room that's left. You may pad it with zeros. |
| `has_live_text()`, `backlog()` | Say whether live text is waiting for a packet, and how many bytes. |
| `Receiver.receive(packet)` | Returns the packet's events. If it can't be read, the call fails and changes nothing. |
| `Transcript.apply(event)` | Keeps what a viewer should see, as `items` or as `text()`. |

| Event | What it means | In `text()` |
|-|-|-|
| `:word(text)` | This word was said. | The word |
| `:gap` | One word was said, but this receiver lacks its definition, its start or the word that predicts it. | `[?]` |
| `:take_back` | The last word or gap was taken back. | |
| `:lost` | Some words or corrections were missed. | `[...]` |

**The channel** may lose any packets, but it must keep the rest in order and drop damaged ones. There's
no checksum, so a flipped bit can give a wrong word. **A Receiver follows one Sender,** so make a new
one when the viewer changes channel. Both ends need the same files in english/. The format is at the
top of wire.stet.

demo/main.stet shows a bulletin as three viewers read it, one of them late and one losing packets.
Build it with `stet build demo/main.stet -o tmp/demo`.

## Size and speed
demo/measure.stet reports these for the text on its standard input.

| Text | Plain bytes a word | Coded bytes a word |
|-|-:|-:|
| A made-up news bulletin of 250 words | 5.4 | 2.0 |
| The Gettysburg Address | 5.4 | 2.4 |
| Newton's *Opticks* | 5.6 | 2.6 |

Each packet also has a header. That's two bytes for the first 90 minutes or so of speech, and three for
the next week. It's a count that never wraps, so no outage can go unnoticed. Sending and receiving a
word takes about two microseconds.

The vocabulary and its predictions were written by hand, and not trained on real captions. Capitals
cost a byte a word, so for all-capital captions, send ordinary text and raise it on the screen.

## What's proved
A *record* is the coded form of a word, a piece of a long word, or a correction.
- A word's records are in the queue when `say` returns. They decode to exactly that word for a
  receiver that has missed nothing, and a correction's record decodes to a correction.
- Whichever of one sender's records and refreshes a receiver misses, each record that it gets gives
  what the sender meant, or a gap in place of a word (proved.stet). A refresh gives it the name.
- No packet is too large. Each begins with the oldest waiting records, and takes as many as fit, and
  at least one if there are any. It has no refresh while live text is left waiting, and sending
  refreshes doesn't change how words are coded.
- No bytes can make `receive` panic or loop forever, short of running out of memory.

## What's only tested
- That records and refreshes come back from a packet's bytes as they went in, and that the Sender
  and the Receiver pass each of them on. The first two proofs rely on this. Whole programs are run
  over a lossy channel, and compared with a list of what the captioner did.
- That every name gets its turn and useful ones get more, and that a receiver catches up.
- The Transcript, and the size of each word's code.
