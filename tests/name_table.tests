// Which names get a slot in the table.
import ../captions { Event, Receiver, Sender }
import ../names { Portion, Refresh }
import ../styles { Style }
import ../wire
import ./helpers { Viewer, sizes }

test "each form of a name takes a slot of its own, and one that begins with a quote takes none" {
  var from = Sender.new(16, stream: 1), viewer = Viewer {}
  forms = `Okafor OKAFOR Okafor’s "Okafor`
  expect sizes(edit from, edit viewer, forms) == [8, 8, 13, 8]
  expect sizes(edit from, edit viewer, forms) == [1, 2, 1, 8]
}

test "punctuation keeps out a name that only just fits, until it's said without any" {
  var from = Sender.new(16, stream: 1), viewer = Viewer {}
  _ = sizes(edit from, edit viewer, "the ".repeat(200))
  mentions = "Calvert-Lewin: Calvert-Lewin: Calvert-Lewin Calvert-Lewin Calvert-Lewin:"
  expect sizes(edit from, edit viewer, mentions) == [13, 13, 13, 1, 2]
}

// No sender makes these packets. If the name were kept, each one-byte mention would copy all of it.
test "a name of over 255 bytes isn't kept, however it arrives" {
  size = each(255, 256, 1000)
  name = "a".repeat(size)
  definition = each(
    wire.encode(:word(Style {}, :new_name(0, copy name.bytes))),
    refresh_of(:whole(9), name),
    refresh_of(:beginning(9), name) + refresh_of(:ending(255), ""),
    refresh_of(:beginning(9), name[..200]) + refresh_of(:ending(200), name[200..]),
    refresh_of(:beginning(9), "") + refresh_of(:middle(0), name) + refresh_of(:ending(0), name),
  )

  var to = Receiver.new()
  _ = to.receive(wire.header(1, 0) + definition)
  events = to.receive(wire.header(1, 1) + wire.encode(:word(Style {}, :name(0))))
  expect events.last() == if size == 255 { Event.word(name) } else { Event.gap }
}

fn refresh_of(portion: Portion, text: [u8]) -> List<u8> {
  wire.encode_refresh(Refresh { slot: 0, portion, text })
}
