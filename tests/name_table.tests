// Which names get a slot in the table.
import captions { Sender }
import ./helpers { Viewer, sizes }

test "each form of a name takes a slot of its own, and one that begins with a quote takes none" {
  var from = Sender.new(16, stream: 1), viewer = Viewer {}
  forms = `Okafor OKAFOR Okafor’s "Okafor`
  expect sizes(edit from, edit viewer, forms) == [8, 8, 13, 8]
  expect sizes(edit from, edit viewer, forms) == [1, 2, 1, 8]
}

test "punctuation keeps out a name that only just fits, until it's said without any" {
  var from = Sender.new(16, stream: 1), viewer = Viewer {}
  _ = sizes(edit from, edit viewer, "the ".repeat(200))
  mentions = "Calvert-Lewin: Calvert-Lewin: Calvert-Lewin Calvert-Lewin Calvert-Lewin:"
  expect sizes(edit from, edit viewer, mentions) == [13, 13, 13, 1, 2]
}
