// A channel may fill an idle frame with zeros.
import captions { Event, Sender }
import ./helpers { Viewer, pause, say, screen_after, spoken, words }

fn zeros(size: Size) -> List<u8> { List.filled(size, u8(0)) }

test "a frame of zeros isn't a new start of stream 0" {
  var from = Sender.new(16, stream: 0), viewer = Viewer {}
  var packets = spoken(edit from, "he is guilty < innocent") + pause(edit from)
  packets.insert(3, zeros(each(16, 2, 300)))
  expect viewer.hear(packets) == words("he is guilty < innocent")
  expect viewer.screen.text() == "he is innocent"
}

test "a frame of zeros isn't a change of stream" {
  text = "Okafor says Okafor will stay"
  var from = Sender.new(16, stream: 1), viewer = Viewer {}
  packets = spoken(edit from, text).flat_map(packet => [zeros(16), packet])
  expect viewer.hear(packets) == words(text)
}

test "stream 0 can begin with a pause" {
  var first = Sender.new(16, stream: 1), second = Sender.new(16, stream: 0)
  before = spoken(edit first, "he is not") + pause(edit second, 3)
  expect screen_after(before) == "he is not"
  expect screen_after(before + spoken(edit second, "good evening"))
    == "he is not [...] good evening"
}

const phrases: List<Text> = ["", "guilty <", "#", "thank you", "Okafor", "pneumonoultramicroscopic"]

type Step = send(Bool, u8) | lose(Bool, u8) | idle(u8)

test "frames of zeros make no difference, whatever is heard or lost around them" (
  steps: List<Step>,
) {
  var senders = [0, 1].map(stream => Sender.new(16, stream))
  var viewer = Viewer {}, undisturbed = Viewer {}
  for step in steps {
    match step {
      :send(is_second, pick) | :lose(is_second, pick) => {
        edit from = senders[if is_second { 1 } else { 0 }]
        say(edit from, phrases[Int(pick) % phrases.size])
        packet = from.next_packet()
        if step is :send(_, _) { expect viewer.hear([packet]) == undisturbed.hear([packet]) }
      }
      :idle(size) if size < 2 => expect viewer.receiver.receive(zeros(size)) fails _
      :idle(size) => expect viewer.hear([zeros(size)]) == []
    }
  }
}
