// A viewer loses every Nth packet, in speech and then all through a pause.
import captions { Sender }
import ./helpers { pause, screen_after, spoken }

test "losses at a steady beat don't block a repair" {
  (packet_size, text, first_lost, beat) = each(
    (10, "he is guilty < innocent", 4, 2),
    (10, "Police are looking for a man who robbed a jewelry store downtown", 3, 5),
    (16, "by two goals to one, with Mbeki scoring", 2, 2),
  )

  var from = Sender.new(packet_size, stream: 1), heard = List<List<u8>>()
  packets = spoken(edit from, text) + pause(edit from, 500)
  for index, packet in packets {
    since_first = index + 1 - first_lost
    if since_first < 0 or since_first % beat != 0 { heard.push(packet) }
  }

  expect screen_after(heard) == screen_after(packets)
}
