// Why each packet follows on from the last.
part of sender

// A packet's live text is the bytes of a stretch of the encoder's records.
proof fn joins_records(stream: Encoder, start: Int, live: [List<u8>]) {
  require 0 <= start <= stream.records.size - live.size, encodes(live, stream.records, start)
  claim joined(live) == stream.records[start..start + live.size].flat_map(wire.record_bytes)
}

// Any stretch of an encoder's records can be replayed from where those before it ended.
proof fn splits_at(stream: Encoder, start: Int, end: Int) {
  require 0 <= start <= end <= stream.records.size
  claim replay.is_stream(stream.records[..end])
  claim replay.records(Decoder(), stream.records[..start]) is some(before)
    and before.decoder.number == start
    and replay.honors_leases(before.decoder, stream.records[start..end])
    and replay.records(before.decoder, stream.records[start..end]) is some(live)
    and replay.gives(
      replay.records(Decoder(), stream.records[..end]),
      live.decoder,
      before.events + live.events,
    )
    and (before.events + live.events).is_prefix_of(stream.events)
    and (end < stream.records.size
      or (identical(live.decoder, stream.decoder) and before.events + live.events == stream.events))

  all = stream.records
  replay.split(Decoder(), all[..end], all[end..])
  replay.split(Decoder(), all[..start], all[start..end])
}
