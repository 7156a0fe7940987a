// A low-delay coder for live captions on a very narrow channel.
//
// A Sender codes each word and correction as it's made, and gives you a packet whenever the channel
// can take one. A Receiver turns those packets into events, and a Transcript applies them.

pub module

import ./decoder
import ./encoder
import ./receiver
import ./sender
import ./transcript
import ./wire

pub type Sender = sender.Sender
pub type PacketSize = encoder.PacketSize
pub type StreamNumber = wire.StreamNumber
pub type NothingToTakeBack = sender.NothingToTakeBack

pub type Receiver = receiver.Receiver
pub type Event = decoder.Event
pub type Repair = transcript.Repair
pub type Damaged = wire.Damaged

pub type Transcript = transcript.Transcript
pub type Item = transcript.Item
