// Turns records into words. This is all that a receiver knows about the stream. The sender keeps a
// Decoder too, which has missed nothing, and codes each word for it.
import ./names { Names, Refresh }
import ./styles { Style }
import ./transcript { Repair }
import ./vocabulary { Rank, WordId }
import ./wire { Number, Record, Stem }

pub type Event =
  | word(Text)
  | gap  // One word was said here, but this receiver doesn't know which.
  | take_back  // The last word or gap that's still shown was taken back.
  | lost  // The stream changed here, or an unknown number of words and corrections were missed.
  | repair(Repair)  // What was missed has been repeated, and this puts the screen right.

// The last record, as far as predictions go. It's unknown if it was lost, or was itself predicted
// from an unknown one.
pub type Previous = listed(WordId) | other | unknown

pub type Decoder {
  // The number of the next record.
  pub readonly number: Size = 0,
  pub readonly previous: Previous = :other,
  // The pieces so far of a long word, if one has begun and none of them was lost.
  pub readonly pieces: List<u8>? = none,
  pub readonly names: Names,
}

pub fn Decoder.new() -> Decoder { Decoder { names: Names() } }

// Goes on from another point in the stream, and forgets whatever may not be true there.
pub fn Decoder.skip_to(edit self, number: Number) {
  // An earlier number may come from a new sender that has the old one's stream number, and knows
  // nothing of its leases.
  if number < @number { @names = Names() }
  @names.skip_to(number)
  @number = number
  @previous = :unknown
  @pieces = none
}

pub fn Decoder.refresh(edit self, refresh: Refresh) { @names.refresh(refresh, @number) }

// Takes in what another decoder knows, which came to the same point without missing as much.
// Its pieces are left out, since nothing is repeated in the middle of a long word.
pub fn Decoder.learn_from(edit self, other: Decoder) {
  claim @number == old @number
  claim every truth: Decoder {
    if @number == other.number == truth.number
        and (old self).agrees_with(truth)
        and other.agrees_with(truth) {
      @agrees_with(truth)
    }
  }

  @previous = other.previous
  @names.learn_from(other.names, @number)
}

pub fn Decoder.apply(edit self, record: Record) -> Event? {
  claim if record is :word(style, stem) {
    if (old self).text_of(stem) is some(text) {
      result == shown(style, text)
    } else {
      result is some(:gap)
    }
  }

  var event: Event? = none, previous: Previous = :other, pieces: List<u8>? = none
  match record {
    :take_back => event = :take_back
    :beginning(text) => pieces = text
    :middle(text) => {
      pieces = @pieces.take()
      if edit pieces is some(start) { start.extend(text) }
    }
    :word(style, stem) => {
      event = if @text_of(stem) is some(text) { shown(style, text) } else { :gap }
      previous = @previous_after(stem)
      @update_names(stem)
    }
  }

  @number += 1
  @previous = previous
  @pieces = pieces
  event
}

fn Decoder.update_names(edit self, stem: Stem) {
  match stem {
    :name(slot) => @names.mention(slot, @number)
    :dated_name(slot, age) => @names.mention_dated(slot, age, @number)
    :new_name(slot, text) => @names.define(slot, text, names.mention_lease, @number)
    :opening_name(text) => {
      @names.start_story(@number)
      @names.define(0, text, names.mention_lease, @number)
    }
    :listed(_) | :predicted(_) | :spelled(_) | :ending(_) => {}
  }
}

pub fn Decoder.text_of(self, stem: Stem) -> List<u8>? {
  match stem {
    :listed(id) => copy vocabulary.word(id)
    :predicted(rank) => copy vocabulary.word(try @predicted(rank))
    :name(slot) => copy try @names.get(slot, @number)
    :dated_name(slot, age) => copy try @names.get_dated(slot, age, @number)
    :new_name(_, text) | :opening_name(text) | :spelled(text) => text
    :ending(text) => try @pieces + text
  }
}

fn Decoder.previous_after(self, stem: Stem) -> Previous {
  match stem {
    :listed(id) => :listed(id)
    :predicted(rank) => if @predicted(rank) is some(id) { :listed(id) } else { :unknown }
    :name(_) | :dated_name(_, _) | :new_name(_, _) | :opening_name(_) => :other
    :spelled(_) | :ending(_) => :other
  }
}

fn Decoder.predicted(self, rank: Rank) -> WordId? {
  match @previous {
    :listed(id) => vocabulary.predicted(id, rank)
    :other => vocabulary.predicted(none, rank)
    :unknown => none
  }
}

// Returns the rank that stands for this word in the next record, if there is one.
pub fn Decoder.rank_of(self, word: WordId) -> Rank? {
  match @previous {
    :listed(id) => vocabulary.rank_of(id, word)
    :other => vocabulary.rank_of(none, word)
    :unknown => none
  }
}

// Only a damaged packet can spell something that isn't UTF-8, and then the word is unknown.
fn shown(style: Style, stem: [u8]) -> Event {
  claim result is :word(_) | :gap

  :word(style.apply(stem).into_text() else return :gap)
}

// Whether all that a viewer's decoder believes is true of the sender's. The viewer's may be behind.
pub spec fn Decoder.agrees_with(self, truth: Decoder) -> Bool {
  @number <= truth.number
    and @names.agrees_with(truth.names, truth.number)
    and @names.was_learned_by(@number)
    and (@number < truth.number or truth.names.stable_from <= @names.stable_from)
    and (@number < truth.number or @previous is :unknown or @previous == truth.previous)
    and (@number < truth.number or @pieces is none or @pieces == truth.pieces)
}

// Whether the record leaves each slot to its name until the lease has run out. Only an opening name
// can cut a lease short, and then each mention has to be dated for as long as it would have run.
pub spec fn Decoder.honors_leases(self, record: Record) -> Bool {
  period = names.period_of(@number)
  match record {
    :word(_, :new_name(slot, _)) => @names.entries[slot].expires <= period
    :word(_, :name(_)) => @names.handover_end <= period
    :word(_, :dated_name(_, age)) => @number - age == @names.stable_from
    else => true
  }
}
