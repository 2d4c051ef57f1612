// Turns chunks of raw output into the actions that they stand for.

import codec
import ./screen { Extent, Move }
import ./sequences
import ./splitter { Splitter }
import ./steps { Action, Refusal }

pub data RawOptions {
  // A terminal's driver adds a carriage return to each line feed, and a pipe doesn't.
  from_pipe: Bool = false,
  // Whether to skip a well-formed sequence that can't be played, and not refuse its chunk.
  skip_unplayable: Bool = false,
}

// A sequence in printable form, and the time of the chunk that finished it.
pub data Skipped { time: Duration, sequence: Text }

pub type Decoder {
  options: RawOptions,
  splitter: Splitter = Splitter.new(),
  // A synchronized update that hasn't ended, from its beginning.
  held: List<Action> = [],
  pub readonly skipped: List<Skipped> = [],
}
  claim is_unfinished_update(@held)

spec fn is_unfinished_update(held: [Action]) -> Bool {
  held.is_empty() or (held[0] is :begin_update and held.all(action => action is not :end_update))
}

pub fn Decoder.new(options: RawOptions) -> Decoder { Decoder { options } }

pub fn Decoder.is_waiting(self) -> Bool { not @splitter.waiting.is_empty() or not @held.is_empty() }

// Returns the actions to play at a chunk's time.
pub fn Decoder.decode(
  edit self,
  time: Duration,
  chunk: [u8],
  columns: Extent,
  width_of: fn(Char) -> Int,
) -> List<Action> fails Refusal {
  claim if fails { identical(self, old self) }
  claim if succeeds { steps.has_whole_updates(result) }

  split = @splitter.split(chunk)
  var actions = List<Action>(), skipped = List<Skipped>()
  for piece in split.pieces {
    match piece {
      :text(bytes) => actions.append(steps.actions_of(bytes.utf8_lossy(), columns, width_of))
      :control(byte) => if move_of(byte, @options) is some(move) { actions.push(:move(move)) }
      :sequence(bytes) => if sequences.actions_of(bytes) is some(meant) {
        actions.extend(meant)
      } else {
        sequence = codec.escape_bytes(bytes)
        if not @options.skip_unplayable { fail :unplayable_sequence(sequence) }
        skipped.push(Skipped { time, sequence })
      }
    }
  }

  // Nothing can be refused after this.
  @splitter.accept(split)
  @skipped.append(skipped)
  hold_back(edit @held, actions)
}

// Adds actions to those that are held, and returns all that come before any unfinished update.
fn hold_back(edit held: List<Action>, take actions: List<Action>) -> List<Action> {
  proved require is_unfinished_update(held)
  claim result + held == old held + old actions
  claim steps.has_whole_updates(result) and is_unfinished_update(held)

  var ready = List<Action>()
  for action in take actions {
    if held.is_empty() and action is not :begin_update {
      ready.push(action)
    } else {
      is_end = action is :end_update
      held.push(action)
      if is_end { ready.append(replace(edit held, [])) }
    }
  }

  ready
}

fn move_of(control: u8, options: RawOptions) -> Move? fails Refusal {
  match control {
    0x00 | 0x0f | 0x7f => none  // NUL, shift-in and DEL
    '\n' if not options.from_pipe => :line_feed
    else => steps.move_of(Char(control))
  }
}
