// Splits raw output into text, control characters and escape sequences, wherever its chunks end.
// This knows the shapes that ECMA-48 gives sequences, and nothing of what they mean.

part shapes

import codec
import ./steps { Refusal }

const bell: u8 = 0x07
const escape: u8 = 0x1b

// Text is still in bytes, which may not be valid UTF-8. A sequence includes its escape.
pub type Piece = text(List<u8>) | control(u8) | sequence(List<u8>)

// What the next byte is part of.
type Phase =
  | text
  | after_escape
  | escape_intermediates
  // These two are the parts of a CSI sequence.
  | parameters
  | intermediates
  | string(Ending)
  // A string's terminator is either ESC \ or U+009C, which is the bytes C2 9C.
  | string_after_escape
  | string_after_c2(Ending)

// What ends a string.
type Ending = terminator | terminator_or_bell

pub type Splitter {
  phase: Phase = :text,
  // The start of a character or a sequence that no chunk has finished.
  pub readonly waiting: List<u8> = [],
}
  claim has_reached(@waiting, @phase)

// The pieces that a chunk finishes, and the bytes of it that come after them.
pub type Split { pub readonly pieces: List<Piece>, unfinished: List<u8>, phase: Phase }

pub fn Splitter.new() -> Splitter { Splitter {} }

// This changes nothing until `accept` is called, so a chunk can be refused without having copied
// what's waiting, which may be long.
pub fn Splitter.split(self, chunk: [u8]) -> Split fails Refusal {
  // Every byte is in one piece or still waits, and no part of a sequence is in any text.
  claim if succeeds {
    result.pieces.flat_map(bytes_of) + @rest(result.pieces, result.unfinished) == @waiting + chunk
      and result.pieces.all(is_well_formed)
      and @can_accept(result)
  }

  var pieces = List<Piece>(), unfinished = List<u8>(), phase = @phase
  for at, byte in chunk {
    invariant pieces.flat_map(bytes_of) + @rest(pieces, unfinished) == @waiting + chunk[..at]
    invariant pieces.all(is_well_formed) and has_reached(@rest(pieces, unfinished), phase)

    if phase is not :text {
      proof byte_keeps_shape(@rest(pieces, unfinished), phase, byte)
      unfinished.push(byte)
      phase = phase_after(phase, byte)
        else fail :broken_sequence(codec.escape_bytes(@in_full(pieces, unfinished)))

      if phase is :text {
        pieces.push(:sequence(@in_full(pieces, replace(edit unfinished, []))))
      }
    } else if byte is 0..=0x1f | 0x7f {
      text = @in_full(pieces, replace(edit unfinished, []))
      if not text.is_empty() { pieces.push(:text(text)) }
      if byte == escape {
        unfinished.push(byte)
        phase = :after_escape
      } else {
        pieces.push(:control(byte))
      }
    } else {
      unfinished.push(byte)
    }
  }

  if phase is :text {
    text = @in_full(pieces, unfinished)
    whole = text.trim_partial_char()
    if not whole.is_empty() {
      pieces.push(:text(copy whole))
      unfinished = copy text[whole.size..]
    }
  }

  Split { pieces, unfinished, phase }
}

// A chunk's first piece begins with what was waiting.
fn Splitter.in_full(self, earlier: [Piece], take bytes: List<u8>) -> List<u8> {
  if earlier.is_empty() { @waiting + bytes } else { bytes }
}

// Moves on past the chunk that was last split.
pub fn Splitter.accept(edit self, split: Split) {
  proved require @can_accept(split)
  claim @waiting == (old self).rest(split.pieces, split.unfinished)

  if not split.pieces.is_empty() { @waiting.clear() }
  @waiting.extend(split.unfinished)
  @phase = split.phase
}

// Takes a sequence on by one byte. That gives :text if it's finished, and none if it's broken off.
table phase_after(phase: Phase, byte: u8) -> Phase? {
  :after_escape                               | '[' => :parameters
  :after_escape                               | ']' => :string(:terminator_or_bell)
  :after_escape                               | 'P' or 'X' or '^' or '_' => :string(:terminator)
  :after_escape or :escape_intermediates      | ' '..='/' => :escape_intermediates
  :after_escape or :escape_intermediates      | '0'..='~' => :text
  :parameters                                 | '0'..='?' => :parameters
  :parameters or :intermediates               | ' '..='/' => :intermediates
  :parameters or :intermediates               | '@'..='~' => :text
  :string_after_escape                        | '\\' => :text
  :string_after_c2(_)                         | 0x9c => :text
  :string_after_c2(_)                         | 0x80..=0x9f => none
  :string(ending) or :string_after_c2(ending) | _ => phase_in_string(ending, byte)
  else => none
}

fn phase_in_string(ending: Ending, byte: u8) -> Phase? {
  match byte {
    splitter.bell if ending is :terminator_or_bell => :text
    splitter.escape => :string_after_escape
    0xc2 => :string_after_c2(ending)
    0x08..=0x0d | ' '..='~' | 0x80..=0xff => :string(ending)
    else => none
  }
}
