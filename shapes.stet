// What the pieces of raw output look like. The claims on a splitter are written in these terms,
// which look at a whole piece and don't follow it from byte to byte.

part of splitter

pub spec fn bytes_of(piece: Piece) -> [u8] {
  match piece {
    :text(bytes) | :sequence(bytes) => bytes
    :control(byte) => [byte]
  }
}

// Each escape begins a sequence or is in one, and a sequence is there from its first byte to its
// last.
pub spec fn is_well_formed(piece: Piece) -> Bool {
  match piece {
    :text(bytes) => is_plain(bytes)
    :control(byte) => (byte < 32 or byte == 127) and byte != 27
    :sequence(bytes) => is_sequence(bytes)
  }
}

spec fn is_plain(bytes: [u8]) -> Bool {
  every byte in bytes { byte >= 32 and byte != 127 }
}

spec fn is_sequence(bytes: [u8]) -> Bool {
  last = bytes.size - 1
  last >= 1
    and bytes[0] == 27
    and if bytes[1] == '[' {
      last >= 2 and has_csi_until(bytes, last) and 0x40 <= bytes[last] <= 0x7e
    } else if opens_string(bytes[1]) {
      (bytes[1] == ']' and bytes[last] == 7 and has_string_until(bytes, last))
        or (bytes[last - 1] == 27 and bytes[last] == 0x5c and has_string_until(bytes, last - 1))
        or (bytes[last - 1] == 0xc2 and bytes[last] == 0x9c and has_string_until(bytes, last))
    } else {
      has_intermediates_until(bytes, last) and 0x30 <= bytes[last] <= 0x7e
    }
}

spec fn opens_string(byte: u8) -> Bool { byte is ']' | 'P' | 'X' | '^' | '_' }

spec fn has_intermediates_until(bytes: [u8], end: Int) -> Bool {
  every at in 1..min(end, bytes.size) { 0x20 <= bytes[at] <= 0x2f }
}

// No parameter comes after an intermediate byte.
spec fn has_csi_until(bytes: [u8], end: Int) -> Bool {
  every at in 2..min(end, bytes.size) {
    0x20 <= bytes[at] <= 0x3f and not (bytes[at - 1] < 0x30 <= bytes[at])
  }
}

// A string has no control characters but backspace to carriage return, so it has no terminator.
spec fn has_string_until(bytes: [u8], end: Int) -> Bool {
  every at in 2..min(end, bytes.size) {
    (8 <= bytes[at] <= 13 or (bytes[at] >= 32 and bytes[at] != 127))
      and not (bytes[at - 1] == 0xc2 and 0x80 <= bytes[at] < 0xa0)
  }
}

// Whether some bytes are the start of a piece, and have got as far as a phase.
spec fn has_reached(bytes: [u8], phase: Phase) -> Bool {
  end = bytes.size
  is_begun = end >= 2 and bytes[0] == 27
  match phase {
    :text => is_plain(bytes)
    :after_escape => end == 1 and bytes[0] == 27
    :escape_intermediates => is_begun and has_intermediates_until(bytes, end)
    :parameters | :intermediates => is_begun
      and bytes[1] == '['
      and has_csi_until(bytes, end)
      and (bytes[end - 1] < 0x30) == (phase is :intermediates)
    :string(ending) | :string_after_c2(ending) => is_begun
      and opens_string(bytes[1])
      and has_string_until(bytes, end)
      and (bytes[1] == ']') == (ending is :terminator_or_bell)
      and (bytes[end - 1] == 0xc2) == (phase is :string_after_c2(_))
    :string_after_escape => is_begun
      and opens_string(bytes[1])
      and has_string_until(bytes, end - 1)
      and bytes[end - 1] == 27
  }
}

// What's left waiting after a chunk's pieces.
pub spec fn Splitter.rest(self, pieces: [Piece], unfinished: [u8]) -> [u8] {
  if pieces.is_empty() { @waiting + unfinished } else { unfinished }
}

pub spec fn Splitter.can_accept(self, split: Split) -> Bool {
  has_reached(@rest(split.pieces, split.unfinished), split.phase)
}

proof fn byte_keeps_shape(bytes: [u8], phase: Phase, byte: u8) {
  require has_reached(bytes, phase) and phase is not :text
  claim if phase_after(phase, byte) is some(next) {
    if next is :text { is_sequence(bytes + [byte]) } else { has_reached(bytes + [byte], next) }
  }
}
