// Modes, and the sequences that are inert, which means that they leave the screen as it was.

part of sequences

// Returns what setting or resetting some private modes does, if all of them can be played.
fn mode_actions(modes: [Size], is_set: Bool) -> List<Action>? {
  var actions = List<Action>()
  for mode in modes {
    match mode {
      25 => actions.push(:set_cursor_hidden(not is_set))
      2026 => actions.push(if is_set { :begin_update } else { :end_update })
      else => if not is_inert_mode(mode, is_set) { return none }
    }
  }

  actions
}

// Resetting origin mode or the alternate screen moves the cursor in xterm, so those aren't here.
fn is_inert_mode(mode: Size, is_set: Bool) -> Bool {
  match mode {
    // The cursor's blink
    12..=14 => true
    // The keyboard
    1 | 8 | 66 | 67 | 1034..=1037 | 1039 | 1050..=1053 | 1060 | 1061 | 7727 | 9001 => true
    // The mouse, focus and pasting
    9 | 1000..=1007 | 1014..=1016 | 2001..=2006 => true
    // ANSI sequences and wrapping are always on.
    2 | 7 => is_set
    // Smooth scrolling, reverse video, wrapping backward, side margins and widths by grapheme are
    // always off.
    4 | 5 | 45 | 1045 | 69 | 2027 => not is_set
    else => false
  }
}

fn is_inert_csi(name: Str, numbers: [Size]) -> Bool {
  match name {
    // Queries about the device, its status, its settings and its contents
    "c" | ">c" | "=c" | ">q" | "x" | "n" | "?n" | "$p" | "?$p" | "?m" | "?g" | "?u" => true
    "$u" | "$w" | "&u" | "\"v" | "'|" | "#|" | "*y" => true
    "?S" => numbers.get(1) is some(1 | 4)
    // Queries about the window, and saving and restoring its title
    "t" => numbers[0] is 11 | 13..=16 | 18..=23
    ">t" | ">T" => true
    // The cursor's shape, in xterm and on the Linux console
    " q" | "?c" => true
    // The keyboard, in xterm and in kitty, and then the mouse
    ">m" | ">n" | ">f" | ">u" | "<u" | "=u" | ">p" | ">s" | "'z" | "'\{" | "'w" => true
    // Saving and restoring modes
    "?s" | "?r" => numbers.all(mode => is_inert_mode(mode, true) and is_inert_mode(mode, false))
    // Mode 2 locks the keyboard. Local echo, which 12 turns off, is always off, and so are
    // inserting (4) and a return after each line feed (20).
    "h" => numbers.all(mode => mode is 2 | 12)
    "l" => numbers.all(mode => mode is 2 | 4 | 20)
    else => false
  }
}

// This takes what follows the escape.
fn is_inert_escape(name: Str) -> Bool {
  match name {
    "=" | ">" => true  // The keypad
    "Z" => true        // A query
    // ASCII as each character set, UTF-8, replies in 7 bits and rows of single width are always so.
    "(B" | ")B" | "*B" | "+B" | "%G" | " F" | "#5" => true
    else => false
  }
}

// Whether a DCS string asks for a setting, a terminfo entry or a resource.
fn is_query_string(body: [u8]) -> Bool { ["$q", "+q", "+Q"].any(start => body.starts_with(start)) }
