// A name can be any text, and is kept and compared exactly. It's only changed for printing.
import printf

// Writes a name for a line of text, so that it can't disturb the rest of that line.
//
// A right-to-left name goes between U+2068 and U+2069, which isolate it, so that a viewer lays it
// out by itself, in the direction of its first letter. Some viewers look into an isolate for the
// line's first letter, or don't know isolates at all. For those there's a U+200E on each side,
// which counts as a left-to-right letter.
internal fn printable(name: Str) -> Text {
  claim never panics
  claim terminates
  claim every byte in result.bytes { byte >= ' ' }
  claim if is_right_to_left(name) {
    result == "\u{200e}\u{2068}" + spelled(name) + "\u{2069}\u{200e}"
  } else {
    result == spelled(name)
  }

  spelling = spelled(name)
  if is_right_to_left(name) { "\u{200e}\u{2068}{spelling}\u{2069}\u{200e}" } else { spelling }
}

// Spells a name so that it can't start a line or send a terminal an escape. Each character that's
// unsafe to print becomes U+FFFD, except that the invisible marks which are common in Hebrew and
// Arabic are left out.
fn spelled(name: Str) -> Text {
  spec has_unsafe = name.chars.remaining().any(c => c.is_unsafe_to_print())

  claim never panics
  claim terminates
  claim every byte in result.bytes { byte >= ' ' }
  claim result == name or has_unsafe

  if name.is_ascii() { return printf.replace_control_chars(name) }  // It has no marks.

  var unmarked = ""
  for c in name.chars {
    invariant unmarked + _rest == name or has_unsafe

    if c is not '\u{200e}' | '\u{200f}' | '\u{61c}' { unmarked.push_char(c) }
  }

  printf.replace_control_chars(unmarked)
}

// Whether any of a name runs from right to left.
fn is_right_to_left(name: Str) -> Bool {
  claim if result {
    name.chars.remaining().any(c => is_in_right_to_left_block(Int(c)))
  }

  not name.is_ascii() and name.chars.any(c => is_right_to_left_code(Int(c)))
}

// Whether a code point's bidirectional class is R or AL in Unicode 15.0. The `unicode` package
// doesn't have that property. The ranges include the room that's set aside for right-to-left
// scripts, so they cover later versions' letters too. U+061C and U+200F aren't here, since
// `spelled` leaves them out.
fn is_right_to_left_code(code: Int) -> Bool {
  code is 0x590 | 0x5be | 0x5c0 | 0x5c3 | 0x5c6 | 0x5c8..=0x5ff | 0x608 | 0x60b | 0x60d | 0x61b
    | 0x61d..=0x64a | 0x66d..=0x66f | 0x671..=0x6d5 | 0x6e5..=0x6e6 | 0x6ee..=0x6ef | 0x6fa..=0x710
    | 0x712..=0x72f | 0x74b..=0x7a5 | 0x7b1..=0x7ea | 0x7f4..=0x7f5 | 0x7fa..=0x7fc | 0x7fe..=0x815
    | 0x81a | 0x824 | 0x828 | 0x82e..=0x858 | 0x85c..=0x88f | 0x892..=0x897 | 0x8a0..=0x8c9 | 0xfb1d
    | 0xfb1f..=0xfb28 | 0xfb2a..=0xfd3d | 0xfd50..=0xfdce | 0xfdf0..=0xfdfc | 0xfe70..=0xfefe
    | 0x10800..=0x1091e | 0x10920..=0x10a00 | 0x10a04 | 0x10a07..=0x10a0b | 0x10a10..=0x10a37
    | 0x10a3b..=0x10a3e | 0x10a40..=0x10ae4 | 0x10ae7..=0x10b38 | 0x10b40..=0x10d23
    | 0x10d28..=0x10d2f | 0x10d3a..=0x10e5f | 0x10e7f..=0x10eaa | 0x10ead..=0x10efc
    | 0x10f00..=0x10f45 | 0x10f51..=0x10f81 | 0x10f86..=0x10fff | 0x1e800..=0x1e8cf
    | 0x1e8d7..=0x1e943 | 0x1e94b..=0x1eeef | 0x1eef2..=0x1efff
}

// The blocks that Unicode keeps for right-to-left scripts. Only a claim uses this.
spec fn is_in_right_to_left_block(code: Int) -> Bool {
  code is 0x590..=0x8ff | 0xfb1d..=0xfdff | 0xfe70..=0xfefe | 0x10800..=0x10fff | 0x1e800..=0x1efff
}
