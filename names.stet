// A name can be any text, and is kept and compared exactly. It's only changed for printing.
import printf

// Spells a name for a sentence, so that it can't start a line or send a terminal an escape. Each
// character that's unsafe to print becomes U+FFFD, except that the invisible marks which are common
// in Hebrew and Arabic are left out. `unicode.format_table` does the same for a comparison.
internal fn printable(name: Str) -> Text {
  spec has_unsafe = name.chars.remaining().any(c => c.is_unsafe_to_print())

  claim never panics
  claim terminates
  claim every byte in result.bytes { byte >= ' ' }
  claim result == name or has_unsafe

  var unmarked = ""
  for c in name.chars {
    invariant unmarked + _rest == name or has_unsafe

    if c is not '\u{200e}' | '\u{200f}' | '\u{61c}' { unmarked.push_char(c) }
  }

  printf.replace_control_chars(unmarked)
}
