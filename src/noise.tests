test "only an English letter or a tilde ends a code, and after an O only a capital" {
  capitals = "ABCDEFGHIJKLMNOPQRSTUVWXYZ"
  (start, endings) = each(
    ("\u{1b}[", capitals + capitals.lower_ascii() + "~"),
    ("\u{1b}[0123456789;", capitals + capitals.lower_ascii() + "~"),
    ("\u{1b}O", capitals),
    ("\u{1b}", ""),
  )

  for last in 0..=255 {
    line = concat([start, [u8(last)]])
    expect without_codes(line) == if endings.bytes.has(u8(last)) { [] } else { copy line }
  }
}

test "an Escape that starts no code stays, with all that follows it" {
  line = each("\u{1b}", "\u{1b}[?25h", "\u{1b}[1 A", "\u{1b}[\u{663}A", "\u{1b}O1A", "\u{1b}]0;mud")
  expect without_codes(line) == line.bytes
}

test "what's left around a code isn't looked at again" {
  (before, after) = each(("\u{1b}", "[A"), ("\u{1b}[", "A"), ("\u{1b}[1;", "5D"), ("\u{1b}O", "H"))
  expect without_codes("{before}\u{1b}[D{after}") == "{before}{after}".bytes
}
