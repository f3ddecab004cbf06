test "only an English letter or a tilde ends a code, and after an O only a capital" {
  capitals = "ABCDEFGHIJKLMNOPQRSTUVWXYZ"
  (start, endings) = each(
    ("\u{1b}[", capitals + capitals.lower_ascii() + "~"),
    ("\u{1b}[0123456789;", capitals + capitals.lower_ascii() + "~"),
    ("\u{1b}O", capitals),
    ("\u{1b}", ""),
  )

  for last in 0..=255 {
    line = concat([start, [u8(last)]])
    expect without_codes(line) == if endings.bytes.has(u8(last)) { [] } else { copy line }
  }
}

test "an Escape that starts no code stays, with all that follows it" {
  line = each("\u{1b}", "\u{1b}[?25h", "\u{1b}[1 A", "\u{1b}[\u{663}A", "\u{1b}O1A", "\u{1b}]0;mud")
  expect without_codes(line) == line.bytes
}

test "what's left around a code isn't looked at again" {
  (before, after) = each(("\u{1b}", "[A"), ("\u{1b}[", "A"), ("\u{1b}[1;", "5D"), ("\u{1b}O", "H"))
  expect without_codes("{before}\u{1b}[D{after}") == "{before}{after}".bytes
}

test "a direction mark inside a code leaves it no code" {
  expect cleaned("\u{1b}\u{200e}[A\u{1b}[\u{200f}D") == "\u{1b}[A\u{1b}[D"
}

test "just the twelve direction marks are dropped, and every other character is kept" {
  var dropped = List<Int>()
  for code in 0..=0x10ffff {
    char = Char.of(u32(code)) else continue
    kept = cleaned("{char}\u{200e}")
    if kept.is_empty() { dropped.push(code) } else { expect kept == "{char}" }
  }

  expect dropped == [
    0x61c, 0x200e, 0x200f, 0x202a, 0x202b, 0x202c, 0x202d, 0x202e, 0x2066, 0x2067, 0x2068, 0x2069,
  ]
}
