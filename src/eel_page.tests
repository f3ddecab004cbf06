import ./verse { eel_line }

test "a page shows both poems and the haul" {
  expect typeset([eel_line("Never! I won't go."), eel_line("Mustn't you wave?")]) == Page {
    large: ["    Never! I won't go.", "    Mustn't you wave?"],
    small: ["    I won't go.", "    You wave?"],
    haul: Haul { heading: "The day's haul, 2 long words:", rows: ["    never, mustn't"] },
  }
}
