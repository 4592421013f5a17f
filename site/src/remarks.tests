expect remark("RED WANE", "RED WINE", 0, _ => true) == "“WANE”? I came for"
expect remark("RED WINE", "RED WINE", 3, _ => true) == "At last!"
expect wish("RED WANE", "RED WINE", false).map(piece => piece.text) == ["RED W", "I", "NE"]
expect wish("SOAP", "SEEP", true).map(piece => piece.text) == ["S", "?", "?", "P"]

test "a word is cut short between characters, and no more than it has to be" {
  (sign, goal) = ("OK W\u{331}X\u{331}ON", "OK W\u{331}X\u{331}AN")
  said = [19, 18, 17, 16, 0].map(room => remark(sign, goal, 1, line => line.char_count() < room))
  expect said == [
    "“W\u{331}X\u{331}ON”? I wanted",
    "“W\u{331}X\u{331}…”? I wanted",
    "“W\u{331}…”? I wanted",
    "“W\u{331}…”? I wanted",
    "“…”? I wanted",
  ]
}
