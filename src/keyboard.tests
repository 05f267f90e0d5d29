import extra/tui { Keystroke }

// Names the keys that term_ui sees when these bytes arrive together.
fn keys_seen(typed: Str) -> Text {
  var parser = tui.InputParser.new(100), names = List<Text>()
  parser.push(mended(typed))
  parser.flush()
  while parser.next() is some(event) {
    names.push(if Keystroke.from_event(event) is some(stroke) { "{stroke}" } else { "other" })
  }

  names.join(" ")
}

test keys_seen {
  "a\x1b"                       => "a escape"
  "a\x1b\x1b"                   => "a alt+escape"
  "\x1b\x1b\x1b"                => "alt+escape"
  "\x1b\x1bxs"                  => "alt+x s"
  "\x1b[A\x1bOB"                => "up down"
  "\x1b\x1b[A\x1b\x1b\x1bOB"    => "alt+up alt+down"
  "\x1b[200~\x1b\x1b\x1b[201~a" => "other a"
}
