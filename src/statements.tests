test "a statement has words and settings, and comments and blank lines are skipped" {
  var found = parse("\u{feff}# trays\r\n\r\n  tray R1\tlength=0.6m R2  # overhead\r\n")
  expect found.size == 1
  edit tray = found[0]
  expect tray.line == 3 and tray.keyword == :tray and tray.two_names() == ("R1", "R2")
  expect tray.finish() fails Mistake { line: 3, message: "tray has no setting length=" }
  expect tray.length("length") == 600
  tray.finish()
}

test "sockets keep the order that they're listed in" {
  var found = parse("strip S outlets=2xC13,1xC19,1xC13")
  expect found[0].sockets("outlets") == ["C13", "C13", "C19", "C13"]
}

test "a bad list of sockets is refused" {
  var found = parse("strip S outlets={each("", "8", "8x", "xC13", "0xC13", "1xC13,")}")
  expect found[0].sockets("outlets") fails Mistake { line: 1, .. }
}

test "a malformed line is refused" {
  expect parse("\nshelf S") fails Mistake { line: 2, .. }
  expect parse("rack R rise=1m rise=2m") fails Mistake { message: "rise= is given twice", .. }
  expect parse("rack R\u{1b}[2J") fails Mistake { line: 1, .. }
}

test "a comment that ends with a lone CR doesn't swallow the next line" {
  expect parse("pair a b\n# databases\rpair db-1 db-2") fails Mistake {
    line: 2,
    message: "there's a line break in this line that isn't LF or CR LF",
  }
}

test "whatever ends a line, the next statement is read or the file is refused" {
  first = each("", "# a comment", "junction J", "junction J  # a comment")
  ending =
    each("\n", "\r\n", "\r\r\n", "\n\r", "\r", "\u{b}", "\u{c}", "\u{85}", "\u{2028}", "\u{2029}")
  text = "{first}{ending}pair a b{ending}"
  if ending.has('\n') or first.is_empty() {
    expect parse(text).last() is some(pair) and pair.keyword == :pair and pair.words == ["a", "b"]
  } else {
    expect parse(text) fails Mistake { line: 1, .. }
  }
}
