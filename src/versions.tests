expect parse("3.10") == Version { major: 3, minor: 10 }
expect parse("3.1") == Version { major: 3, minor: 1 }
expect parse("2.7.18") == Version { major: 2, minor: 7, micro: 18 }

test "anything else is refused" {
  expect parse(each("", "3", "3.", ".9", "3.x", "3.9.1.2", "3.-1", "+3.9", "3.256", "3.9rc1"))
    is none
}

test "a version reads back as it's printed" (version: Version) {
  expect parse("{version}") == version
}

test "a span has its first version, and not the one that removes it" {
  span = Span { introduced: parse("3.9"), removed: parse("3.12") }
  inside = ["3.8.20", "3.9", "3.10", "3.11.9", "3.12", "4.0"].filter(
    text => span.has(parse(text) else panic("that's a version"))
  )
  expect inside == ["3.9", "3.10", "3.11.9"]
}
