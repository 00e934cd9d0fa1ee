// Python's version numbers, and the spans of them in which a feature exists.

// Each part is a byte, as it is in Python's own sys.hexversion.
pub data Version { major: u8, minor: u8, micro: u8 = 0 }

// Reads "3.10" or "3.10.4". A version with two parts is that series' first release.
pub fn parse(text: Str) -> Version? {
  var parts = List<u8>()
  for part in text.split('.') { parts.push(try u8.of(try part.parse_digits(10))) }
  match parts {
    [major, minor] => Version { major, minor }
    [major, minor, micro] => Version { major, minor, micro }
    else => none
  }
}

pub Version is Shown {
  fn text(self) -> Text {
    if @micro == 0 { "{@major}.{@minor}" } else { "{@major}.{@minor}.{@micro}" }
  }
}

// A number that's larger for a later version.
pub fn Version.rank(self) -> Int { Int(@major) * 65_536 + Int(@minor) * 256 + Int(@micro) }

pub fn Version.is_before(self, other: Version) -> Bool {
  // The parts are compared as numbers, from the left.
  claim result
    == if @major != other.major {
      @major < other.major
    } else if @minor != other.minor {
      @minor < other.minor
    } else {
      @micro < other.micro
    }

  @rank() < other.rank()
}

pub proof fn three_ten_follows_three_nine(nine: Version, ten: Version) {
  require nine.major == 3, nine.minor == 9, ten.major == 3, ten.minor == 10

  claim nine.is_before(ten) and not ten.is_before(nine)
}

// A missing end is open.
pub data Span { introduced: Version? = none, removed: Version? = none }

pub fn Span.has(self, version: Version) -> Bool {
  // A feature is there in the version that introduces it, and gone in the one that removes it.
  claim result
    == ((@introduced is none or @introduced is some(first) and first.rank() <= version.rank())
      and (@removed is none or @removed is some(end) and version.rank() < end.rank()))

  if @introduced is some(first) and version.is_before(first) { return false }
  if @removed is some(end) { version.is_before(end) } else { true }
}
