// Reads Python source with Python's own ast module. parser.py answers the port, in a sandbox that
// has no files and no network, and it never runs the source.
import ./outlines { Outline }
import ./syntax { Use }
import ./vocabulary

pub data Parsed {
  lines: List<Text>,
  // Every construct in the file, wherever it stands. If the file was refused, this has only what
  // could be recognized on the line that the parser stopped at.
  syntax: List<Use>,
  content: Content,
  marked_lines: Set<Int>,  // Those with a "# oldest: ok" comment. A refused file has none.
}

pub type Content = understood(Outline) | refused(line: Int, reason: Text)

pub port Parser {
  // `exit_names` are the last names of the calls whose first argument is an exit status.
  parse(source: [u8], exit_names: [Text]) readonly -> Parsed

  // The top-level modules that come with the parser's own Python.
  standard_modules() readonly -> Set<Text>
}

pub fn parse(source: [u8]) -> Parsed { Parser.parse(source, vocabulary.exit_names) }

// Stands for a file whose bytes couldn't be read.
pub fn unread(reason: Str) -> Parsed {
  Parsed { lines: [], syntax: [], content: :refused(1, reason), marked_lines: Set() }
}
