// Checks every script against every image.
import ./checker
import ./features { Table }
import ./images { Image }
import ./projects { Project }
import ./setups { Setup }
import ./syntax { Construct }
import ./verdicts { Finding, Place }
import ./versions { Version }

pub data Cell { image: Image, findings: List<Finding> }
pub data Row { script: Text, cells: List<Cell> }

// The last three are what the scripts use that had to be taken on trust.
pub data Survey {
  images: List<Image>,
  rows: List<Row>,
  vouched: List<Place>,
  unchecked: List<Text>,
  unlisted: List<Construct>,
}

pub fn run(project: Project, scripts: [Text], known: Table, images: [Image]) -> Survey {
  // There's a row for each script, and in it a cell for each image, under that image's heading.
  claim result.images == images and result.rows.size == scripts.size
  claim every at, row in result.rows { row.script == scripts[at] and row.cells.size == images.size }

  // A cell has what was found for its own script, from nothing of any image but its own.
  claim every at, row in result.rows {
    every column, cell in row.cells {
      cell.image == images[column]
        and cell.findings
          == checker.check(
            project, scripts, known, cell.image.python, cell.image.setup,
          ).findings[at]
    }
  }

  // Whatever was lifted on any of the images is named.
  claim every image in images {
    if checker.check(project, scripts, known, image.python, image.setup) returns own {
      every place in own.vouched { result.vouched.has(place) }
    }
  }

  var by_kind = Map<(Version, Setup?), checker.Checked>(), unchecked = Set<Text>()
  var vouched = Set<Place>()
  for done, image in images {
    invariant every earlier in 0..done { by_kind.has(kind_of(images[earlier])) }
    invariant every kind, checked in by_kind {
      identical(checked, checker.check(project, scripts, known, kind.0, kind.1))
        and vouched.has_all(checked.vouched)
    }

    if by_kind.has(kind_of(image)) { continue }
    checked = checker.check(project, scripts, known, image.python, image.setup)
    vouched.add_all(checked.vouched)
    if image.setup is none { unchecked.add_all(checked.unchecked) }
    by_kind[kind_of(image)] = checked
  }

  named = vouched.keys().sorted_by(place => (place.file[..], place.line))
  prove every place in vouched { named.has(place) }
  rows = List.filled_by(scripts.size, at => Row {
    script: scripts[at],
    cells: images.map(image => Cell { image, findings: by_kind[kind_of(image)].findings[at] }),
  })

  Survey {
    images,
    rows,
    vouched: named,
    unchecked: unchecked.keys().sorted(),
    unlisted: unlisted_syntax(project, known),
  }
}

// Images of one kind have the same cells.
fn kind_of(image: Image) -> (Version, Setup?) { (image.python, image.setup) }

fn unlisted_syntax(project: Project, known: Table) -> List<Construct> {
  Construct.all.filter(construct => {
    not known.lists(:syntax(construct))
      and project.files.any((_, parsed) => parsed.syntax.any(use => use.construct == construct))
  })
}

pub fn Cell.runs(self) -> Bool { verdicts.verdict(@findings) == :runs }

// The oldest version, among the images', that runs the script.
pub fn Row.oldest(self) -> Version? {
  claim (result is none) == every cell in @cells { not cell.findings.is_empty() }
  claim if result is some(oldest) {
    (any cell in @cells { cell.findings.is_empty() and cell.image.python == oldest })
      and every cell in @cells {
        not cell.findings.is_empty() or not cell.image.python.is_before(oldest)
      }
  }

  working = @cells.filter(cell => cell.runs())
  (try working.min_by(cell => cell.image.python.rank())).image.python
}

pub spec fn is_all_ok(survey: Survey) -> Bool {
  every row in survey.rows {
    every cell in row.cells { cell.findings.is_empty() }
  }
}

pub fn Survey.all_run(self) -> Bool {
  claim result == is_all_ok(self)

  @rows.all(row => row.cells.all(cell => cell.runs()))
}
