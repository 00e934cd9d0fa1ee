// Checks every script against every image.
import ./checker
import ./features { Table }
import ./images { Image }
import ./projects { Project }
import ./syntax { Construct }
import ./verdicts { Finding }
import ./versions { Version }

pub data Cell { image: Image, findings: List<Finding> }
pub data Row { script: Text, cells: List<Cell> }

// The last two are what the scripts use that had to be taken on trust.
pub data Survey {
  images: List<Image>,
  rows: List<Row>,
  unchecked: List<Text>,
  unlisted: List<Construct>,
}

pub fn run(project: Project, scripts: [Text], known: Table, images: [Image]) -> Survey {
  var rows = scripts.map(script => Row { script, cells: [] })
  var by_version = Map<Version, checker.Checked>(), unchecked = Set<Text>()
  for image in images {
    if not by_version.has(image.python) {
      by_version[image.python] = checker.check(project, scripts, known, image.python)
    }

    checked = by_version[image.python]
    unchecked.add_all(checked.unchecked)
    for at, findings in checked.findings { rows[at].cells.push(Cell { image, findings }) }
  }

  Survey {
    images,
    rows,
    unchecked: unchecked.keys().sorted(),
    unlisted: unlisted_syntax(project, known),
  }
}

fn unlisted_syntax(project: Project, known: Table) -> List<Construct> {
  Construct.all.filter(construct => {
    not known.lists(:syntax(construct))
      and project.files.any((_, parsed) => parsed.syntax.any(use => use.construct == construct))
  })
}

pub fn Cell.runs(self) -> Bool { verdicts.verdict(@findings) == :runs }

// The oldest version, among the images', that runs the script.
pub fn Row.oldest(self) -> Version? {
  claim (result is none) == every cell in @cells { not cell.findings.is_empty() }
  claim if result is some(oldest) {
    (any cell in @cells { cell.findings.is_empty() and cell.image.python == oldest })
      and every cell in @cells {
        not cell.findings.is_empty() or not cell.image.python.is_before(oldest)
      }
  }

  working = @cells.filter(cell => cell.runs())
  (try working.min_by(cell => cell.image.python.rank())).image.python
}

pub fn Survey.all_run(self) -> Bool { @rows.all(row => row.cells.all(cell => cell.runs())) }
