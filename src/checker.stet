// Works out what scripts would do on one version of Python, as a graph for verdicts.stet to search.
import ./features { Table }
import ./projects { Project }
import ./verdicts { Fault, Finding, Node, Place }
import ./versions { Version }

// Returns what was found for each script, in the same order.
pub fn check(
  project: Project,
  scripts: [Text],
  known: Table,
  version: Version,
) -> List<List<Finding>> {
  scripts.map(script => {
    parsed = project.files[script]
    var faults = verdicts.syntax_faults(script, parsed.syntax, known, version)
    if parsed.content is :refused(line, reason) and faults.is_empty() {
      faults.push(Fault { place: Place { file: script, line }, cause: :unreadable(reason) })
    }

    verdicts.findings([Node { faults }], 0)
  })
}
