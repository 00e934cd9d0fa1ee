// oldest --table FILE --images FILE FOLDER [SCRIPT...]
import cli
import io
import system
import ./features
import ./images
import ./projects { Project }
import ./report
import ./sheets
import ./surveys

// Shows which laptop images can run each Python script in FOLDER, or just the SCRIPTs named in it.
data Options {
  table: cli.File,   // a CSV with the columns kind, name, introduced and removed
  images: cli.File,  // a CSV with the columns image and python
  folder: cli.File,
  scripts: List<Text>,
}

Options is cli.Cli {
  table as "--table FILE", images as "--images FILE", folder as "FOLDER", scripts as "SCRIPT"
}

type BadInput { message: Text }

fn bad_sheet(file: cli.File, mistake: sheets.Mistake) -> BadInput {
  BadInput { message: "{file.text()}:{mistake.line}: {mistake.message}" }
}

fn choose_scripts(project: Project, options: Options) -> List<Text> {
  var scripts = List<Text>()
  for name in options.scripts {
    script = name.trim_prefix("./")
    if not project.files.has(script) {
      fail BadInput { message: "{options.folder.text()} has no script named {name}" }
    }

    scripts.push_unique(script)
  }

  if scripts.is_empty() { scripts = project.scripts() }
  if scripts.is_empty() {
    fail BadInput { message: "{options.folder.text()} has no scripts" }
  }

  scripts
}

fn run(options: Options) -> u8 {
  known = features.parse(io.read_text(options.table.path())) catch sheets.Mistake(mistake) {
    fail bad_sheet(options.table, mistake)
  }

  laptops = images.parse(io.read_text(options.images.path())) catch sheets.Mistake(mistake) {
    fail bad_sheet(options.images, mistake)
  }

  project = projects.load(options.folder.path())
  survey = surveys.run(project, choose_scripts(project, options), known, laptops)
  io.write_stdout(report.write(survey, project)) catch e {
    return io.report(3, "oldest: the output is incomplete: {e}")
  }

  if survey.all_run() { 0 } else { 1 }
}

fn main() -> u8 {
  options = cli.read<Options>("oldest") catch e { return cli.report(e) }
  run(options) catch e {
    match e {
      BadInput(bad) => io.report(2, "oldest: {system.unquoted_line(bad.message)}")
      io.Error(reason) => io.report(2, "oldest: {reason}")
    }
  }
}
