// oldest --table FILE --images FILE [--installed FILE] [--lib DIR]... FOLDER [SCRIPT...]
import cli
import io
import system
import ./features
import ./images { Image }
import ./projects { Project }
import ./report
import ./setups { Setup }
import ./sheets
import ./surveys

// Shows which laptop images can run each Python script in FOLDER, or just the SCRIPTs named in it.
data Options {
  table: cli.File,        // a CSV with the columns kind, name, introduced and removed
  images: cli.File,       // a CSV with the columns image and python
  installed: cli.File?,   // a CSV with the columns image, system and modules
  libraries: List<Text>,  // a folder inside FOLDER that the scripts add to sys.path
  folder: cli.File,
  scripts: List<Text>,
}

Options is cli.Cli {
  table as "--table FILE",
  images as "--images FILE",
  installed as "--installed FILE",
  libraries as "--lib DIR",
  folder as "FOLDER",
  scripts as "SCRIPT"
}

type BadInput { message: Text }

fn bad_sheet(file: cli.File, mistake: sheets.Mistake) -> BadInput {
  BadInput { message: "{file.text()}:{mistake.line}: {mistake.message}" }
}

// Spells a path inside FOLDER as the project does, so that "./lib/" is "lib" and "." is "".
fn tidy(path: Str) -> Text {
  path.split('/').filter(name => name is not "" | ".").join("/")
}

fn load_setups(options: Options, laptops: [Image]) -> Map<Text, Setup> {
  file = options.installed else return Map()
  setups.parse(io.read_text(file.path()), laptops) catch sheets.Mistake(mistake) {
    fail bad_sheet(file, mistake)
  }
}

fn load_project(options: Options) -> Project {
  libraries: List<Text> = options.libraries.map(name => tidy(name))
  project = projects.load(options.folder.path(), libraries)
  if libraries.first_where(folder => not project.has_folder(folder)) is some(missing) {
    fail BadInput {
      message: "{options.folder.text()} has no folder of Python files named {missing}",
    }
  }

  project
}

fn choose_scripts(project: Project, options: Options) -> List<Text> {
  var scripts = List<Text>()
  for name in options.scripts {
    script = tidy(name)
    if not project.files.has(script) {
      fail BadInput { message: "{options.folder.text()} has no script named {name}" }
    }

    scripts.push_unique(script)
  }

  if scripts.is_empty() { scripts = project.scripts() }
  if scripts.is_empty() {
    fail BadInput { message: "{options.folder.text()} has no scripts" }
  }

  scripts
}

fn run(options: Options) -> u8 {
  // The survey that's reported is the one that decides the exit code.
  claim before report.write(shown, _) {
    last surveys.run returned survey and identical(survey, shown)
  }

  // It's a survey of the images with their own rows.
  claim before surveys.run(_, _, _, surveyed) {
    last setups.attach returned attached and surveyed == attached
  }

  claim if succeeds and result != 3 {
    io.write_stdout returned _
      and last surveys.run returned survey
      and result == if surveys.is_all_ok(survey) { 0 } else { 1 }
  }

  known = features.parse(io.read_text(options.table.path())) catch sheets.Mistake(mistake) {
    fail bad_sheet(options.table, mistake)
  }

  laptops = images.parse(io.read_text(options.images.path())) catch sheets.Mistake(mistake) {
    fail bad_sheet(options.images, mistake)
  }

  equipped = setups.attach(laptops, load_setups(options, laptops))
  project = load_project(options)
  survey = surveys.run(project, choose_scripts(project, options), known, equipped)
  io.write_stdout(report.write(survey, project)) catch e {
    return io.report(3, "oldest: the output is incomplete: {e}")
  }

  if survey.all_run() { 0 } else { 1 }
}

fn main() -> u8 {
  claim after run(_) returned code { result == code }
  claim result != 0 or run returned 0 or cli.report returned 0  // The last is for --help.

  options = cli.read<Options>("oldest") catch e { return cli.report(e) }
  run(options) catch e {
    match e {
      BadInput(bad) => io.report(2, "oldest: {system.unquoted_line(bad.message)}")
      io.Error(reason) => io.report(2, "oldest: {reason}")
    }
  }
}
