// matrix-short-finder --fixture HOST:PORT --reports FOLDER [--map FILE]
// matrix-short-finder --map FILE --explain SCANS
//
// Tests boards until the fixture ends the shift. Exits with 1 if the shift had to stop early. With
// --explain, it prints the faults in a filed scans file, or exits with 1 if it can't.
import cli
import grants
import io
import settings
import system
import ./board_map { BadMap, BoardMap }
import ./explain { explain }
import ./filer { Filer }
import ./fixture { Fixture, FixtureError }
import ./limit { FileLimit }
import ./link { Link }
import ./restart { restart_in }
import ./station { NotFiled, WrongBoard, run_shift }

// The rules on test_board only hold if nothing else files a report or releases a board.
claim never uses Fixture.release except [station.test_board]
claim never uses Filer.file except [station.test_board]

// Tests bare keyboard matrices on a factory fixture, and files a report for each board.
data Options {
  fixture: settings.Peer?,                 // the fixture's address (required for a shift)
  reports: cli.File?,                      // the folder for scans and reports (required too)
  map: cli.File?,                          // the keys' labels, in order along each trace
  explain: cli.File?,                      // print the faults in filed scans, and run no shift
  max_file_bytes: FileLimit = 65_536,      // cut a report or a file of scans at this size
  max_folder_bytes: Size = 1_073_741_824,  // stop the shift before the folder grows past this size
}

Options is cli.Cli {
  fixture as "--fixture HOST:PORT",
  reports as "--reports FOLDER",
  map as "--map FILE",
  explain as "--explain SCANS"
}

fn stop(message: Str, exit_code: u8 = 1) -> u8 {
  io.report(exit_code, "matrix-short-finder: {system.unquoted_line(message)}")
}

fn wrong_option(message: LogLine) -> u8 { cli.report(cli.invalid("matrix-short-finder", message)) }

fn refuse_map(e: BadMap) -> u8 { stop("can't use the map: {e.reason}", exit_code: 2) }

fn read_map(file: Path) -> BoardMap {
  BoardMap.parse(io.read(file) catch e { fail BadMap { reason: "{e}" } })
}

fn main() -> u8 {
  options = cli.read<Options>("matrix-short-finder") catch e { return cli.report(e) }
  if options.reports is some(reports) and reports.text().has('\n') {
    restart_in(reports.path(), options.map?.path()) catch failure {
      return match failure {
        BadMap(e) => refuse_map(e)
        io.Error(e) => stop("can't use the reports folder: {e}")
      }
    }
  }

  map: BoardMap? = if options.map is some(file) {
    read_map(file.path()) catch e { return refuse_map(e) }
  } else {
    none
  }

  if options.explain is some(scans) {
    if options.fixture is not none or options.reports is not none {
      return wrong_option("--explain can't be used with --fixture or --reports")
    }

    return print_explanation(scans.path(), map else return wrong_option("--explain needs --map"))
  }

  address = options.fixture else return wrong_option("--fixture is needed")
  reports = options.reports else return wrong_option("--reports is needed")

  // The people at rework read these files, so they aren't private to this user.
  folder = grants.writable(reports.path(), new_files: :default)
  var filer = Filer.open(folder, options.max_file_bytes, options.max_folder_bytes) catch e {
    return stop("can't use the reports folder: {e.message}")
  }

  var link = Link.connect(address) catch e { return stop("can't reach the fixture: {e.reason}") }

  with Fixture = edit link {
    run_shift(edit filer, options.max_file_bytes, map) catch failure {
      return stop(match failure {
        FixtureError(e) => "the fixture failed: {e.reason}"
        NotFiled(e) => "{e.serial} stays in the fixture, as its report wasn't filed: {e.reason}"
        WrongBoard(e) =>
          "{e.serial} stays in the fixture, as its keys differ from the map's at {e.at.name()}"
      })
    }
  }

  0
}

fn print_explanation(scans: Path, map: BoardMap) -> u8 {
  scans_file = io.read_text(scans) catch e { return stop("can't read the scans file: {e}") }
  text = explain(map, scans_file) catch e {
    return stop("can't explain the scans file: {e.reason}")
  }

  Console.print(text.trim_suffix("\n"))
  0
}
