// matrix-short-finder --fixture HOST:PORT --reports FOLDER [--map FILE]
// matrix-short-finder --map FILE --explain SCANS
//
// Tests boards until the fixture ends the shift. Exits with 1 if the shift had to stop early. With
// --explain, it prints the faults in a filed scans file, or exits with 1 if it can't.
import cli
import grants
import io
import settings
import system
import ./board_map { BoardMap }
import ./explain { explain }
import ./filer { Filer }
import ./fixture { Fixture, FixtureError }
import ./limit { FileLimit }
import ./link { Link }
import ./restart
import ./station { NotFiled, WrongBoard, run_shift }

// The rules on test_board only hold if nothing else files a report or releases a board.
claim never uses Fixture.release except [station.test_board]
claim never uses Filer.file except [station.test_board]

// Tests bare keyboard matrices on a factory fixture, and files a report for each board.
data Options {
  fixture: settings.Peer?,                 // the fixture's address (required for a shift)
  reports: cli.File?,                      // the folder for scans and reports (required too)
  map: cli.File?,                          // the keys' labels, in order along each trace
  explain: cli.File?,                      // print the faults in filed scans, and run no shift
  max_file_bytes: FileLimit = 65_536,      // cut a report or a file of scans at this size
  max_folder_bytes: Size = 1_073_741_824,  // stop the shift before the folder grows past this size
}

Options is cli.Cli {
  fixture as "--fixture HOST:PORT",
  reports as "--reports FOLDER",
  map as "--map FILE",
  explain as "--explain SCANS"
}

fn main() -> u8 {
  options = cli.read<Options>("matrix-short-finder") catch e { return cli.report(e) }
  map_file = read_if_given(options.map?.path()) catch e { return refuse_map("{e}") }
  make_reports_folder(options) catch e { return refuse_folder("{e}") }
  map = map_file.map(file => BoardMap.parse(file)) catch e { return refuse_map(e.reason) }

  match options.explain {
    some(scans) => print_explanation(scans.path(), options, map)
    none => start_shift(options, map, map_file)
  }
}

fn read_if_given(path: Path?) -> List<u8>? { io.read(try path) }

// Stet makes the folder before main starts, unless it leaves that out of the filer's sandbox.
fn make_reports_folder(options: Options) {
  if options.reports is some(reports) and restart.is_left_out(reports) {
    io.make_folders(reports.path())
  }
}

fn start_shift(options: Options, map: BoardMap?, map_file: [u8]?) -> u8 {
  address = options.fixture else return wrong_option("--fixture is needed")
  reports = options.reports else return wrong_option("--reports is needed")
  if restart.is_left_out(reports) {
    return restart.run_inside(
      reports.path(),
      address,
      map_file,
      options.max_file_bytes,
      options.max_folder_bytes,
    ) catch e {
      refuse_folder("{e}")
    }
  }

  // The people at rework read these files, so they aren't private to this user.
  folder = grants.writable(reports.path(), new_files: :default)
  var filer = Filer.open(folder, options.max_file_bytes, options.max_folder_bytes) catch e {
    return refuse_folder(e.message)
  }

  var link = Link.connect(address) catch e { return stop("can't reach the fixture: {e.reason}") }

  with Fixture = edit link {
    run_shift(edit filer, options.max_file_bytes, map) catch failure {
      return stop(match failure {
        FixtureError(e) => "the fixture failed: {e.reason}"
        NotFiled(e) => "{e.serial} stays in the fixture, as its report wasn't filed: {e.reason}"
        WrongBoard(e) =>
          "{e.serial} stays in the fixture, as its keys differ from the map's at {e.at.name()}"
      })
    }
  }

  0
}

fn print_explanation(scans: Path, options: Options, given_map: BoardMap?) -> u8 {
  if options.fixture is not none or options.reports is not none {
    return wrong_option("--explain can't be used with --fixture or --reports")
  }

  map = given_map else return wrong_option("--explain needs --map")
  scans_file = io.read_text(scans) catch e { return stop("can't read the scans file: {e}") }
  text = explain(map, scans_file) catch e {
    return stop("can't explain the scans file: {e.reason}")
  }

  Console.print(text.trim_suffix("\n"))
  0
}

fn stop(message: Str, exit_code: u8 = 1) -> u8 {
  io.report(exit_code, "matrix-short-finder: {system.unquoted_line(message)}")
}

fn refuse_map(reason: Str) -> u8 { stop("can't use the map: {reason}", exit_code: 2) }

fn refuse_folder(reason: Str) -> u8 { stop("can't use the reports folder: {reason}") }

fn wrong_option(message: LogLine) -> u8 { cli.report(cli.invalid("matrix-short-finder", message)) }
