// matrix-short-finder --fixture HOST:PORT --reports FOLDER [--map FILE]
//
// Tests boards until the fixture ends the shift. Exits with 1 if the shift had to stop early.
import cli
import grants
import io
import settings
import system
import ./board_map { BadMap, BoardMap }
import ./filer { Filer }
import ./fixture { Fixture, FixtureError }
import ./limit { FileLimit }
import ./link { Link }
import ./station { NotFiled, WrongBoard, run_shift }

// The rules on test_board only hold if nothing else files a report or releases a board.
claim never uses Fixture.release except [station.test_board]
claim never uses Filer.file except [station.test_board]

// Tests bare keyboard matrices on a factory fixture, and files a report for each board.
data Options {
  fixture: settings.Peer,                  // the fixture's address
  reports: cli.File,                       // the folder for scans and reports
  map: cli.File?,                          // the keys' labels, in their order along each trace
  max_file_bytes: FileLimit = 65_536,      // cut a report or a file of scans at this size
  max_folder_bytes: Size = 1_073_741_824,  // stop the shift before the folder grows past this size
}

Options is cli.Cli {
  fixture as "--fixture HOST:PORT", reports as "--reports FOLDER", map as "--map FILE"
}

fn stop(message: Str, exit_code: u8 = 1) -> u8 {
  io.report(exit_code, "matrix-short-finder: {system.unquoted_line(message)}")
}

fn read_map(file: Path?) -> BoardMap? {
  contents = io.read(try file) catch e { fail BadMap { reason: "{e}" } }
  BoardMap.parse(contents)
}

fn main() -> u8 {
  options = cli.read<Options>("matrix-short-finder") catch e { return cli.report(e) }
  map = read_map(options.map?.path()) catch e {
    return stop("can't use the map: {e.reason}", exit_code: 2)
  }

  // The people at rework read these files, so they aren't private to this user.
  folder = grants.writable(options.reports.path(), new_files: :default)
  var filer = Filer.open(folder, options.max_file_bytes, options.max_folder_bytes) catch e {
    return stop("can't use the reports folder: {e.message}")
  }

  var link = Link.connect(options.fixture) catch e {
    return stop("can't reach the fixture: {e.reason}")
  }

  with Fixture = edit link {
    run_shift(edit filer, options.max_file_bytes, map) catch failure {
      return stop(match failure {
        FixtureError(e) => "the fixture failed: {e.reason}"
        NotFiled(e) => "{e.serial} stays in the fixture, as its report wasn't filed: {e.reason}"
        WrongBoard(e) =>
          "{e.serial} stays in the fixture, as its keys differ from the map's at {e.at.name()}"
      })
    }
  }

  0
}
