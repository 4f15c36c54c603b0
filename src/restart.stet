// Runs a shift whose reports path has a newline. Stet sets up the filer's sandbox before main
// starts, and leaves such a folder out. So a second copy of the program runs the shift from inside
// that folder, where its path is just ".". README.md says what that access costs.
import addr
import cli
import exec { any_argument }
import settings

pub fn is_left_out(reports: cli.File) -> Bool { reports.text().has('\n') }

// Waits for the shift to end, and returns its exit code. The map goes in as standard input, since
// it may have come from a pipe, and its path may mean something else from inside the folder.
pub fn run_inside(
  reports: Path,
  fixture: settings.Peer,
  map_file: [u8]?,
  max_file_bytes: Int,
  max_folder_bytes: Int,
) -> u8 {
  address = addr.join_host_port(fixture.host, u16(fixture.port.number()))
  map: Text? = if map_file is none { none } else { "/dev/stdin" }
  command: Command = "/proc/self/exe --reports . --fixture={any_argument(address)} --map={any_argument(map)} --max-file-bytes {max_file_bytes} --max-folder-bytes {max_folder_bytes}"

  // It shares this program's output and its terminal's signals, and is killed if this one is.
  start = exec.Start {
    folder: reports,
    output: :inherit,
    error: :inherit,
    group: :inherit,
    input_permit: exec.any_input(),
  }

  u8(exec.run(command, start, input: map_file).code())
}
