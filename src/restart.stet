// Stet sets up the filer's sandbox before main starts, and leaves out a folder whose path has a
// newline. So the command starts again inside such a folder, where its path is just ".".
import exec
import io
import net
import ./board_map { BadMap }

// Replaces this process, with the same options. It only comes back if it fails.
pub fn restart_in(reports: Path, map: Path?) {
  // The last of an option's values is the one that counts, and no option may follow a "--".
  var arguments: List<Text> = Env.args().filter(word => word != "--").map(word => "{word}")
  arguments.append(["--reports", "."])
  var start = exec.Start { folder: reports }

  // The map's path may mean something else from there, so it goes in as standard input.
  input = if map is some(file) {
    open_as_stream(file) catch e { fail BadMap { reason: "{e}" } }
  } else {
    none
  }

  if input is some(stream) {
    start.input = :conn(stream.id())
    arguments.append(["--map", "/dev/stdin"])
  }

  io.make_folders(reports)
  fail io.error(reports, exec.replace(exec.any_program("/proc/self/exe", arguments), start))
}

fn open_as_stream(path: Path) -> net.Conn {
  file = io.open(path)
  match Exec.from_file(file.handle, 0) {
    :ok(stream) => stream
    :failed(reason) => fail file.error(reason)
  }
}
