// Files each board's scans and report in the reports folder. filer.go answers the port.
import glue
import grants

// The open reports folder. Only one Filer at a time can have a folder.
pub foreign type Filer

pub port Filing {
  // A grant's own size limit can't cross into another language, so the limits are passed beside it.
  Filer.open(folder: grants.Writable, max_file_bytes: Int, max_folder_bytes: Int) -> Filer
    fails glue.LibraryError

  // Files both texts or neither, and returns once they're on the disk. The result is their folder
  // within the reports folder, such as "KB-1/2" for the second test of board KB-1.
  Filer.file(edit self, serial: Str, scans: Str, report: Str) within forever
    -> ok(Text) | failed(glue.LibraryError)
}
