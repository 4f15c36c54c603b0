// Files each board's scans and report in the reports folder. filer.go answers the port.
import glue
import grants

// The open reports folder. Only one Filer at a time can have a folder.
pub foreign type Filer

pub port Filing {
  // A grant's own size limit can't cross into another language, so the limits are passed beside it.
  Filer.open(folder: grants.Writable, max_file_bytes: Int, max_folder_bytes: Int) -> Filer
    fails glue.LibraryError

  // Succeeds once both texts are on the disk, and each has stood whole under its own name, even if
  // it was then moved away. The result is their folder within the reports folder, such as "KB-1/2"
  // for the second test of board KB-1.
  Filer.file(edit self, serial: Str, scans: Str, report: Str) within forever
    -> ok(Text) | failed(glue.LibraryError)
}
