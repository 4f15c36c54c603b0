// Where a test is written before it is filed, and clearing away one that never was.

package reports

import (
	"fmt"
	"io/fs"
	"os"
	"path/filepath"
)

// A test is written here, and then renamed into place whole. No serial's folder starts with a dot.
const incomingName = ".incoming"

// A new board's folder is written here with its first test in it, so it can't be moved away empty.
const incomingBoardName = ".incoming-board"

// All that a half-written test can consist of, and the type of each. Nothing else is ever removed.
var halfWritten = map[string]fs.FileMode{
	incomingName:                 fs.ModeDir,
	incomingName + "/scans.txt":  0,
	incomingName + "/report.txt": 0,

	incomingBoardName:                   fs.ModeDir,
	incomingBoardName + "/1":            fs.ModeDir,
	incomingBoardName + "/1/scans.txt":  0,
	incomingBoardName + "/1/report.txt": 0,
}

// clear removes a half-written test. If anything else is under that name, it removes nothing.
func (f *Folder) clear(name string) error {
	var ours []string
	var other string
	err := filepath.WalkDir(filepath.Join(f.path, name), func(path string, entry fs.DirEntry, err error) error {
		if err != nil {
			return unlessGone(path, err)
		}
		within, err := filepath.Rel(f.path, path)
		if kind, isOurs := halfWritten[within]; isOurs && kind == entry.Type() {
			ours = append(ours, path)
		} else {
			other = path
		}
		return err
	})
	if other != "" {
		return fmt.Errorf("%s is in the way, as a shift keeps %s for itself", other, name)
	}
	for i := len(ours) - 1; i >= 0 && err == nil; i-- {
		err = unlessGone(ours[i], os.Remove(ours[i]))
	}
	return err
}
