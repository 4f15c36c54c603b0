// Where a test is written before it's renamed into place, and clearing away one that never was.

package reports

import (
	"fmt"
	"io/fs"
	"os"
	"path/filepath"
)

// A draft is laid out just like the folder that it will be renamed to.
type draft struct {
	name       string // At the top of the reports folder. No serial's folder starts with a dot.
	testFolder string // Where the files are, inside the draft.
}

var (
	// This becomes SERIAL, with the test already in it, so a board's folder can't be moved away empty.
	newBoardDraft = draft{name: ".incoming-board", testFolder: firstNumber}

	// This becomes SERIAL/N.
	retestDraft = draft{name: ".incoming", testFolder: "."}
)

func draftFor(to slot) draft {
	if to.isNewBoard {
		return newBoardDraft
	}
	return retestDraft
}

func (d draft) path(reports string) string {
	return filepath.Join(reports, d.name)
}

// files lists the paths of the test's files, inside the draft.
func (d draft) files() (paths [len(fileNames)]string) {
	for i, name := range fileNames {
		paths[i] = filepath.Join(d.testFolder, name)
	}
	return paths
}

// parts gives the type of all that a finished draft consists of, by its path inside the draft.
func (d draft) parts() map[string]fs.FileMode {
	parts := map[string]fs.FileMode{".": fs.ModeDir, d.testFolder: fs.ModeDir}
	for _, file := range d.files() {
		parts[file] = 0 // A regular file.
	}
	return parts
}

// write puts the test in the draft's folder, which the caller has just made, and returns that, open.
func (d draft) write(reports string, test texts) (*os.File, error) {
	path := d.path(reports)
	testFolder := filepath.Join(path, d.testFolder)
	if err := os.MkdirAll(testFolder, 0o777); err != nil {
		return nil, err
	}
	err := syncAfter(func() error {
		for i, file := range d.files() {
			if err := writeNew(filepath.Join(path, file), test[i]); err != nil {
				return err
			}
		}
		return nil
	}, testFolder, path)
	if err != nil {
		return nil, err
	}
	return os.Open(path)
}

// isComplete looks for the files in the draft's open folder, wherever that has been moved to.
func (d draft) isComplete(folder *os.File) bool {
	for _, file := range d.files() {
		if !existsIn(folder, file) {
			return false
		}
	}
	return true
}

// clear removes a half-written draft. If anything else is there, it removes nothing.
func (d draft) clear(reports string) error {
	path, parts := d.path(reports), d.parts()
	var ours []string
	var other string
	err := filepath.WalkDir(path, func(found string, entry fs.DirEntry, err error) error {
		if err != nil {
			return unlessGone(found, err)
		}
		inside, err := filepath.Rel(path, found)
		if kind, isPart := parts[inside]; isPart && kind == entry.Type() {
			ours = append(ours, found)
		} else {
			other = found
		}
		return err
	})
	if other != "" {
		return fmt.Errorf("%s is in the way, as a shift keeps %s for itself", other, d.name)
	}
	for i := len(ours) - 1; i >= 0 && err == nil; i-- {
		err = unlessGone(ours[i], os.Remove(ours[i]))
	}
	return err
}
