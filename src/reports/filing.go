// Filing a test, and trying again if a move upsets that.

package reports

import (
	"errors"
	"fmt"
	"io/fs"
	"os"
	"path/filepath"
	"strconv"
	"syscall"
)

// An error that lasts for this many tries isn't put down to reports being moved.
const maxTries = 100

var errTaken = errors.New("its files were moved away as they were being filed")

// File files one test of a board, and returns its folder within the reports folder.
func (f *Folder) File(serial string, scans string, report string) (string, error) {
	if serial == "" {
		return "", errors.New("the serial number is empty")
	}
	if size := max(len(scans), len(report)); size > f.maxFileBytes {
		return "", fmt.Errorf("a file of %d bytes is over the limit of %d", size, f.maxFileBytes)
	}

	name := folderName(serial)
	files := []testFile{{"scans.txt", scans}, {"report.txt", report}}
	for try := 1; ; try++ {
		number, err := f.tryFile(files, filepath.Join(f.path, name))
		if err == nil {
			return name + "/" + number, nil
		}
		f.filesAreTaken = errors.Is(err, errTaken)
		// Some disks have no unnamed files, and there a test can only be filed whole.
		isWorthRetrying := f.filesAreTaken || mayBeAMove(err) || errors.Is(err, errors.ErrUnsupported)
		if !isWorthRetrying || try == maxTries {
			return "", err
		}
	}
}

// What's moved out of the reports folder also leaves the sandbox, so a call on its way there is denied.
func mayBeAMove(err error) bool {
	return errors.Is(err, fs.ErrNotExist) || errors.Is(err, fs.ErrPermission) || errors.Is(err, syscall.EXDEV)
}

// tryFile files a test in the board's folder as it is now, and returns the test's number.
func (f *Folder) tryFile(files []testFile, boardFolder string) (string, error) {
	earlier, err := os.ReadDir(boardFolder)
	isNew := errors.Is(err, fs.ErrNotExist)
	if err != nil && !isNew {
		return "", err
	}
	number := strconv.Itoa(lastNumber(earlier) + 1)
	needed := blockBytes
	for _, file := range files {
		needed += spaceFor(len(file.text))
	}
	if isNew {
		number, needed = "1", needed+blockBytes
	}
	if err := f.reserve(needed); err != nil {
		return "", err
	}

	test := filepath.Join(boardFolder, number)
	switch {
	case f.filesAreTaken && isNew:
		return number, f.fileSingly(files, boardFolder, test)
	case f.filesAreTaken:
		return number, f.fileSingly(files, test)
	case isNew:
		return number, f.fileWhole(files, incomingBoardName, number, boardFolder)
	default:
		return number, f.fileWhole(files, incomingName, ".", test)
	}
}

// fileWhole makes the named folder with the files at `within`, and then renames it to target.
func (f *Folder) fileWhole(files []testFile, name string, within string, target string) (err error) {
	incoming := filepath.Join(f.path, name)
	if err := os.Mkdir(incoming, 0o777); err != nil {
		return err
	}
	defer func() {
		if err != nil {
			err = errors.Join(err, f.clear(name))
		}
	}()

	folder, err := writeIncoming(files, incoming, within)
	if mayBeAMove(err) {
		return fmt.Errorf("%w: %w", errTaken, err)
	} else if err != nil {
		return err
	}
	defer folder.Close()
	// A test that has already lost a file needn't be left in the board's folder.
	if !holds(folder, within, files) {
		return errTaken
	}
	rename := func() error { return renameNew(incoming, target) }
	if err := syncAfter(rename, filepath.Dir(target), f.path); err != nil {
		return err
	}
	// A file that's there now has stood under its own name. One that's missing may never have.
	if !holds(folder, within, files) {
		return errTaken
	}
	return nil
}

// writeIncoming puts the files on the disk at `within`, and returns the incoming folder, open.
func writeIncoming(files []testFile, incoming string, within string) (*os.File, error) {
	test := filepath.Join(incoming, within)
	if err := os.MkdirAll(test, 0o777); err != nil {
		return nil, err
	}
	err := syncAfter(func() error {
		for _, file := range files {
			if err := writeFile(filepath.Join(test, file.name), file.text); err != nil {
				return err
			}
		}
		return nil
	}, test, incoming)
	if err != nil {
		return nil, err
	}
	return os.Open(incoming)
}

// fileSingly makes the folders, and puts the files in the last. A file has no name until it's whole and
// gets its own, so nothing can take it early.
func (f *Folder) fileSingly(files []testFile, folders ...string) error {
	var unnamed []*os.File
	for _, file := range files {
		written, err := os.OpenFile(f.path, os.O_WRONLY|oTmpfile, 0o666)
		if err != nil {
			return err
		}
		defer written.Close()
		if err := writeSynced(written, file.text); err != nil {
			return err
		}
		unnamed = append(unnamed, written)
	}

	for _, folder := range folders {
		if err := os.Mkdir(folder, 0o777); err != nil {
			return err
		}
	}
	test := folders[len(folders)-1]
	return syncAfter(func() error {
		for i, file := range files {
			if err := link(unnamed[i], filepath.Join(test, file.name)); err != nil {
				return err
			}
		}
		// Each file's count of names has changed too.
		return errors.Join(unnamed[0].Sync(), unnamed[1].Sync())
	}, test, filepath.Dir(test), f.path)
}
