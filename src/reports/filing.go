// Filing a test while a job may be moving files or folders away. There are two ways to do it, and
// each is safe against the kind of job that can upset the other:
//
//   - fileTogether renames a finished draft into place. Neither a job that moves folders nor a kill
//     can split the test. But a job that moves files can take one from the draft.
//   - fileSingly names each file only once it's finished, so a job that moves files can't take one
//     early. But a job that moves folders, or a kill, can come between the two files.
//
// A try that's upset fails, and the next one goes the way that's safe against what upset it.

package reports

import (
	"errors"
	"fmt"
	"io/fs"
	"os"
	"path/filepath"
	"syscall"
)

// An error that lasts for this many tries isn't put down to reports being moved.
const maxTries = 100

var errTaken = errors.New("its files were moved away as they were being filed")

// File files one test of a board, and returns its folder within the reports folder.
func (f *Folder) File(serial string, scans string, report string) (string, error) {
	if serial == "" {
		return "", errors.New("the serial number is empty")
	}
	if size := max(len(scans), len(report)); size > f.maxFileBytes {
		return "", fmt.Errorf("a file of %d bytes is over the limit of %d", size, f.maxFileBytes)
	}

	name := folderName(serial)
	for try := 1; ; try++ {
		number, err := f.tryFile(texts{scans, report}, filepath.Join(f.path, name))
		if err == nil {
			return name + "/" + number, nil
		}
		f.filesAreTaken = errors.Is(err, errTaken)
		// Some disks have no unnamed files, and there a test's files can only be filed together.
		isWorthRetrying := f.filesAreTaken || mayBeAMove(err) || errors.Is(err, errors.ErrUnsupported)
		if !isWorthRetrying || try == maxTries {
			return "", err
		}
	}
}

// What's moved out of the reports folder also leaves the sandbox, so a call on its way there is denied.
func mayBeAMove(err error) bool {
	return errors.Is(err, fs.ErrNotExist) || errors.Is(err, fs.ErrPermission) || errors.Is(err, syscall.EXDEV)
}

// tryFile files a test in the board's folder as it is now, and returns the test's number.
func (f *Folder) tryFile(test texts, boardFolder string) (string, error) {
	to, err := nextSlot(boardFolder)
	if err != nil {
		return "", err
	}
	if err := f.reserve(spaceForTest(test, to)); err != nil {
		return "", err
	}
	if f.filesAreTaken {
		return to.number, f.fileSingly(test, to)
	}
	return to.number, f.fileTogether(test, to)
}

func (f *Folder) fileTogether(test texts, to slot) (err error) {
	draft := draftFor(to)
	if err := os.Mkdir(draft.path(f.path), 0o777); err != nil {
		return err
	}
	defer func() {
		if err != nil {
			err = errors.Join(err, draft.clear(f.path))
		}
	}()

	written, err := draft.write(f.path, test)
	if mayBeAMove(err) {
		return fmt.Errorf("%w: %w", errTaken, err)
	} else if err != nil {
		return err
	}
	defer written.Close()
	// A test that has already lost a file needn't be left in the board's folder.
	if !draft.isComplete(written) {
		return errTaken
	}
	newFolder := to.newFolders()[0]
	rename := func() error { return renameNew(draft.path(f.path), newFolder) }
	if err := syncAfter(rename, filepath.Dir(newFolder), f.path); err != nil {
		return err
	}
	// A file that's there now has stood under its own name. One that's missing may never have.
	if !draft.isComplete(written) {
		return errTaken
	}
	return nil
}

func (f *Folder) fileSingly(test texts, to slot) error {
	var unnamed []*os.File
	for _, text := range test {
		file, err := createUnnamed(f.path)
		if err != nil {
			return err
		}
		defer file.Close()
		if err := writeSynced(file, text); err != nil {
			return err
		}
		unnamed = append(unnamed, file)
	}

	for _, folder := range to.newFolders() {
		if err := os.Mkdir(folder, 0o777); err != nil {
			return err
		}
	}
	return syncAfter(func() (err error) {
		for i, file := range unnamed {
			if err := link(file, filepath.Join(to.testFolder(), fileNames[i])); err != nil {
				return err
			}
		}
		// Each file's count of names has changed too.
		for _, file := range unnamed {
			err = errors.Join(err, file.Sync())
		}
		return err
	}, to.testFolder(), to.boardFolder, f.path)
}
