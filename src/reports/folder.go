// Package reports files each test of a board as SERIAL/N/scans.txt and SERIAL/N/report.txt, where N
// counts that board's tests from 1.
package reports

import (
	"errors"
	"os"
	"path/filepath"
	"syscall"
)

// Folder is the reports folder, which one shift holds at a time.
type Folder struct {
	path           string
	lock           *os.File
	maxFileBytes   int
	maxFolderBytes int
	usedBytes      int

	// The last try that failed lost a file to a job. This picks the way of filing (filing.go).
	filesAreTaken bool
}

// Open locks the folder, since a second filer would make the count of its space wrong.
func Open(path string, maxFileBytes int, maxFolderBytes int) (*Folder, error) {
	// Links are followed just once, so the folder that's locked and counted is the one that's written.
	path, err := filepath.EvalSymlinks(path)
	if err != nil {
		return nil, err
	}
	lock, err := os.Open(path)
	if err != nil {
		return nil, err
	}
	f := &Folder{path: path, lock: lock, maxFileBytes: maxFileBytes, maxFolderBytes: maxFolderBytes}
	if err := f.takeOver(); err != nil {
		return nil, errors.Join(err, f.Close())
	}
	return f, nil
}

func (f *Folder) takeOver() error {
	err := syscall.Flock(int(f.lock.Fd()), syscall.LOCK_EX|syscall.LOCK_NB)
	if errors.Is(err, syscall.EWOULDBLOCK) {
		return errors.New("another shift is filing there")
	}
	if err != nil {
		return err
	}
	// A shift that was killed may have left half a test.
	if err := errors.Join(retestDraft.clear(f.path), newBoardDraft.clear(f.path)); err != nil {
		return err
	}
	return f.measure()
}

// Close unlocks the folder. Everything that was filed is already on the disk.
func (f *Folder) Close() error {
	return f.lock.Close()
}
