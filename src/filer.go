// The Go side of filer.stet. It files each test of a board as SERIAL/N/scans.txt and
// SERIAL/N/report.txt, where N counts that board's tests from 1.
package main

import (
	"context"
	"errors"
	"fmt"
	"io/fs"
	"os"
	"os/signal"
	"path/filepath"
	"slices"
	"strconv"
	"strings"
	"syscall"
)

// A test is written here, and then renamed into place whole. No serial's folder starts with a dot.
const incomingName = ".incoming"

// A new board's folder is written here with its first test in it, so it can't be moved away empty.
const incomingBoardName = ".incoming-board"

// All that a half-written test can consist of, and the type of each. Nothing else is ever removed.
var halfWritten = map[string]fs.FileMode{
	incomingName:                 fs.ModeDir,
	incomingName + "/scans.txt":  0,
	incomingName + "/report.txt": 0,

	incomingBoardName:                   fs.ModeDir,
	incomingBoardName + "/1":            fs.ModeDir,
	incomingBoardName + "/1/scans.txt":  0,
	incomingBoardName + "/1/report.txt": 0,
}

// An error that lasts for this many tries isn't put down to reports being moved.
const maxTries = 100

// Small files and folders take far more of a disk than their bytes, so space is counted in blocks.
const blockBytes = 4096

// A write past the system's limit on file size then fails like any other, and doesn't kill the filer.
func init() {
	signal.Ignore(syscall.SIGXFSZ)
}

// Filer holds the reports folder for a shift.
type Filer struct {
	folder         string
	lock           *os.File
	maxFileBytes   int
	maxFolderBytes int
	usedBytes      int
}

// FilerOpen locks the folder, since a second filer would make the count of its space wrong.
func FilerOpen(path string, maxFileBytes Int, maxFolderBytes Int) (*Filer, error) {
	// Links are followed just once, so the folder that's locked and counted is the one that's written.
	folder, err := filepath.EvalSymlinks(rawPath(path))
	if err != nil {
		return nil, err
	}
	lock, err := os.Open(folder)
	if err != nil {
		return nil, err
	}
	f := &Filer{folder: folder, lock: lock, maxFileBytes: maxFileBytes, maxFolderBytes: maxFolderBytes}
	if err := f.takeOver(); err != nil {
		return nil, errors.Join(err, f.Close())
	}
	return f, nil
}

// rawPath gives a path its own bytes back. Stet passes it as text, in which a byte that isn't UTF-8
// is the character U+10FE00 plus that byte (`stet doc system.decode_file_name`).
func rawPath(text string) string {
	var path strings.Builder
	for _, char := range text {
		if 0x10FE80 <= char && char <= 0x10FEFF {
			path.WriteByte(byte(char - 0x10FE00))
		} else {
			path.WriteRune(char)
		}
	}
	return path.String()
}

func (f *Filer) takeOver() error {
	err := syscall.Flock(int(f.lock.Fd()), syscall.LOCK_EX|syscall.LOCK_NB)
	if errors.Is(err, syscall.EWOULDBLOCK) {
		return errors.New("another shift is filing there")
	}
	if err != nil {
		return err
	}
	// A shift that was killed may have left half a test.
	if err := errors.Join(f.clear(incomingName), f.clear(incomingBoardName)); err != nil {
		return err
	}
	return f.measure()
}

// clear removes a half-written test. If anything else is under that name, it removes nothing.
func (f *Filer) clear(name string) error {
	var ours []string
	var other string
	err := filepath.WalkDir(filepath.Join(f.folder, name), func(path string, entry fs.DirEntry, err error) error {
		if err != nil {
			return unlessGone(path, err)
		}
		within, err := filepath.Rel(f.folder, path)
		if kind, isOurs := halfWritten[within]; isOurs && kind == entry.Type() {
			ours = append(ours, path)
		} else {
			other = path
		}
		return err
	})
	if other != "" {
		return fmt.Errorf("%s is in the way, as a shift keeps %s for itself", other, name)
	}
	for i := len(ours) - 1; i >= 0 && err == nil; i-- {
		err = unlessGone(ours[i], os.Remove(ours[i]))
	}
	return err
}

// unlessGone drops an error about something that's no longer there, since it may be moved at any time.
func unlessGone(path string, err error) error {
	if err != nil && isGone(path) {
		return nil
	}
	return err
}

func isGone(path string) bool {
	_, err := os.Lstat(path)
	return errors.Is(err, fs.ErrNotExist)
}

// Close unlocks the folder. Everything that was filed is already on the disk.
func (f *Filer) Close() error {
	return f.lock.Close()
}

// File files one test of a board, and returns its folder within the reports folder.
func (f *Filer) File(_ context.Context, serial string, scans string, report string) (string, error) {
	if serial == "" {
		return "", errors.New("the serial number is empty")
	}
	if size := max(len(scans), len(report)); size > f.maxFileBytes {
		return "", fmt.Errorf("a file of %d bytes is over the limit of %d", size, f.maxFileBytes)
	}

	name := folderName(serial)
	for try := 1; ; try++ {
		number, err := f.tryFile(filepath.Join(f.folder, name), scans, report)
		if err == nil {
			return name + "/" + number, nil
		}
		if !mayBeAMove(err) || try == maxTries {
			return "", err
		}
	}
}

// What's moved out of the reports folder also leaves the sandbox, so a call on its way there is denied.
func mayBeAMove(err error) bool {
	return errors.Is(err, fs.ErrNotExist) || errors.Is(err, fs.ErrPermission) || errors.Is(err, syscall.EXDEV)
}

// tryFile files a test in the board's folder as it is now, and returns the test's number.
func (f *Filer) tryFile(boardFolder string, scans string, report string) (string, error) {
	earlier, err := os.ReadDir(boardFolder)
	isNew := errors.Is(err, fs.ErrNotExist)
	if err != nil && !isNew {
		return "", err
	}
	number := strconv.Itoa(lastNumber(earlier) + 1)
	needed := blockBytes + spaceFor(len(scans)) + spaceFor(len(report))
	if isNew {
		number, needed = "1", needed+blockBytes
	}
	if err := f.reserve(needed); err != nil {
		return "", err
	}

	if isNew {
		return number, f.fileWhole(incomingBoardName, number, boardFolder, scans, report)
	}
	return number, f.fileWhole(incomingName, ".", filepath.Join(boardFolder, number), scans, report)
}

// fileWhole makes the named folder with the test at `within`, and then renames that folder to target.
func (f *Filer) fileWhole(name string, within string, target string, scans string, report string) error {
	incoming := filepath.Join(f.folder, name)
	if err := os.Mkdir(incoming, 0o777); err != nil {
		return err
	}
	test := filepath.Join(incoming, within)
	err := writeTest(test, scans, report)
	if err == nil && test != incoming {
		err = syncFolder(incoming)
	}
	if err == nil {
		changed := slices.Compact([]string{filepath.Dir(target), f.folder})
		err = syncAfter(func() error { return renameNew(incoming, target) }, changed...)
	}
	if err != nil {
		return errors.Join(err, f.clear(name))
	}
	return nil
}

// folderName escapes a serial number, so that each has its own folder directly inside the reports
// folder. It escapes no more than that takes, since rework looks for the serial as it's written.
func folderName(serial string) string {
	name := strings.NewReplacer("/", "%2F", "%", "%25").Replace(serial)
	if rest, isHidden := strings.CutPrefix(name, "."); isHidden {
		return "%2E" + rest
	}
	return name
}

func lastNumber(tests []fs.DirEntry) int {
	last := 0
	for _, test := range tests {
		if number, err := strconv.Atoi(test.Name()); err == nil {
			last = max(last, number)
		}
	}
	return last
}

func spaceFor(size int) int {
	return (size + blockBytes - 1) / blockBytes * blockBytes
}

func (f *Filer) reserve(needed int) error {
	// Someone may have moved old reports away since the last count.
	if needed > f.maxFolderBytes-f.usedBytes {
		if err := f.measure(); err != nil {
			return err
		}
	}
	if needed > f.maxFolderBytes-f.usedBytes {
		return fmt.Errorf("the reports folder is full: %d of its %d bytes are used, and this board needs %d",
			f.usedBytes, f.maxFolderBytes, needed)
	}
	f.usedBytes += needed
	return nil
}

// measure counts the space that everything in the folder takes.
func (f *Filer) measure() error {
	used := 0
	err := filepath.WalkDir(f.folder, func(path string, entry fs.DirEntry, err error) error {
		var info fs.FileInfo
		if err == nil {
			info, err = entry.Info()
		}
		switch {
		case path == f.folder:
			return err
		case errors.Is(err, fs.ErrNotExist): // It was moved away during the count.
		case err != nil:
			return unlessGone(path, err)
		case info.IsDir():
			used += blockBytes
		default:
			used += spaceFor(int(info.Size()))
		}
		return nil
	})
	if err == nil {
		f.usedBytes = used
	}
	return err
}

func writeTest(folder string, scans string, report string) error {
	if err := os.MkdirAll(folder, 0o777); err != nil {
		return err
	}
	if err := writeFile(filepath.Join(folder, "scans.txt"), scans); err != nil {
		return err
	}
	if err := writeFile(filepath.Join(folder, "report.txt"), report); err != nil {
		return err
	}
	return syncFolder(folder)
}

// renameNew can't overwrite an earlier test, since a rename never replaces a folder with files.
func renameNew(from string, to string) error {
	if _, err := os.Lstat(to); err == nil {
		return &os.LinkError{Op: "rename", Old: from, New: to, Err: syscall.EEXIST}
	}
	return os.Rename(from, to)
}

// syncAfter makes a change in some folders, and syncs them. It opens them first, since they may be
// moved away as soon as the change is made.
func syncAfter(change func() error, paths ...string) error {
	if len(paths) == 0 {
		return change()
	}
	folder, err := os.Open(paths[0])
	if err != nil {
		return err
	}
	defer folder.Close()
	if err := syncAfter(change, paths[1:]...); err != nil {
		return err
	}
	return folder.Sync()
}

func writeFile(path string, text string) error {
	file, err := os.OpenFile(path, os.O_WRONLY|os.O_CREATE|os.O_EXCL, 0o666)
	if err != nil {
		return err
	}
	_, err = file.WriteString(text)
	return errors.Join(err, file.Sync(), file.Close())
}

func syncFolder(path string) error {
	folder, err := os.Open(path)
	if err != nil {
		return err
	}
	return errors.Join(folder.Sync(), folder.Close())
}
