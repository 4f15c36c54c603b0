// The Go side of filer.stet. It files each test of a board as SERIAL/N/scans.txt and
// SERIAL/N/report.txt, where N counts that board's tests from 1.
package main

import (
	"context"
	"errors"
	"fmt"
	"io/fs"
	"os"
	"os/signal"
	"path/filepath"
	"slices"
	"strconv"
	"strings"
	"syscall"
	"unsafe"
)

// A test is written here, and then renamed into place whole. No serial's folder starts with a dot.
const incomingName = ".incoming"

// A new board's folder is written here with its first test in it, so it can't be moved away empty.
const incomingBoardName = ".incoming-board"

// All that a half-written test can consist of, and the type of each. Nothing else is ever removed.
var halfWritten = map[string]fs.FileMode{
	incomingName:                 fs.ModeDir,
	incomingName + "/scans.txt":  0,
	incomingName + "/report.txt": 0,

	incomingBoardName:                   fs.ModeDir,
	incomingBoardName + "/1":            fs.ModeDir,
	incomingBoardName + "/1/scans.txt":  0,
	incomingBoardName + "/1/report.txt": 0,
}

// An error that lasts for this many tries isn't put down to reports being moved.
const maxTries = 100

// Small files and folders take far more of a disk than their bytes, so space is counted in blocks.
const blockBytes = 4096

// These are Linux's, and Go's syscall package lacks them.
const (
	oTmpfile        = 0x400000 | syscall.O_DIRECTORY
	atFdcwd         = -100
	atSymlinkFollow = 0x400
)

// A write past the system's limit on file size then fails like any other, and doesn't kill the filer.
func init() {
	signal.Ignore(syscall.SIGXFSZ)
}

// Filer holds the reports folder for a shift.
type Filer struct {
	folder         string
	lock           *os.File
	maxFileBytes   int
	maxFolderBytes int
	usedBytes      int

	// A job that moves folders can't split a test that's filed whole, and one that moves files can't
	// take one early if they're filed singly. So the last try that was upset picks which way is used.
	filesAreTaken bool
}

type testFile struct{ name, text string }

var errTaken = errors.New("its files were moved away as they were being filed")

// FilerOpen locks the folder, since a second filer would make the count of its space wrong.
func FilerOpen(path string, maxFileBytes Int, maxFolderBytes Int) (*Filer, error) {
	// Links are followed just once, so the folder that's locked and counted is the one that's written.
	folder, err := filepath.EvalSymlinks(rawPath(path))
	if err != nil {
		return nil, err
	}
	lock, err := os.Open(folder)
	if err != nil {
		return nil, err
	}
	f := &Filer{folder: folder, lock: lock, maxFileBytes: maxFileBytes, maxFolderBytes: maxFolderBytes}
	if err := f.takeOver(); err != nil {
		return nil, errors.Join(err, f.Close())
	}
	return f, nil
}

// rawPath gives a path its own bytes back. Stet passes it as text, in which a byte that isn't UTF-8
// is the character U+10FE00 plus that byte (`stet doc system.decode_file_name`).
func rawPath(text string) string {
	var path strings.Builder
	for _, char := range text {
		if 0x10FE80 <= char && char <= 0x10FEFF {
			path.WriteByte(byte(char - 0x10FE00))
		} else {
			path.WriteRune(char)
		}
	}
	return path.String()
}

func (f *Filer) takeOver() error {
	err := syscall.Flock(int(f.lock.Fd()), syscall.LOCK_EX|syscall.LOCK_NB)
	if errors.Is(err, syscall.EWOULDBLOCK) {
		return errors.New("another shift is filing there")
	}
	if err != nil {
		return err
	}
	// A shift that was killed may have left half a test.
	if err := errors.Join(f.clear(incomingName), f.clear(incomingBoardName)); err != nil {
		return err
	}
	return f.measure()
}

// clear removes a half-written test. If anything else is under that name, it removes nothing.
func (f *Filer) clear(name string) error {
	var ours []string
	var other string
	err := filepath.WalkDir(filepath.Join(f.folder, name), func(path string, entry fs.DirEntry, err error) error {
		if err != nil {
			return unlessGone(path, err)
		}
		within, err := filepath.Rel(f.folder, path)
		if kind, isOurs := halfWritten[within]; isOurs && kind == entry.Type() {
			ours = append(ours, path)
		} else {
			other = path
		}
		return err
	})
	if other != "" {
		return fmt.Errorf("%s is in the way, as a shift keeps %s for itself", other, name)
	}
	for i := len(ours) - 1; i >= 0 && err == nil; i-- {
		err = unlessGone(ours[i], os.Remove(ours[i]))
	}
	return err
}

// unlessGone drops an error about something that's no longer there, since it may be moved at any time.
func unlessGone(path string, err error) error {
	if _, now := os.Lstat(path); errors.Is(now, fs.ErrNotExist) {
		return nil
	}
	return err
}

// Close unlocks the folder. Everything that was filed is already on the disk.
func (f *Filer) Close() error {
	return f.lock.Close()
}

// File files one test of a board, and returns its folder within the reports folder.
func (f *Filer) File(_ context.Context, serial string, scans string, report string) (string, error) {
	if serial == "" {
		return "", errors.New("the serial number is empty")
	}
	if size := max(len(scans), len(report)); size > f.maxFileBytes {
		return "", fmt.Errorf("a file of %d bytes is over the limit of %d", size, f.maxFileBytes)
	}

	name := folderName(serial)
	files := []testFile{{"scans.txt", scans}, {"report.txt", report}}
	for try := 1; ; try++ {
		number, err := f.tryFile(files, filepath.Join(f.folder, name))
		if err == nil {
			return name + "/" + number, nil
		}
		f.filesAreTaken = errors.Is(err, errTaken)
		// Some disks have no unnamed files, and there a test can only be filed whole.
		isWorthRetrying := f.filesAreTaken || mayBeAMove(err) || errors.Is(err, errors.ErrUnsupported)
		if !isWorthRetrying || try == maxTries {
			return "", err
		}
	}
}

// What's moved out of the reports folder also leaves the sandbox, so a call on its way there is denied.
func mayBeAMove(err error) bool {
	return errors.Is(err, fs.ErrNotExist) || errors.Is(err, fs.ErrPermission) || errors.Is(err, syscall.EXDEV)
}

// tryFile files a test in the board's folder as it is now, and returns the test's number.
func (f *Filer) tryFile(files []testFile, boardFolder string) (string, error) {
	earlier, err := os.ReadDir(boardFolder)
	isNew := errors.Is(err, fs.ErrNotExist)
	if err != nil && !isNew {
		return "", err
	}
	number := strconv.Itoa(lastNumber(earlier) + 1)
	needed := blockBytes
	for _, file := range files {
		needed += spaceFor(len(file.text))
	}
	if isNew {
		number, needed = "1", needed+blockBytes
	}
	if err := f.reserve(needed); err != nil {
		return "", err
	}

	test := filepath.Join(boardFolder, number)
	switch {
	case f.filesAreTaken && isNew:
		return number, f.fileSingly(files, boardFolder, test)
	case f.filesAreTaken:
		return number, f.fileSingly(files, test)
	case isNew:
		return number, f.fileWhole(files, incomingBoardName, number, boardFolder)
	default:
		return number, f.fileWhole(files, incomingName, ".", test)
	}
}

// fileWhole makes the named folder with the files at `within`, and then renames it to target.
func (f *Filer) fileWhole(files []testFile, name string, within string, target string) (err error) {
	incoming := filepath.Join(f.folder, name)
	if err := os.Mkdir(incoming, 0o777); err != nil {
		return err
	}
	defer func() {
		if err != nil {
			err = errors.Join(err, f.clear(name))
		}
	}()

	folder, err := writeIncoming(files, incoming, within)
	if mayBeAMove(err) {
		return fmt.Errorf("%w: %w", errTaken, err)
	} else if err != nil {
		return err
	}
	defer folder.Close()
	// A test that has already lost a file needn't be left in the board's folder.
	if !holds(folder, within, files) {
		return errTaken
	}
	rename := func() error { return renameNew(incoming, target) }
	if err := syncAfter(rename, filepath.Dir(target), f.folder); err != nil {
		return err
	}
	// A file that's there now has stood under its own name. One that's missing may never have.
	if !holds(folder, within, files) {
		return errTaken
	}
	return nil
}

// fileSingly makes the folders, and puts the files in the last. A file has no name until it's whole and
// gets its own, so nothing can take it early.
func (f *Filer) fileSingly(files []testFile, folders ...string) error {
	var unnamed []*os.File
	for _, file := range files {
		written, err := os.OpenFile(f.folder, os.O_WRONLY|oTmpfile, 0o666)
		if err != nil {
			return err
		}
		defer written.Close()
		if err := writeSynced(written, file.text); err != nil {
			return err
		}
		unnamed = append(unnamed, written)
	}

	for _, folder := range folders {
		if err := os.Mkdir(folder, 0o777); err != nil {
			return err
		}
	}
	test := folders[len(folders)-1]
	return syncAfter(func() error {
		for i, file := range files {
			if err := link(unnamed[i], filepath.Join(test, file.name)); err != nil {
				return err
			}
		}
		// Each file's count of names has changed too.
		return errors.Join(unnamed[0].Sync(), unnamed[1].Sync())
	}, test, filepath.Dir(test), f.folder)
}

// folderName escapes a serial number, so that each has its own folder directly inside the reports
// folder. It escapes no more than that takes, since rework looks for the serial as it's written.
func folderName(serial string) string {
	name := strings.NewReplacer("/", "%2F", "%", "%25").Replace(serial)
	if rest, isHidden := strings.CutPrefix(name, "."); isHidden {
		return "%2E" + rest
	}
	return name
}

func lastNumber(tests []fs.DirEntry) int {
	last := 0
	for _, test := range tests {
		if number, err := strconv.Atoi(test.Name()); err == nil {
			last = max(last, number)
		}
	}
	return last
}

func spaceFor(size int) int {
	return (size + blockBytes - 1) / blockBytes * blockBytes
}

func (f *Filer) reserve(needed int) error {
	// Someone may have moved old reports away since the last count.
	if needed > f.maxFolderBytes-f.usedBytes {
		if err := f.measure(); err != nil {
			return err
		}
	}
	if needed > f.maxFolderBytes-f.usedBytes {
		return fmt.Errorf("the reports folder is full: %d of its %d bytes are used, and this board needs %d",
			f.usedBytes, f.maxFolderBytes, needed)
	}
	f.usedBytes += needed
	return nil
}

// measure counts the space that everything in the folder takes.
func (f *Filer) measure() error {
	used := 0
	err := filepath.WalkDir(f.folder, func(path string, entry fs.DirEntry, err error) error {
		var info fs.FileInfo
		if err == nil {
			info, err = entry.Info()
		}
		switch {
		case path == f.folder:
			return err
		case errors.Is(err, fs.ErrNotExist): // It was moved away during the count.
		case err != nil:
			return unlessGone(path, err)
		case info.IsDir():
			used += blockBytes
		default:
			used += spaceFor(int(info.Size()))
		}
		return nil
	})
	if err == nil {
		f.usedBytes = used
	}
	return err
}

// writeIncoming puts the files on the disk at `within`, and returns the incoming folder, open.
func writeIncoming(files []testFile, incoming string, within string) (*os.File, error) {
	test := filepath.Join(incoming, within)
	if err := os.MkdirAll(test, 0o777); err != nil {
		return nil, err
	}
	err := syncAfter(func() error {
		for _, file := range files {
			if err := writeFile(filepath.Join(test, file.name), file.text); err != nil {
				return err
			}
		}
		return nil
	}, test, incoming)
	if err != nil {
		return nil, err
	}
	return os.Open(incoming)
}

// holds looks for the files in an open folder, wherever that has been moved to.
func holds(folder *os.File, within string, files []testFile) bool {
	return !slices.ContainsFunc(files, func(file testFile) bool {
		return syscall.Faccessat(int(folder.Fd()), filepath.Join(within, file.name), syscall.F_OK, 0) != nil
	})
}

// link gives an unnamed file a name that's free. Go has no linkat of its own.
func link(unnamed *os.File, path string) error {
	from, to := []byte(fmt.Sprintf("/proc/self/fd/%d\x00", unnamed.Fd())), []byte(path+"\x00")
	cwd := atFdcwd
	_, _, errno := syscall.Syscall6(syscall.SYS_LINKAT,
		uintptr(cwd), uintptr(unsafe.Pointer(&from[0])),
		uintptr(cwd), uintptr(unsafe.Pointer(&to[0])), atSymlinkFollow, 0)
	if errno != 0 {
		return &fs.PathError{Op: "link", Path: path, Err: errno}
	}
	return nil
}

// renameNew can't overwrite an earlier test, since a rename never replaces a folder with files.
func renameNew(from string, to string) error {
	if _, err := os.Lstat(to); err == nil {
		return &os.LinkError{Op: "rename", Old: from, New: to, Err: syscall.EEXIST}
	}
	return os.Rename(from, to)
}

// syncAfter makes a change in some folders, and syncs them. It opens them first, since they may be
// moved away as soon as the change is made.
func syncAfter(change func() error, paths ...string) error {
	if len(paths) == 0 {
		return change()
	}
	if slices.Contains(paths[1:], paths[0]) {
		return syncAfter(change, paths[1:]...)
	}
	folder, err := os.Open(paths[0])
	if err != nil {
		return err
	}
	defer folder.Close()
	if err := syncAfter(change, paths[1:]...); err != nil {
		return err
	}
	return folder.Sync()
}

func writeFile(path string, text string) error {
	file, err := os.OpenFile(path, os.O_WRONLY|os.O_CREATE|os.O_EXCL, 0o666)
	if err != nil {
		return err
	}
	return errors.Join(writeSynced(file, text), file.Close())
}

func writeSynced(file *os.File, text string) error {
	_, err := file.WriteString(text)
	return errors.Join(err, file.Sync())
}
