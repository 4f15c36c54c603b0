// Calls on files and folders, any of which may be moved away at any moment.

package reports

import (
	"errors"
	"fmt"
	"io/fs"
	"os"
	"slices"
	"syscall"
	"unsafe"
)

// These are Linux's, and Go's syscall package lacks them.
const (
	oTmpfile        = 0x400000 | syscall.O_DIRECTORY
	atFdcwd         = -100
	atSymlinkFollow = 0x400
)

// unlessGone drops an error about something that's no longer there, since it may be moved at any time.
func unlessGone(path string, err error) error {
	if _, now := os.Lstat(path); errors.Is(now, fs.ErrNotExist) {
		return nil
	}
	return err
}

func existsIn(folder *os.File, path string) bool {
	return syscall.Faccessat(int(folder.Fd()), path, syscall.F_OK, 0) == nil
}

// createUnnamed makes a file on the folder's disk that no folder lists.
func createUnnamed(folder string) (*os.File, error) {
	return os.OpenFile(folder, os.O_WRONLY|oTmpfile, 0o666)
}

// link gives an unnamed file a name that's free. Go has no linkat of its own.
func link(unnamed *os.File, path string) error {
	from, to := []byte(fmt.Sprintf("/proc/self/fd/%d\x00", unnamed.Fd())), []byte(path+"\x00")
	cwd := atFdcwd
	_, _, errno := syscall.Syscall6(syscall.SYS_LINKAT,
		uintptr(cwd), uintptr(unsafe.Pointer(&from[0])),
		uintptr(cwd), uintptr(unsafe.Pointer(&to[0])), atSymlinkFollow, 0)
	if errno != 0 {
		return &fs.PathError{Op: "link", Path: path, Err: errno}
	}
	return nil
}

// renameNew can't overwrite an earlier test, since a rename never replaces a folder with files.
func renameNew(from string, to string) error {
	if _, err := os.Lstat(to); err == nil {
		return &os.LinkError{Op: "rename", Old: from, New: to, Err: syscall.EEXIST}
	}
	return os.Rename(from, to)
}

// syncAfter makes a change in some folders, and syncs them. It opens them first, since they may be
// moved away as soon as the change is made.
func syncAfter(change func() error, paths ...string) error {
	if len(paths) == 0 {
		return change()
	}
	if slices.Contains(paths[1:], paths[0]) {
		return syncAfter(change, paths[1:]...)
	}
	folder, err := os.Open(paths[0])
	if err != nil {
		return err
	}
	defer folder.Close()
	if err := syncAfter(change, paths[1:]...); err != nil {
		return err
	}
	return folder.Sync()
}

func writeNew(path string, text string) error {
	file, err := os.OpenFile(path, os.O_WRONLY|os.O_CREATE|os.O_EXCL, 0o666)
	if err != nil {
		return err
	}
	return errors.Join(writeSynced(file, text), file.Close())
}

func writeSynced(file *os.File, text string) error {
	_, err := file.WriteString(text)
	return errors.Join(err, file.Sync())
}
