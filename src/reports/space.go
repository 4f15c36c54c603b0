// Keeping the reports folder within its limit.

package reports

import (
	"errors"
	"fmt"
	"io/fs"
	"path/filepath"
)

// Small files and folders take far more of a disk than their bytes, so space is counted in blocks.
const blockBytes = 4096

func spaceFor(size int) int {
	return (size + blockBytes - 1) / blockBytes * blockBytes
}

func spaceForTest(test texts, to slot) int {
	space := len(to.newFolders()) * blockBytes
	for _, text := range test {
		space += spaceFor(len(text))
	}
	return space
}

func (f *Folder) reserve(needed int) error {
	// Someone may have moved old reports away since the last count.
	if needed > f.maxFolderBytes-f.usedBytes {
		if err := f.measure(); err != nil {
			return err
		}
	}
	if needed > f.maxFolderBytes-f.usedBytes {
		return fmt.Errorf("the reports folder is full: %d of its %d bytes are used, and this board needs %d",
			f.usedBytes, f.maxFolderBytes, needed)
	}
	f.usedBytes += needed
	return nil
}

// measure counts the space that everything in the folder takes.
func (f *Folder) measure() error {
	used := 0
	err := filepath.WalkDir(f.path, func(path string, entry fs.DirEntry, err error) error {
		var info fs.FileInfo
		if err == nil {
			info, err = entry.Info()
		}
		switch {
		case path == f.path:
			return err
		case errors.Is(err, fs.ErrNotExist): // It was moved away during the count.
		case err != nil:
			return unlessGone(path, err)
		case info.IsDir():
			used += blockBytes
		default:
			used += spaceFor(int(info.Size()))
		}
		return nil
	})
	if err == nil {
		f.usedBytes = used
	}
	return err
}
