// The Go side of filer.stet. It hands each call on to the package in reports/.
package main

import (
	"context"
	"os/signal"
	"strings"
	"syscall"

	"matrix-short-finder/src/reports"
)

// A write past the system's limit on file size then fails like any other, and doesn't kill the filer.
func init() {
	signal.Ignore(syscall.SIGXFSZ)
}

// Filer holds the reports folder for a shift.
type Filer struct{ folder *reports.Folder }

func FilerOpen(path string, maxFileBytes Int, maxFolderBytes Int) (*Filer, error) {
	folder, err := reports.Open(rawPath(path), maxFileBytes, maxFolderBytes)
	if err != nil {
		return nil, err
	}
	return &Filer{folder}, nil
}

func (f *Filer) File(_ context.Context, serial string, scans string, report string) (string, error) {
	return f.folder.File(serial, scans, report)
}

func (f *Filer) Close() error {
	return f.folder.Close()
}

// rawPath gives a path its own bytes back. Stet passes it as text, in which a byte that isn't UTF-8
// is the character U+10FE00 plus that byte (`stet doc system.decode_file_name`).
func rawPath(text string) string {
	var path strings.Builder
	for _, char := range text {
		if 0x10FE80 <= char && char <= 0x10FEFF {
			path.WriteByte(byte(char - 0x10FE00))
		} else {
			path.WriteRune(char)
		}
	}
	return path.String()
}
