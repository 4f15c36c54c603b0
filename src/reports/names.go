// What a test's files and folders are called.

package reports

import (
	"errors"
	"io/fs"
	"os"
	"path/filepath"
	"strconv"
	"strings"
)

// The files of a test, in the order that they're written.
var fileNames = [...]string{"scans.txt", "report.txt"}

// texts has what goes in each of fileNames.
type texts [len(fileNames)]string

const firstNumber = "1"

// A slot is the folder SERIAL/N where a test is about to be filed.
type slot struct {
	boardFolder string // The path of SERIAL.
	number      string
	isNewBoard  bool // SERIAL isn't there yet.
}

// nextSlot looks at the board's folder as it is now.
func nextSlot(boardFolder string) (slot, error) {
	earlier, err := os.ReadDir(boardFolder)
	if errors.Is(err, fs.ErrNotExist) {
		return slot{boardFolder: boardFolder, number: firstNumber, isNewBoard: true}, nil
	}
	if err != nil {
		return slot{}, err
	}
	return slot{boardFolder: boardFolder, number: strconv.Itoa(lastNumber(earlier) + 1)}, nil
}

func (s slot) testFolder() string {
	return filepath.Join(s.boardFolder, s.number)
}

// newFolders lists the folders that filing here adds, the outer one first.
func (s slot) newFolders() []string {
	if s.isNewBoard {
		return []string{s.boardFolder, s.testFolder()}
	}
	return []string{s.testFolder()}
}

func lastNumber(tests []fs.DirEntry) int {
	last := 0
	for _, test := range tests {
		if number, err := strconv.Atoi(test.Name()); err == nil {
			last = max(last, number)
		}
	}
	return last
}

// folderName escapes a serial number, so that each has its own folder directly inside the reports
// folder. It escapes no more than that takes, since rework looks for the serial as it's written.
func folderName(serial string) string {
	name := strings.NewReplacer("/", "%2F", "%", "%25").Replace(serial)
	if rest, isHidden := strings.CutPrefix(name, "."); isHidden {
		return "%2E" + rest
	}
	return name
}
