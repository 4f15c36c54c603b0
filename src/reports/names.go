// What filed tests are called.

package reports

import (
	"io/fs"
	"strconv"
	"strings"
)

type testFile struct{ name, text string }

// folderName escapes a serial number, so that each has its own folder directly inside the reports
// folder. It escapes no more than that takes, since rework looks for the serial as it's written.
func folderName(serial string) string {
	name := strings.NewReplacer("/", "%2F", "%", "%25").Replace(serial)
	if rest, isHidden := strings.CutPrefix(name, "."); isHidden {
		return "%2E" + rest
	}
	return name
}

func lastNumber(tests []fs.DirEntry) int {
	last := 0
	for _, test := range tests {
		if number, err := strconv.Atoi(test.Name()); err == nil {
			last = max(last, number)
		}
	}
	return last
}
