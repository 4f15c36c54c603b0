# Notes

## Rules that must always hold

1. A scan is judged by its own bit rows and the key that was pressed, and nothing else. One that
   shows exactly the pressed key, or nothing when idle, is never called a fault.
2. A bad board never passes. Every key that it has is pressed and judged, optional or not, and it passes
   only if every scan was right.
3. Rework is never sent after a fault that the scans don't show. Every fault names a row or a column
   that shows it, by its number or by the label of a key on it. A trace is never said to be broken at a
   place beyond which a key on that branch read when pressed.
4. Rework is told of every fault that the scans do show, unless the report says that it was cut.
5. No board leaves the fixture, released or for rework, until its report is filed, even while reports
   are being moved away. Its whole report and scans must each have stood under their own names in SERIAL/N.
6. No filed report is larger than the limit, and one that has been cut says so.
7. The reports folder never grows past its limit.
8. A shift never deletes or overwrites a filed report, or a file of the owner's.
9. A map decides only whether a board gets a verdict, and never which one. A board gets none if it lacks a
   required key, or has one that the map doesn't. It's never stopped or failed just for lacking an optional key.
10. Explaining a board's uncut scans gives the same faults as its shift did with that map.

## Other rules

### Faults

- A key that reads in either idle scan is a stuck switch, so one that sticks once it's pressed is named too.
- One scan is enough to name a short. Traces that read as one are one fault, since a scan can't say which
  pairs of them really touch.
- A row that touches a column where the board has no key is reported as "unexplained". A key that the board
  lacks is never named in a fault.
- Without a map, two or more silent keys on one trace are blamed on that trace, and a wholly dead
  trace is blamed first. A key that one blamed trace explains doesn't count toward another's two. Any
  other silent key is an open at that key.
- With a map, the branch whose silent end has the most keys not yet explained is blamed first, and the earlier
  line of the map on a tie. Breaks are reported in that order, each with all of the keys beyond it. The
  other silent keys follow, by row and then column.

### Maps and `--explain`

- A map is UTF-8, except in its comments, and may begin with a byte-order mark. Spaces and tabs around
  its words don't matter, even before a #. A line may have no labels. Labels differ by case, and may
  hold a # or a colon. Of several mistakes, only one is named.
- `--explain` takes only what a shift writes, byte for byte: no CRLF, no key pressed twice, and nothing
  out of order. A scan may read at any crossing, since the file doesn't give the board's size. The size
  options are accepted with it, and do nothing.
- `--explain` refuses scans that press no key, even if every key of the map is optional.

### The fixture

- The fixture has 30 seconds for each request but `NEXT`. If it fails during a test, nothing is filed
  for that board and it gets no verdict.
- A serial number is one word of printable characters.

### The reports folder

- The folder is made if it's missing, even if the options or the map are then refused. One whose path
  has a newline isn't, if the command line can't be parsed or the map's file can't be read.
- Only one shift at a time can file in a folder. Links in its path are followed once, when the shift
  starts. If its path has a newline, the shift goes on filing in it even if it's moved.
- Its space is counted in 4 KiB blocks, with one for each folder inside it. Moving old reports away makes
  room at once.
- No shift starts if part of the folder can't be read, and so can't be counted. On a disk of its own
  that has a lost+found, use a folder below the top.
- A test's number is one more than the highest in its board's folder, so it starts again from 1 once
  that folder has been moved away. If it's moved just as a retest is filed, that goes in a new folder.
- A filing that finds something missing or is denied is tried again, since that's how a move looks.
  The shift stops after 100 tries for one board, and at once for an error such as a full disk.
- A test's two files appear together, until a job takes one as it's being filed. The shift then files that
  test again under the next number, and from there on puts the scans in place just before the report. It
  goes back to filing them together if a folder is moved from under it.
