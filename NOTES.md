# Notes

## Open questions

- Can the job that moves files away skip `.incoming` and `.incoming-board`? If it can't, a move that
  the system holds up can very rarely take a filed report to the wrong place (README.md, Limits).
  Always filing a test's files one at a time would stop that, but a kill or a moved folder could then
  split a test. For now, they're filed together until a job is seen to take one.

## Rules that must always hold

1. A scan is judged by its own bit rows and the key that was pressed, and nothing else. One that
   shows exactly the pressed key, or nothing when idle, is never called a fault.
2. A bad board never passes: every key is pressed, and a board is released only if every scan was
   right.
3. Rework is never sent after a fault that the scans don't show. Every fault names a row or a column
   that shows it, by its number or by the label of a key on it.
4. Rework is told of every fault that the scans do show, unless the report says that it was cut.
5. No board leaves the fixture, released or for rework, until its report is filed, even while reports
   are being moved away. Its whole report and scans must each have stood under their own names in SERIAL/N.
6. No filed report is larger than the limit, and one that has been cut says so.
7. The reports folder never grows past its limit. A shift never deletes or overwrites a filed report,
   or a file of the owner's.
8. With a map, a trace is never said to be broken at a place beyond which a key on that branch read
   when pressed.
9. A map never changes the verdict of a board that it fits, and one that it doesn't fit gets none. So a
   board that lacks a required key, or has one that the map doesn't, gets no verdict.
10. Explaining a board's uncut scans gives the same faults as its shift did with that map.
11. An optional key that's on the board is pressed and judged like any other.
12. A board is never stopped or failed just for lacking an optional key.

## Other rules

- A board has two idle scans, before the first press and after the last. A key that reads in either
  is a stuck switch, so one that sticks once it's pressed is named too.
- What reads when idle isn't also counted as a short. So a short is hidden if every key on its traces
  reads when idle or is cut off. The board still fails, and the short shows after rework.
- Traces that read as one are one fault, since a scan can't say which pairs of them really touch.
- One scan is enough to name a short. A reading that comes and goes fails the board too.
- A reading that no short or stuck switch accounts for is reported as "unexplained". That includes a
  row that touches a column where there's no key.
- Without a map, two or more silent keys on one trace are blamed on that trace, and a wholly dead
  trace is blamed first. A key that one blamed trace explains doesn't count toward another's two. Any
  other silent key is an open at that key.
- With a map, a line's run is its silent keys from the far end back to the first that isn't silent.
  The run with the most keys not yet explained is blamed, two at least, and the earlier line of the
  map on a tie, until there's none. Each is reported in that order, with its whole run. The other
  silent keys follow, by row and then column.
- A key that the board lacks is never named in a fault. A run passes over it, so it doesn't end the run,
  count toward its two keys or stand on either side of the break. A reading at its crossing is judged
  like one at any other crossing with no key.
- `--explain` takes the keys that a scans file presses to be the board's. So it can't tell an optional
  key that the board lacked from one whose line was deleted from the file.
- A map is UTF-8, except in its comments, and may begin with a byte-order mark. Spaces and tabs around
  its words don't matter, even before a #. A line may have no labels. Labels differ by case, and may
  hold a # or a colon. Of several mistakes, only one is named.
- `--explain` takes only what a shift writes, byte for byte: no CRLF, no key pressed twice, and nothing
  out of order. A scan may read at any crossing, since the file doesn't give the board's size. The size
  options are accepted with it, and do nothing.
- The fixture has 30 seconds for each request but `NEXT`. If it fails during a test, nothing is filed
  for that board and it gets no verdict.
- A serial number is one word of printable characters.
- A board with no keys is never a variant, even if every key is optional. The shift stops at it, with
  or without a map, and `--explain` refuses scans that press no key.
- The folder's space is counted in 4 KiB blocks, with one for each folder inside it. Nothing filed is
  ever deleted to make room, but moving old reports away makes room at once.
- No shift starts if part of the folder can't be read, and so can't be counted. On a disk of its own
  that has a lost+found, use a folder below the top.
- A test's number is one more than the highest in its board's folder, so it starts again from 1 once
  that folder has been moved away. If it's moved just as a retest is filed, that goes in a new folder.
- A filing that finds something missing or is denied is tried again, since that's how a move looks.
  The shift stops after 100 tries for one board, and at once for an error such as a full disk.
- A test's two files appear together, until a job takes one as it's being filed. The shift then files that
  test again under the next number, and from there on puts the scans in place just before the report. It
  goes back to filing them together if a folder is moved from under it.
- Only one shift at a time can file in a folder. Links in its path are followed once, when the shift
  starts. If its path has a newline, the shift goes on filing in it even if it's moved.
- The reports folder is made if it's missing, even if the options or the map are then refused. The
  filer's sandbox does that before the program can look at them.
