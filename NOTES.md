# Notes

## Open questions

- **How does the real fixture talk?** The spec doesn't say, so the command uses a small line protocol
  over TCP, which is in README.md. Only src/link.stet knows it.
- **Is the size limit on each file, or on the folder?** The spec speaks of both, so there is one of
  each.
- **Does every key have a diode?** The diagnosis assumes so. Without diodes, two stuck switches on
  one trace really do join two other traces, and are reported as a short as well.
- **Can a key stick for a while, and then come free?** If it's free by the last idle scan, the board
  fails, but the key's readings are reported as shorts or as unexplained. An idle scan after every
  press would name it, and would double the scans.
- **Should the report say when the scans fit two diagnoses?** It gives one, as if it were sure. If two
  rows are broken partway, a column whose keys are all beyond the breaks is blamed as well. Two
  lifted pads on one row are blamed on the row. A hidden short (below) is reported as more stuck
  switches. It could list the other readings, or be told how the traces run.
- **Does anything else write in the reports folder during a shift?** The filer assumes not, and only
  counts it at the start and when it seems full. Counting before every board would take more than a
  second each time in a folder that's nearly at the default limit.

## Rules that must always hold

1. A scan is judged by its own bit rows and the key that was pressed, and nothing else. One that
   shows exactly the pressed key, or nothing when idle, is never called a fault.
2. A bad board never passes: every key is pressed, and a board is released only if every scan was
   right.
3. Rework is never sent after a fault that the scans don't show. Every fault names a row or a column
   that shows it.
4. Rework is told of every fault that the scans do show, unless the report says that it was cut.
5. No board leaves the fixture, released or for rework, until its report is filed.
6. No filed report is larger than the limit, and one that has been cut says so.
7. Filing never takes the reports folder past its limit, unless others have added to it during the
   shift, and nothing that was filed is overwritten.

## Other rules

- A board has two idle scans, before the first press and after the last. A key that reads in either
  is a stuck switch, so one that sticks once it's pressed is named too.
- What reads when idle isn't also counted as a short. So a short is hidden if every key on its traces
  reads when idle or is cut off. The board still fails, and the short shows after rework.
- Traces that read as one are one fault, since a scan can't say which pairs of them really touch.
- One scan is enough to name a short. A reading that comes and goes fails the board too.
- A reading that no short or stuck switch accounts for is reported as "unexplained". That includes a
  row that touches a column where there's no key.
- Two or more silent keys on one trace are blamed on that trace, and a wholly dead trace is blamed
  first. A key that one blamed trace explains doesn't count toward another's two. Any other silent
  key is an open at that key.
- The fixture has 30 seconds for each request but `NEXT`. If it fails during a test, nothing is filed
  for that board and it gets no verdict.
- A serial number is one word of printable characters, and a board has at least one key. A character
  that can't be in a folder's name is percent-encoded there. One that's then too long for a folder's
  name stops the shift, with the board still in the fixture.
- The folder's space is counted in 4 KiB blocks, with one for each folder inside it. Nothing filed is
  ever deleted to make room, but moving old reports away makes room at once. What others put there
  during a shift may not be counted until the next.
- No shift starts if part of the folder can't be read, and so can't be counted. On a disk of its own
  that has a lost+found, use a folder below the top.
- A test's number is one more than the highest in its board's folder, so it starts again from 1 once
  that folder has been moved away.
- Only one shift at a time can file in a folder. The folder is made if it's missing. Links in its path
  are followed once, when the shift starts.
