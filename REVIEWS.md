# Reviews

## 2027-01-07, at 12c7170

One small bug. No wrong verdict, lost report or panic was found.

### Bug

1. **No shift starts if the reports folder's path isn't UTF-8, and the message is false.**
   - Input, in bash, with `python3 test/fixture.py 7000` running:
     `tmp/main --fixture 127.0.0.1:7000 --reports $'Pr\xfcfung/reports'`. That's "Prüfung" in Latin-1.
   - Right answer: the shift runs and files there. SPEC.md has it file in the folder that it's handed,
     and neither README.md nor NOTES.md limits that folder's name. The same folder works through a
     link or as the current folder, and `--map` and `--explain` take such paths.
   - What it did: it made the folder, and then exited with 1 and
     `can't use the reports folder: lstat Pr\x{fc}fung: no such file or directory`. It does the same
     if the folder is already there.

### For the owner to decide

Each of these was seen. All but the last two follow from README.md or NOTES.md.

- **`--explain` can clear a bad board whose scans were edited.** If optional key B is silent, the shift
  fails the board. Delete the line `press R1C2: nothing` from its scans, and `--explain` prints
  `no faults` and exits with 0. Without optional keys, that file is refused.
- **A key that sticks and then comes free sends rework after a short that isn't there.** On the 61-key
  board, R2C3 sticking until the robot reaches row 3 gives `column short: columns 3, 4, … 14 are joined`,
  and no stuck switch.
- **A stuck switch can hide a short that the scans show.** On board `1/1` with its rows joined, and R2C1
  sticking once it's pressed, pressing R1C1 reads at both rows before anything has stuck. The report
  names two stuck switches, one of them sound, and no short. It takes a short whose keys all read when idle.
- **A board that lacks every key of an all-optional map stops the shift,** though the ticket says that
  lacking optional keys never does. The message blames the fixture:
  `the fixture failed: it answered NEXT with "BOARD Z 00"`.
- **One shift may file inside another's folder.** The lock doesn't stop it, and the outer folder, limited
  to 32 KiB, grew to 88 KiB with no warning.
- **A short between two traces that have no keys passes,** as with columns 3 and 4 of `1100/1100`. No scan
  can show it, and it can't affect typing. A variant that lacks a trace's only key has such a trace.
- **A shift deletes any `.incoming` at the top of the reports folder,** with all that it holds, whoever
  put it there. Neither README.md nor NOTES.md reserves that name.

### What was tried

- The 16 given cases, and 2,381 generated boards on 120 maps with forks, optional keys, odd labels and
  mixed faults. Every open matched a separate model of the tickets' rule, and no short was made up.
  A third of the boards also went through `--explain`, which agreed with their reports.
- About 30 bad or odd maps, and scans that were cut at every byte, doubled, piped in or behind a link.
- Serial numbers such as `..`, `a/b` and `.incoming`. A reports folder that was moved, replaced or deleted
  during a shift, links in it, and a second shift. No board was released without its report.
- Fixture replies that were short, doubled, in CRLF, not text or late, a 70 s wait for a board, and a
  shift that was killed during a test and started again.
- Sizes: 10,000 boards in one shift took 17 s. A wholly shorted 60 by 60 board filed 87 MB of scans in
  12 s, and was explained in 2 s. A wholly dead 1000 by 1000 board took 51 s to explain, and a good one
  1.5 s. That isn't counted as a bug, since such scans would take a fixture a billion requests.

## 2027-01-07, second review, at c8211ca

This one looked where the first didn't. One more small bug, and no wrong verdict or panic. The code
hasn't changed, so the first review's bug still stands. A newline in the reports path sets it off too.

### Bug

1. **Some boards aren't filed under their serial number, though it's a good folder name.**
   - Input: the fixture answers `NEXT` with `BOARD KB#1001 1`. Or the serial is `(21)A7`, `Ü-1`, or `键`
     29 times.
   - Right answer: `KB#1001/1/report.txt`, and likewise for the others. README.md says that a test is filed
     as SERIAL/N, and NOTES.md's exception is for "a character that can't be in a folder's name". All of
     these can be, and the longest serial is 87 bytes.
   - What it did: it filed the first three in `KB%231001`, `%2821%29A7` and `%C3%9C-1`. The shift prints
     those names, but rework can't find them from the board: `--explain 'reports/KB#1001/1/scans.txt'`
     says that there's no such file. The last board got no verdict, and stopped the shift with
     `file name too long`.

### For the owner to decide

Each of these was seen.

- **A job that moves files away during a shift can take a report before it's filed.** README.md only forbids
  adding to the folder, and NOTES.md invites moving old reports. A loop moved every file to the same path in
  an archive, whatever its age. It took files from `.incoming`, where the shift writes them first, and each
  replaced the one before. In three shifts of 100 boards, 10 to 15 boards ended with no report anywhere, yet
  all were released and each shift exited with 0. The loop never paused, so a real job would hit this rarely.
- **Moving a board's folder away just as its retest is filed stops the shift,** with
  `rename r/.incoming r/KB-1/3: no such file or directory`. Nothing is lost, and the board stays. It took a
  loop of `mv r/* …` and 29 to 240 retests. The same loop never upset a board's first test, in 9,000.
- **A stuck switch and a short that comes and goes send rework after a second short that isn't there.** On
  the 61-key board, R1C1 is stuck, and rows 1 and 2 touch only while R2C3 is pressed. The report adds
  `column short: columns 1, 3 are joined`. It also suspects R1C3, R2C1 and R2C3 of being stuck, though none
  read when idle. Either fault alone is named rightly, and so are both if the short is steady.
- **A stuck switch and a short can hide a break, or misplace it.** A key that's cut off counts as reading if
  they light its crossing. On README.md's pad, break row 2 between D and S:
  - With rows 1 and 2 joined and W stuck, the report says `row 2 is broken between S and A`, where it's sound.
  - With columns 1 and 4 joined and D stuck, it names A and S by themselves, and no break.

### What was tried

- 3,000 generated boards with no map, with gaps, several separate shorts, stuck switches and opens. The
  verdicts and faults matched a separate model of NOTES.md. With a limit of 512 bytes, each of 1,252 cut
  files kept just the lines that fit.
- All 1,159 ways to kill one to three whole traces of the 61-key board. No sound trace was blamed.
- Signals between boards and during a test, `nohup`, a 35 s suspension and a 1,000 s wait for a board. Output
  that was closed, sent to a file, or held up for about 40 s by a full pipe or Ctrl-S.
- Replies that broke off or dripped in, and a fixture reached by name or by IPv6.
- About 35 ways to start it: odd reports paths, umasks, an empty environment, a link to the program, and
  repeated or extreme options. A reports folder that holds the program is refused, with a clear message.
- 25 more maps, with labels such as `R1C2`, `optional:` and emoji, and with other encodings and line endings.
- A 64 by 64 board with every switch stuck, whose 113 MB of scans took 2 s and 1 GB of memory to explain.
