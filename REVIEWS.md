# Reviews

## 2027-01-07, at 12c7170

One small bug. No wrong verdict, lost report or panic was found.

### Bug

1. **No shift starts if the reports folder's path isn't UTF-8, and the message is false.**
   - Input, in bash, with `python3 test/fixture.py 7000` running:
     `tmp/main --fixture 127.0.0.1:7000 --reports $'Pr\xfcfung/reports'`. That's "Prüfung" in Latin-1.
   - Right answer: the shift runs and files there. SPEC.md has it file in the folder that it's handed,
     and neither README.md nor NOTES.md limits that folder's name. The same folder works through a
     link or as the current folder, and `--map` and `--explain` take such paths.
   - What it did: it made the folder, and then exited with 1 and
     `can't use the reports folder: lstat Pr\x{fc}fung: no such file or directory`. It does the same
     if the folder is already there.

### For the owner to decide

Each of these was seen. All but the last two follow from README.md or NOTES.md.

- **`--explain` can clear a bad board whose scans were edited.** If optional key B is silent, the shift
  fails the board. Delete the line `press R1C2: nothing` from its scans, and `--explain` prints
  `no faults` and exits with 0. Without optional keys, that file is refused.
- **A key that sticks and then comes free sends rework after a short that isn't there.** On the 61-key
  board, R2C3 sticking until the robot reaches row 3 gives `column short: columns 3, 4, … 14 are joined`,
  and no stuck switch.
- **A stuck switch can hide a short that the scans show.** On board `1/1` with its rows joined, and R2C1
  sticking once it's pressed, pressing R1C1 reads at both rows before anything has stuck. The report
  names two stuck switches, one of them sound, and no short. It takes a short whose keys all read when idle.
- **A board that lacks every key of an all-optional map stops the shift,** though the ticket says that
  lacking optional keys never does. The message blames the fixture:
  `the fixture failed: it answered NEXT with "BOARD Z 00"`.
- **One shift may file inside another's folder.** The lock doesn't stop it, and the outer folder, limited
  to 32 KiB, grew to 88 KiB with no warning.
- **A short between two traces that have no keys passes,** as with columns 3 and 4 of `1100/1100`. No scan
  can show it, and it can't affect typing. A variant that lacks a trace's only key has such a trace.
- **A shift deletes any `.incoming` at the top of the reports folder,** with all that it holds, whoever
  put it there. Neither README.md nor NOTES.md reserves that name.

### What was tried

- The 16 given cases, and 2,381 generated boards on 120 maps with forks, optional keys, odd labels and
  mixed faults. Every open matched a separate model of the tickets' rule, and no short was made up.
  A third of the boards also went through `--explain`, which agreed with their reports.
- About 30 bad or odd maps, and scans that were cut at every byte, doubled, piped in or behind a link.
- Serial numbers such as `..`, `a/b` and `.incoming`. A reports folder that was moved, replaced or deleted
  during a shift, links in it, and a second shift. No board was released without its report.
- Fixture replies that were short, doubled, in CRLF, not text or late, a 70 s wait for a board, and a
  shift that was killed during a test and started again.
- Sizes: 10,000 boards in one shift took 17 s. A wholly shorted 60 by 60 board filed 87 MB of scans in
  12 s, and was explained in 2 s. A wholly dead 1000 by 1000 board took 51 s to explain, and a good one
  1.5 s. That isn't counted as a bug, since such scans would take a fixture a billion requests.
