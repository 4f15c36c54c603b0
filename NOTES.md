# Notes

## Open questions

- **How does the real fixture talk?** The spec doesn't say, so the command uses a small line protocol
  over TCP.
- **Is the size limit on each file, or on the folder?** The spec speaks of both, so there is one of
  each.
- **Does every key have a diode?** The diagnosis assumes so. Without diodes, two stuck switches on
  one trace really do join two other traces, and are reported as a short as well.

## Rules that must always hold

1. A scan is judged by its own bit rows and the key that was pressed, and nothing else. One that
   shows exactly the pressed key, or nothing when idle, is never called a fault.
2. A bad board never passes: every key is pressed, and a board is released only if every scan was
   right.
3. Rework is never sent after a fault that the scans don't show. Every fault names a row or a column
   that shows it.
4. No board leaves the fixture, released or for rework, until its report is filed.
5. No filed report is larger than the limit, and one that has been cut says so.
6. The reports folder never grows past its limit, and nothing that was filed is overwritten.
