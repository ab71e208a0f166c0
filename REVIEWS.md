# Reviews
Each review describes the commit that it names. Bugs 1 to 3 have since been mended, and so have the gaps
about unlogged pictures, spare bytes and `./`. The owner has settled that close rows refuse a margin.

## 2027-01-07, at 34ca9d9
Two bugs, neither of them in `--margin`.

### Bug 1: an approval swaps the marks at one place, so a loss counts twice
`a.pgm` is any picture of 200 by 100, and the log is:

    resolution 1000
    tray a.pgm
    row A 0 10 100 10 right
      depth 1.000
      lost 0.050 at 50
      depth 1.100 at 50
    row B 0 30 100 10 right

Run `approve HOLE A left`, and then `check HOLE`.

**Right:** the hole is still 1.000-1.250 m, with one loss at 1.050-1.100 m. The marks are in the row's very
middle, so turning it leaves 50 mm of rock on each side. NOTES.md says that marks at the same place apply in
the order that they're written, and SPEC.md that missing core is a gap of the recorded length. Writing
`left` on the row's own line keeps the loss there, with no gap.

**Seen:** 100 mm is missing, and all the rock below it is 50 mm too deep. `trace HOLE 0 200` has row B
start at 1.200 m, and not at 1.150 m. `export` gives no warning, and `check` exits with 0:

    1.000-1.300 m  1 tray, 2 rows, 10 pixels wide
    1.050-1.100 m  gap: 0.050 m with no core, going by the markers
    1.100-1.150 m  lost: 0.050 m, recorded on line 5

NOTES.md also lets a reversal turn a row's marks, and so make a new gap. But this marker doesn't move, and
the rule for marks at one place makes no exception. If the owner wants them swapped, that rule has to say so.

### Bug 2: an overlap stops rows that meet from being compared, so a reversal isn't flagged
Run `python3 demo/make_hole.py HOLE`. Mislabel its second tray, by adding `depth 40.500` under the line
for row 2A, and run `check HOLE`.

**Right:** the overlaps, and the flag on row 1C that the hole had before. Tray 1 hasn't changed, and 1C
still meets 1B exactly at 42.120 m, and 1D at 43.120 m. NOTES.md says that rows are compared if they're
neighbors by depth and no more than 20 mm apart.

**Seen:** the overlaps, no reversal, and `Not checked for reversal: 8 rows with no neighbor to meet.`, though
all eight have one. With `depth 41.120` instead, 1C's flag goes with no such line, and row 2A, which lies the
right way round, is flagged. The overlaps do make `check` exit with 1, and mending them brings the flag back.

### For the owner to decide
Each of these was seen, and could hurt a user, but may be what's wanted.
- **Close rows refuse a margin** (the open question in NOTES.md). Rows that touch allow none at all. One pair
  that's 10 pixels apart refuses the ticket's `--margin 8`, even for a range that shows just one of them.
- **A margin can show another row's rock at the wrong depth.** Row A at 1 m touches row B at 2 m, which an
  overlap hides. `--margin 5 --to 1.1` shows B's edge at 1 m with no warning, and `trace` calls it row A.
- **An export replaces a tray picture that isn't in the log.** With its `tray` line commented out,
  `export HOLE -o HOLE/tray2.ppm` saves over that photograph, and exits with 0. Rule 6 says "my pictures".
- **A PPM whose header has CR LF line ends gets wrong colors.** It's read a byte early, as the format has it,
  and its spare byte is ignored. So (200, 100, 50) is exported as (50, 200, 100), with exit code 0.
- **A picture that's swapped during an export,** for one of the same size and time, is used with no warning.
- **Findings can go unseen on a full disk.** `check` exits with 1, and not 101, if it found a problem but
  couldn't print it. `export` exits with 0 if it couldn't write its overlaps to standard error.
- **Ctrl-\ (SIGQUIT) leaves the hidden draft,** here of 2.6 GB, as NOTES.md says that SIGKILL does.
- Already settled, and still so: a 5 mm overlap at 100 pixels per meter isn't reported, and a `lost` line
  after U+2028 in a comment is ignored.

### Tried, with nothing else wrong
- 3,000 random holes against a separate model, with all four directions, blocks, approvals, gray and 16-bit
  pictures, margins, ranges, shrinks and columns. That compared every strip pixel of 4,472 PNGs and PPMs,
  16,187 traces, 4,232 refused margins, and the depths of findings at 1,000 pixels per meter. The model
  turned marks as the program does, so it says nothing about bug 1.
- Odd numbers, names and line ends in the log, odd values of `--margin`, and a copy of a tray listed as well.
- Holes, logs, pictures and outputs behind links, and outputs that are a pipe, a folder or the hole's own file.
- A picture cut short or touched during an export, two exports to one name, 50 approvals at once, signals,
  `nohup`, a limit on file size, and exports that are too large for the disk.
- Strips 1,000,000 pixels wide with `--margin 1000`, a row 1,000,000 long, 20,000 columns, 3,000 trays and
  depths of 100,000 m. Nothing panicked, and the slowest, 100 m in 100 full-size columns, took 4.4 s.

## 2027-01-07, at 18affb3
A second review of the same code, which looks where the first didn't. One more bug, a small one: it's in
what's reported, and the strip's rock is at the right depths. The first review's two bugs are still open.

### Bug 3: an overrun is made up where there's no core
`a.pgm` is any picture of 200 by 100, and line 5 of the log has `11.000` by mistake for `1.100`:

    resolution 1000
    tray a.pgm
    row A 0 10 100 10 right
      depth 1.000
      depth 11.000 at 100
    row B 0 30 100 10 right
      depth 1.100

Run `check HOLE`.

**Right:** no finding that says that core ran past line 7. NOTES.md says that an overrun is core that runs
past a later marker, and row A ends at 1.100 m, exactly at that marker. No rock or loss is below 1.200 m.
The markers on lines 5 and 7 are out of order, which staff would want to be told, but no rule covers that.

**Seen:** it says that the core ends at 11 m, and then that there's no core there. It names the marker that's
right, and not the one that's wrong. `export --from 5 --to 6` gives the same overrun, for a range with no core.

    1.100-11.000 m  overrun: the core before the marker on line 7 ends 9.900 m below it
    1.200-11.000 m  gap: 9.800 m with no core, going by the markers

A hole that starts with `depth 5.000` and then `depth 1.000` gets an overrun of 4 m too, though no core at all
comes before either marker.

### For the owner to decide
Each of these was seen, and could hurt a user, but may be what's wanted. The first four are in the demo hole.
- **A boundary that's 1 mm too long hides a reversal.** With `row 1C 38 360 2004 120 right`, the row has two
  pixels of tray at each end. Its flag goes, and `check` doesn't count it as not checked. With every row drawn
  that way, none of 1,024 reversals was flagged.
- **Clean joints can hide a reversal too.** Approve 1C, remove the marker in 1D, and log 1D, 2C or 2D the
  wrong way round. `check` exits with 0 for each, since those rows' two ends look alike. That's three rows of
  the eight, while README.md's only figure for clean joints is that it found all 96.
- **`approve` doesn't mend a mistyped direction if a mark is at the row's end.** Add `lost 0.300 at 40` under
  1C, where that row really ends. After `approve HOLE 1C left`, the loss is above the row, so its rock is 0.3 m
  deeper than with `left` on the row's own line. NOTES.md says that such marks stay put, but nothing warns of it.
- **An old approval silently overrides a corrected row.** Dismiss the flag by `approve HOLE 1C right`, and later
  change the row's own line to `left`. It still runs right, and `check` neither flags it nor says why.
- **A picture with spare bytes is read askew.** A comment line after the header's `255` shifts all the rock, by
  10 pixels for `# comment` in a PGM. A header whose width is too small shears it. Both export with exit code 0,
  as the first review's CR LF header does.
- **`tray ./a.pgm` is refused** with "a picture has to be in the hole's folder", though it's there.
- As in the first review, only logged pictures are protected: an export saved over a tray of a second hole
  that was kept inside this one's folder.

### Tried, with nothing else wrong
- Rulers, read back from the pixels of 1,486 PNGs, at 1 to 1,000,000 pixels per meter and shrinks up to 1,000.
  All 9,512 labels and 83,257 ticks were at their depths, and each file's scale and checksums were right.
- Losses, gaps, overlaps, clashes, overruns and exit codes for 3,000 random logs against a separate model, at
  resolutions where a millimeter isn't a whole number of pixels. Only bug 3 differed, and no overrun was missed.
- All 256 ways to reverse the demo's eight rows: as drawn, turned upright, with uneven widths, with one tray
  brighter, and darkened. No good row was flagged, and approving the flags raised no new ones.
- Odd names for holes, pictures, rows and outputs, options in other orders and forms, and paths to a tray
  through `..` or a link that ends in `/`. A pipe as a picture, closed standard streams, and one core.
- During an export: pausing it, approving a row, removing a picture or the draft, moving or removing the
  output's folder, and making the output a link to a tray. Each export was whole or absent.
- 1,000 trays that all start at depth 0 (1.1 s to check), and 50 m of 16-bit core with 5,000 blocks (2.3 s to
  export).

Not tried: a power cut, a disk that fills during an export, and a user who may not write the files.
