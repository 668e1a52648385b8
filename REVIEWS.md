# Reviews

## 2027-01-07, at c57d9dd
Two bugs were found. Neither breaks a rule about the cash.

### Bugs, worst first
**1. A no-break space beside the heading `opens` or `closes` drops those hours, with no warning.** The
courier is then sent to a kiosk that's shut. Such a space comes with text pasted from a web page or a
message, and it can't be seen in the sheet.

    printf 'name,latitude,longitude,cash,reserve,deposits,withdrawals,opens,closes\302\240
    A,-1.28,36.83,90000,30000,,,,
    B,-1.29,36.84,1000,30000,,,6:00,8:15
    ' > k.csv
    tmp/main k.csv --depot -1.2864,36.8172 --limit 100000 --shift 8:00-17:00

- Right: B closes at 8:15, so it's still short by 29,000 and `out of reach`. That's what is printed if
  the space is an ordinary one. NOTES.md says that headings may have spaces around them, and that every
  stop is within its kiosk's hours. The same space is already ignored around a name or a time.
- Seen: it exits with 0, delivers 29,000 to B from 08:20 to 08:30, and reports no unmet need.
- It's the same with the space in front, with U+3000 or a zero-width space, and with `opens`. After
  `opens` in examples/nairobi.csv, README.md's shift example has the old plan collect at Westlands at
  08:07, though it opens at 9:00.
- After a heading that's required, such as `cash`, the space gets a good file refused: "there's no
  column with this name".

**2. With `--stop-minutes 0`, a short shift on a large sheet takes minutes.** This is minor, since few
would have such a sheet. It has 5,000 kiosks with no history and a reserve of 100,000, drawn evenly from
latitudes -1.4 to -1.15, longitudes 36.7 to 36.95, and cash of 0 to 200,000.

    tmp/main big.csv --depot -1.28,36.82 --limit 250000 --shift 8:00-9:00 --stop-minutes 0

- Right: about half a minute. README.md gives that for 5,000 kiosks with a shift, unless most of them
  fit. With `--stop-minutes 1`, this sheet takes 23 seconds.
- Seen: 388 seconds, for a plan that has just 43 stops.

### For the owner to decide
Each of these was tried. They follow README.md and NOTES.md, but could hurt a user.
- **A misspelt heading for the hours isn't noticed.** With `closing` in place of `closes` above, B is
  served after it has shut. Should a shift say so when it finds no hours?
- **One kiosk under two spellings is collected from twice.** Take `Murang'a` and `Murang’a`, which
  differ only in the apostrophe, at one place, each with cash of 90,000 and a reserve of 30,000. With a
  limit of 250,000, the plan collects 120,000.
- **A file that's cut short in its last cell can be accepted.** With cash of 40,000, a reserve of 30,000
  and withdrawals of `70000` cut to `7000`, a delivery of 60,000 becomes a collection of 3,000.
- **A kilometre has no price.** One spare shilling at a kiosk 76 km away made a run of 6 km into 156.
- **A kiosk with no cash may get nothing,** and isn't listed as short. This one had a reserve of 30,000,
  deposits of 50,000 and withdrawals of 10,000. It can't pay out until those deposits come in.
- **A shortage above the limit is never met in full.** With a limit of 100,000, a kiosk that was short
  by 300,000 got 100,000, though other kiosks had enough to spare.
- **A lost minus sign in Kisumu passes the radius.** It made a run of 4.9 km into 46.3.
- **An honest note can get the file refused** as a stray quote, if it has several lines of figures. This
  one did, in a sheet of eight columns: `Float top-ups:`, then `Mon 10,000, Tue 12,500`, and then
  `Wed 9,000, Thu 11,000, Fri 8,000`.
- **`--round` keeps the reserve,** so 22,600 above it gives 22,000, and not the ticket's 23,000. That's
  the open question in NOTES.md.

### What else was tried, and held
- 800 days of up to 8 kiosks, with and without a shift and `--round`, many with kiosks at one place.
  Each passed test/audit.py's checks, and its new plan was as good as the best of all routes.
- 120 days of 12 to 60 kiosks, each with five lengths of shift and with none. More time never left more
  need unmet. Once it left 32 shillings more of spare cash.
- 1,000 kiosks in nine kinds of town, one with a year's history, under four sets of options: none took
  over 13 seconds. 10,000 kiosks, of which 100 needed a visit, took up to 8.
- Line endings, byte order marks, other encodings, blank rows, repeated and odd headings, control
  characters in names, odd numbers, the largest amounts, and bad values for the options.
- 600 pairs of stray quotes on different rows, which were all refused, as was a sheet given twice.
- The example cut at every byte, a file through a pipe and a link, the program through a link, and a
  decoy old_planner.py in the working folder.

## 2027-01-07, at d1cae7c
A second review of the same code, which looked where the one above didn't. It found one more bug. The
two above haven't been mended.

### The bug
**Ditto marks still hide a kiosk if the first of their two rows lacks its last cell.** There's no
warning, and the plan can collect from a kiosk that's below its reserve. It takes a file that's typed by
hand, since a spreadsheet would quote the marks. Here B and C are in the same area as A, and B has no
phone:

    printf 'name,area,latitude,longitude,cash,reserve,deposits,withdrawals,phone
    A,Ngara,-1.28,36.83,30000,30000,,,0701
    B,",-1.27,36.83,1000,30000,,
    C,",-1.29,36.84,90000,30000,,,0703
    ' > k.csv
    tmp/main k.csv --depot -1.2864,36.8172 --limit 100000

- Right: it's refused, with exit code 2 and line 3. README.md says that a file is refused if stray quotes
  hide a kiosk's row, NOTES.md that every row needs a cell for each column, and SPEC.md that no collection
  leaves a kiosk below its reserve. A file with just one of the slips, the marks or the short row, is
  refused.
- Seen: it exits with 0, and both plans collect 60,000 from B, which holds 1,000 and is short by 29,000.
  That's C's spare cash, at C's place. C isn't mentioned, and the unmet need is given as 0.
- If the marks are in a column after `withdrawals`, B keeps its own figures, and C just vanishes, along
  with any shortage that it has.
- It happened in all 24 sheets where the marks were on neighbouring rows and the first row was a cell
  short, whichever column held them. The other 216 were refused: those with full rows, another row
  short, or the marks further apart.

### For the owner to decide
Each of these was tried. None goes against README.md or NOTES.md, but they could hurt a user.
- **An afternoon time on the 12-hour clock is taken for the morning.** A kiosk with `opens` of `2:00`,
  meant as 14:00, and a blank `closes` was served at 08:20. With `closes` of `6:00`, it's `out of reach`.
- **A time with seconds is refused,** as in `08:00:00`, which is how a spreadsheet may save it.
- **A coarse `--round` hides an empty kiosk.** With `--round 50000`, one with no cash and a reserve of
  20,000 got nothing and wasn't listed as short, while the courier brought 50,000 back.
- **The order of the rows can change how much need a shift meets.** Shuffling 80 sheets of 25 to 200
  kiosks changed the cash delivered by up to 4%. On one of 25 kiosks, it was 19,167 shillings.
- **Kiosks that need no visit still cost time and memory.** With 100 that needed one, 20,000 rows took
  12 seconds and 1.5 GB, or 27 seconds and 3 GB with a shift. 30,000 rows took 29 seconds and 3.4 GB
  without one.
- **A line break or a tab inside a name is printed as `�`,** as in `Mama Njeri�Shop`.
- **An option that's given twice takes its last value,** with no warning, even if it's `--limit`.

### What else was tried, and held
- 400 days against an exact solver: 200 of 10 to 14 kiosks without a shift, and 200 of 14 to 19 with a
  shift and hours. About a third had `--round`. Every new plan was as good as the best, to the metre.
- 240 days of 12 to 45 kiosks that were built around a route that meets all need, some with tight hours
  or no minute to spare. 60 more hid a good route among 40 to 1,000 other kiosks, as in a distant town or
  behind a single kiosk with spare cash. No new plan was worse than the planted route.
- Kiosks all at one place or along one road, nearly all with spare cash or nearly all short, very small
  and very large limits, five years of history, and 16,384 columns. With 1,000 kiosks, none took over
  17 seconds.
- Amounts and degrees as people write them, such as `90.000`, `90000/=`, `1.00E+05` and `1.28S`. Each was
  read rightly, or refused with its line.
- Odd locales and Python settings, an empty environment, closed standard streams, a copy of the program in
  a folder with spaces in its name, 24 runs at once, and its own output as input.
- Stopping the program while it plans, and killing its Python. Neither printed a plan or left a process
  running. Without the folder main.foreign, it says what's missing, and exits with 2.
