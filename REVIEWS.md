# Reviews

## 2027-01-07, at c57d9dd
Two bugs were found. Neither breaks a rule about the cash.

### Bugs, worst first
**1. A no-break space beside the heading `opens` or `closes` drops those hours, with no warning.** The
courier is then sent to a kiosk that's shut. Such a space comes with text pasted from a web page or a
message, and it can't be seen in the sheet.

    printf 'name,latitude,longitude,cash,reserve,deposits,withdrawals,opens,closes\302\240
    A,-1.28,36.83,90000,30000,,,,
    B,-1.29,36.84,1000,30000,,,6:00,8:15
    ' > k.csv
    tmp/main k.csv --depot -1.2864,36.8172 --limit 100000 --shift 8:00-17:00

- Right: B closes at 8:15, so it's still short by 29,000 and `out of reach`. That's what is printed if
  the space is an ordinary one. NOTES.md says that headings may have spaces around them, and that every
  stop is within its kiosk's hours. The same space is already ignored around a name or a time.
- Seen: it exits with 0, delivers 29,000 to B from 08:20 to 08:30, and reports no unmet need.
- It's the same with the space in front, with U+3000 or a zero-width space, and with `opens`. After
  `opens` in examples/nairobi.csv, README.md's shift example has the old plan collect at Westlands at
  08:07, though it opens at 9:00.
- After a heading that's required, such as `cash`, the space gets a good file refused: "there's no
  column with this name".

**2. With `--stop-minutes 0`, a short shift on a large sheet takes minutes.** This is minor, since few
would have such a sheet. It has 5,000 kiosks with no history and a reserve of 100,000, drawn evenly from
latitudes -1.4 to -1.15, longitudes 36.7 to 36.95, and cash of 0 to 200,000.

    tmp/main big.csv --depot -1.28,36.82 --limit 250000 --shift 8:00-9:00 --stop-minutes 0

- Right: about half a minute. README.md gives that for 5,000 kiosks with a shift, unless most of them
  fit. With `--stop-minutes 1`, this sheet takes 23 seconds.
- Seen: 388 seconds, for a plan that has just 43 stops.

### For the owner to decide
Each of these was tried. They follow README.md and NOTES.md, but could hurt a user.
- **A misspelt heading for the hours isn't noticed.** With `closing` in place of `closes` above, B is
  served after it has shut. Should a shift say so when it finds no hours?
- **One kiosk under two spellings is collected from twice.** Take `Murang'a` and `Murang’a`, which
  differ only in the apostrophe, at one place, each with cash of 90,000 and a reserve of 30,000. With a
  limit of 250,000, the plan collects 120,000.
- **A file that's cut short in its last cell can be accepted.** With cash of 40,000, a reserve of 30,000
  and withdrawals of `70000` cut to `7000`, a delivery of 60,000 becomes a collection of 3,000.
- **A kilometre has no price.** One spare shilling at a kiosk 76 km away made a run of 6 km into 156.
- **A kiosk with no cash may get nothing,** and isn't listed as short. This one had a reserve of 30,000,
  deposits of 50,000 and withdrawals of 10,000. It can't pay out until those deposits come in.
- **A shortage above the limit is never met in full.** With a limit of 100,000, a kiosk that was short
  by 300,000 got 100,000, though other kiosks had enough to spare.
- **A lost minus sign in Kisumu passes the radius.** It made a run of 4.9 km into 46.3.
- **An honest note can get the file refused** as a stray quote, if it has several lines of figures. This
  one did, in a sheet of eight columns: `Float top-ups:`, then `Mon 10,000, Tue 12,500`, and then
  `Wed 9,000, Thu 11,000, Fri 8,000`.
- **`--round` keeps the reserve,** so 22,600 above it gives 22,000, and not the ticket's 23,000. That's
  the open question in NOTES.md.

### What else was tried, and held
- 800 days of up to 8 kiosks, with and without a shift and `--round`, many with kiosks at one place.
  Each passed test/audit.py's checks, and its new plan was as good as the best of all routes.
- 120 days of 12 to 60 kiosks, each with five lengths of shift and with none. More time never left more
  need unmet. Once it left 32 shillings more of spare cash.
- 1,000 kiosks in nine kinds of town, one with a year's history, under four sets of options: none took
  over 13 seconds. 10,000 kiosks, of which 100 needed a visit, took up to 8.
- Line endings, byte order marks, other encodings, blank rows, repeated and odd headings, control
  characters in names, odd numbers, the largest amounts, and bad values for the options.
- 600 pairs of stray quotes on different rows, which were all refused, as was a sheet given twice.
- The example cut at every byte, a file through a pipe and a link, the program through a link, and a
  decoy old_planner.py in the working folder.
