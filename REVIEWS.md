# Reviews

## 2027-01-08, at 4a44dcb

Two bugs, both runs that take minutes. No answer was found that breaks the rules as they're written.

Tried:

- Files with CR LF or CR, byte-order marks, quotes, stray quotes, UTF-16, trailing NULs or no content,
  and files that were doubled, swapped, linked or piped. Each was read rightly or refused, apart from
  question 5. A full disk exits with 3.
- Years 1 and 9999, leap seconds, fractions, odd offsets, and the edges of `--clock-error` and `--since`.
- 3,000 storms from a new generator, with tied times, repeated and missing rows, and clocks out by
  exactly the allowance. Each was run plain, with `--check-log`, with `--since` and with both. No good
  home was listed, rules 8, 9 and 12 held, and the real transformer was named wherever that's promised.
- The gaps that README.md and NOTES.md name, and large inputs of several shapes.

### Bugs

`python3 make.py METERS DAYS LATE` writes the input for both. It has 4,000 fuses behind one breaker,
MAIN, which opens for an hour on each of DAYS days, and is logged as closing LATE minutes late. 200
meters are drawn wrongly. The times are for `stet build`, then `tmp/main map fuses meters`.

```python
import sys, time
meters, days, late = map(int, sys.argv[1:])
def span(day, minutes):
    return ",".join(time.strftime("%FT%TZ", time.gmtime(1767225600 + day * 86400 + s))
                    for s in (0, minutes * 60))
def save(name, *lines): open(name, "w").write("\n".join(lines) + "\n")
save("map", "kind,id,fed_by", "fuse,MAIN,", *(f"fuse,F{n},MAIN" for n in range(4000)),
     *(f"transformer,T{n},F{n % 4000}" for n in range(40000)),
     *(f"meter,M{n},T{n % 40000}" for n in range(meters)))
save("fuses", "fuse,opened,closed", f"F1,{span(days, 60)}",
     *(f"MAIN,{span(day, 60 + late)}" for day in range(days)))
save("meters", "meter,power,from,to", *(f"M{n},off,{span(days, 60)}" for n in range(2, 202)),
     *(f"M{n},off,{span(day, 60)}" for n in range(meters) for day in range(days)))
```

1. **Late closing times for a breaker make a run of 2 seconds take 5 minutes.** `make.py 100000 10 20`
   has 11 operations and a million records, and took 298 s. `make.py 100000 10 0` differs only in the
   log's ten closing times, and took 2.2 s. Both should take seconds: README.md gives about 3 for a
   larger input, and treats a late closing time as an ordinary mistake. The counts were right, with 200
   meters listed and a million outages unpaired.
2. **Hundreds of outages behind one breaker take about a second for each listed meter.**
   `make.py 1000 300 0` has a true log and 300,200 records, and took 191 s to print 200 entries, 7 MB
   in all. A like run with 999 meters to list was stopped after 400 s. README.md says that "hundreds of
   outages behind one breaker" take seconds.

### For the owner to decide

Each of these follows the written rules, but could hurt a user. All were run. Unless it says otherwise,
the map is example/map.csv, and the rows are those of meter 101, which is correctly drawn behind CREEK.

1. **Should doubt about a closing time cover outages as well as `on` rows?** The log has CREEK open
   14:00 to 17:00, though it closed at 15:30, and MAIN 16:00 to 18:00. The meter is `off` 14:00 to 15:30
   and 16:00 to 18:00. It's listed for the second outage, even with `--check-log`. A closing date that's
   mistyped by a day does the same.
2. **Should the rest of an outage be used when its first row has no end?** CREEK is open 21:00 to 04:00,
   and MILL 00:02 to 03:58. One day's export has `off` from 21:00 with no end, and the next has 00:00 to
   04:00. The meter is listed, with only MILL's transformer fitting. With `--since` at midnight it's
   still listed, for an outage that really began earlier, and the entry no longer mentions CREEK's
   operation. Without `--since`, an export that stops at 23:59:00 and goes on at 00:00:00 can list it too.
3. **Should a logged blink count for a long operation beside it?** Five transformers are behind CREEK
   and two behind RIDGE. RIDGE opens 14:00 to 16:00, but is logged as CREEK. MAIN blinks for two seconds
   at 14:00, and CREEK's meters report the blink and then power. If the blink isn't logged,
   `--check-log` disputes the entry, 7 to 0. If it is, nothing is disputed and all seven good homes are
   listed. A recloser often blinks just before a fuse blows.
4. **Should `--since` warn when a fuse is open at the start time?** Here the meter is really behind
   RIDGE, which is open 23:59 to 02:00. MILL is open 00:02 to 02:02, and the meter is `off` 00:01 to
   02:02. With `--since` at midnight, its entry says that only T5 fits, which is wrong. This is NOTES.md's
   second open question.
5. **Should a cell that swallows a row be refused?** Give the log a `cause` column, with a ditto mark
   (`"`) on two rows running. That's valid CSV for one cell, so the second operation vanishes, and the
   exit code is 0. With MILL 14:02 to 16:02 and then CREEK 14:00 to 16:00, a meter that's `off` 14:00
   to 16:00 is listed.
6. **Should a list be printed whatever its size?** There are 100,000 meters behind ten breakers, each
   with one `on` row for the month, and one false operation of a breaker. That prints 3.9 GB, and takes
   2.5 GB of memory, as 10,000 meters get 36,000 candidates each. `--check-log` prints 42 KB.
7. **Should an old blink hide a wrongly drawn meter?** The meter has one `on` row for two days, which
   runs through a CREEK operation on the second. With `--since` between the days it's listed. Add a
   two-second outage on the first day, and it's unchecked.

These were seen too, and the owner has already settled them or README.md warns of them:

- A late closing time lists a good home if the real outage was 10 minutes or less.
- A late closing time for a wrongly drawn meter's real fuse can leave it with no candidates.
- An outage whose cause is unlogged, or logged as opening late, can match another fuse by chance.
- A meter that came back with its feeder still fits a tap that opened just before the feeder closed.

## 2027-01-08, a second review, at 30493e2

One more bug, also a slow run. No wrong answer was found. The code hasn't changed since the review
above, so its bugs and questions stand, and the numbers here carry on from them.

Tried:

- The whole printed page, against a separate model, in 20,000 small storms with wrong logs and untrue
  rows. That covers the operations shown as evidence, the fuses ruled out, the "Or ... itself" line, log
  checks, `confirmed`, `--since` and `--details`. The runs were shared between `stet build` and
  `stet release`, and none differed. The model was written after reading the code, so it would catch a
  slip, but not a bad rule.
- Those files had shuffled rows and columns, padded and multi-line cells, and names such as `01`, `kind`
  and `a,b`. A mistake that was planted among the meters' rows was always refused with the right line.
- The example files cut short at every byte, and damaged at random 12,000 times. Nothing panicked.
  Escapes and line breaks in an address, odd file names, and malformed options were handled too.
- A 4.4 GB meters file, with and without quotes. A year of daily `on` rows for 12,000 meters, a tap left
  open for years, and storms that open 1,500 fuses in ten minutes. None took over 20 s.

### Bug

`python3 blinks.py BLINKS WRONG` writes the input. It has 100,000 meters with one outage each, and 2% are
drawn wrongly. Each of 4,000 fuses opens once, and WRONG percent are logged under another fuse. Each of
the 40 breakers above them has BLINKS two-second blinks in 1,000 days, none of them near an outage.

```python
import random, sys, time
blinks, wrong = map(int, sys.argv[1:])
pick = random.Random(1).randrange
def span(day, start, end):
    return ",".join(time.strftime("%FT%TZ", time.gmtime(1672531200 + day * 86400 + s))
                    for s in (start, end))
def save(name, *lines): open(name, "w").write("\n".join(lines) + "\n")
save("map", "kind,id,fed_by", *(f"fuse,B{n}," for n in range(40)),
     *(f"fuse,F{n},B{n % 40}" for n in range(4000)),
     *(f"transformer,T{n},F{n % 4000}" for n in range(40000)),
     *(f"meter,M{n},T{n % 40000}" for n in range(100000)))
blown = [span(n // 4, n % 4 * 7200, n % 4 * 7200 + 3600) for n in range(4000)]
save("meters", "meter,power,from,to",
     *(f"M{n},off,{blown[(n + (pick(100) < 2)) % 4000]}" for n in range(100000)))
save("fuses", "fuse,opened,closed",
     *(f"F{(n + 40 * (pick(100) < wrong)) % 4000},{blown[n]}" for n in range(4000)),
     *(f"B{n % 40},{span(pick(1000), 40000 + n, 40002 + n)}" for n in range(40 * blinks)))
```

3. **Logged recloser blinks that change no entry make a run of a second take 100.** `blinks.py 500 3`
   took 101 s with `tmp/main map fuses meters`, and `blinks.py 0 3` took 1.3 s. They print the same 4,844
   entries, 3 MB in all, and differ only in the count of operations. `stet release` is no faster. With a
   true log and about one blink a week, `blinks.py 150 0` took 18 s, against 0.6 s with no blinks. That
   has 10,000 operations and 100,000 records, and README.md gives about 3 s for as many operations and
   15 times the records. All of these should take seconds.

   test/size.py's files show it too, with the `on` rows removed. A plain run on its `wrong` log took
   31 s, and 158 s once each feeder had about 100 blinks in the three years.

### For the owner to decide

These follow the written rules too, and all were run. The map and meter are as in the review above.

8. **Should an entry warn when its candidate is itself in doubt?** MILL is open 14:00 to 16:00, and 101
   is `off` then. Meters 102 and 301 are `on` all day. 101's entry says that only T5 fits, though T5's
   one drawn meter had power. The next entry says that T5 may be behind another fuse. Likewise, if both
   of T2's meters go dark with MILL, T2 still isn't offered for 101.
9. **Should README.md warn that a larger `--clock-error` can list more good homes?** It only warns of
   one that's too small. CREEK is logged 14:00 to 16:00, though it closed at 14:30. The meter is `off`
   14:00 to 14:30, and `on` after. It isn't listed by default. With `--clock-error 15m` it is, and the
   entry doesn't mention the outage.
10. **Should an unended outage that began earlier cast doubt?** CREEK is logged 14:00 to 16:00. The meter
    is `off` from 13:54 with no end, and `on` 15:30 to 20:00. It's listed, and the entry never says that
    it went dark. If the outage ends at 15:30, it isn't listed.
11. **Should an overlap of a second spoil an outage?** The meter is really behind MILL, which is open
    14:00 to 16:00. It's `on` until 14:00:01, `off` 14:00 to 16:00, and `on` after. Every time is within
    the clock error, yet it's counted as having "nothing against the map". The outage is lost too if an
    earlier, unended copy of it starts at 14:00:00.4.
12. **Should `--since` be able to make `--check-log` dispute a true entry?** Add a third transformer
    behind CREEK. MAIN is open 14:28 to 16:00, and CREEK 15:00 to 18:00. A meter on each of the three is
    `off` 14:31 to 18:03. All three files are true, but with `--since` at 14:30, CREEK is disputed, 3 to 0.
    NOTES.md names this gap.
13. **Should a few wrongly drawn meters be enough to dispute an entry?** On test/size.py's files, where
    the log and every transformer are right and 1% of meters are drawn wrongly, `--check-log` sends 64
    true operations to the office. It sets aside 22,469 outages, though no meter comes off the list.
14. **Should a map that doesn't end in a line break get a warning?** If it's cut short so that
    `meter,302,T12` becomes `meter,302,T1`, that good home is listed, and the exit code is 0.
15. **Should a byte that isn't UTF-8 be refused with its line?** One `ñ` in an address, saved as
    Windows-1252, gives only "it isn't UTF-8 text", with exit code 2. Other mistakes in a file give
    their line, and 1.
