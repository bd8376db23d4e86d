# wrong-branch

An electric cooperative's map shows which transformer and fuse feed each home, but storm repairs leave
errors in it. When a fuse opens, every meter beyond it should lose power. This command compares the log
of fuse operations with the outages that the meters remember, and prints a field check list of the homes
that aren't connected where they're drawn. Each entry names every transformer that the meter could
really be on, with the records that show it.

## An example

Build the program from the top of the project.

    stet release -o out/wrong-branch

Save the wiring map as `map.csv`. It draws meters 101 and 102 behind the fuse CREEK.

    kind,id,fed_by,location
    fuse,CREEK,,
    fuse,RIDGE,,
    transformer,T1,CREEK,Creek Rd pole 4
    transformer,T2,RIDGE,Ridge Rd pole 2
    meter,101,T1,8 Creek Rd
    meter,102,T1,10 Creek Rd

Save the log of fuse operations as `fuses.csv`.

    fuse,opened,closed
    RIDGE,2026-03-02T14:05:00-06:00,2026-03-02T16:40:00-06:00
    CREEK,2026-04-18T06:12:00-05:00,2026-04-18T07:30:00-05:00

Save the meters' records as `meters.csv`.

    meter,power,from,to
    101,off,2026-04-18T06:12:40-05:00,2026-04-18T07:30:40-05:00
    102,off,2026-03-02T14:02:10-06:00,2026-03-02T16:37:10-06:00
    102,on,2026-04-01T00:00:00-05:00,2026-05-01T00:00:00-05:00

Then run the program on the three files.

    out/wrong-branch map.csv fuses.csv meters.csv

Meter 102 went dark with RIDGE, and kept its power while CREEK was open, so it's on the list.

    FIELD CHECK LIST

    Fuse operations: 2
    Clock error allowed: 5m0s
    Meters: 2
      to check in the field: 1
      with nothing against the map: 1
      unchecked, with no usable records: 0
    Records set aside: 0

    [ ] Meter 102 (10 Creek Rd)
        Drawn on T1 (Creek Rd pole 4), behind fuse CREEK
        Only this transformer fits:
          T2 (Ridge Rd pole 2), behind fuse RIDGE
        Against the map:
          Lost power 2026-03-02 14:02:10 to 16:37:10 UTC-06:00
            when fuse RIDGE was open 2026-03-02 14:05:00 to 16:40:00 UTC-06:00
          Had power 2026-04-01 00:00:00 to 2026-05-01 00:00:00 UTC-05:00
            though its drawn fuse CREEK was open 2026-04-18 06:12:00 to 07:30:00 UTC-05:00

The folder [example/](example/) has a larger set of files, and the list that they give.

## Options and exit codes

- `--clock-error 2m` says how far a meter's times may be from the fuse log's. It's 5m by default.
- `--since 2026-04-01T00:00:00-05:00` starts the check from that time, which needs a UTC offset. See
  [Starting from a given time](#starting-from-a-given-time).
- `--check-log` sends logged operations that the records dispute to the office, and sends no crew
  because of them. See [Checking the log](#checking-the-log).
- `--details` also names each waiting or unchecked meter, and each record that was set aside.

The program exits with 0 whether or not any meter is listed, 1 for a mistake in a file, 2 for a wrong
option or a file that can't be read, and 3 if the list couldn't be written.

## The three files

They're CSV in UTF-8, with a header row. Times have a UTC offset, as in `2026-03-02T14:05:00-06:00`.

| File | Columns | Each row is |
|-|-|-|
| map | `kind`, `id`, `fed_by`, optionally `location` | a `meter` fed by a transformer, a `transformer` fed by a fuse, or a `fuse` fed by another fuse or by nothing. Enter breakers and reclosers as fuses. |
| fuses | `fuse`, `opened`, `closed`, optionally `confirmed` | one operation of a fuse. `confirmed` is `yes`, `no` or empty, in any case, and is only read with `--check-log`. |
| meters | `meter`, `power`, `from`, `to` | a time when a meter's power was `off`, or `on` without a break |

`on` rows are optional, but they're the only way to say that a meter had power through an operation.

Don't use ditto marks (`"`), since CSV reads all that's between two of them as one cell. A quoted cell
that holds a line break is refused, with the line where it opens, if its opening quote is followed, apart
from spaces, by a comma or the line's end. **Other stray quotes can still pair up across rows,** as
`"ice` and `wind"` would, and then hide a row with no warning.

## How it decides

A *record* is one of a meter's rows, or several that were joined. `off` rows that are at most a second
apart are one outage, unless an `on` row overlaps the gap. So an export may stop at 23:59:59 and go on at
00:00:00. A record is *usable* unless it's set aside, and the summary counts each reason for that.

An outage agrees with a transformer if fuses upstream of it opened as the outage began, closed as it
ended, and kept it dark in between, all within the clock error. An `on` row agrees if none of those
fuses was open. An outage that agrees with no place on the map is set aside. If a meter went dark with
a drawn fuse but that record can't be used, the log may have closed the fuse late, so the `on` rows
that contradict the operation are set aside too. A meter is listed if a usable record disagrees with
its drawn transformer. NOTES.md has the finer rules.

## Starting from a given time

Use `--since` once repairs have moved homes to other transformers. Older records describe wiring that's
gone, and can list a home that's now drawn correctly. **Choose a time after the last such repair, with
no fuse open then or within the clock error before.** The files needn't be trimmed, though a mistake
in them is refused however old its row is.

Operations that opened before that time are left out, and the summary counts them. An outage that began
before it is set aside, and so is an `on` row that ended at or before it. That reason outranks the
others, except for a row with no end or a meter that isn't on the map. An `on` row that runs past the
start time isn't trimmed, and is still set aside if an old outage overlaps it. Verdicts, candidates,
evidence and log checks come from what remains, so a later start leaves more meters unchecked.

If a fuse opened just before the start time, a fast clock can put its outage just after, where it may
pair with some other fuse. So an outage is set aside too if any place on the map agrees with it by the
whole log, but not by the operations that remain. A quiet start time loses no outage that way.

## Checking the log

One operation that's logged under the wrong fuse can put every home behind two fuses on the list. With
`--check-log`, each operation is first compared with the records. An outage is *near* an operation if
they overlap or are at most the clock error apart.

- A meter that's drawn behind the fuse is **for** the operation if an outage agrees with its drawn
  transformer and *spans* the operation: it starts at most the clock error after the opening, and ends at
  most the clock error before the closing. Any other outage that agrees counts neither way. The meter is
  **against** if a near outage disagrees, or an `on` record contradicts the operation.
- A meter that's drawn elsewhere is **against** if an outage disagrees with its drawn transformer, and
  matches both of the operation's ends within the clock error.

A transformer is for if any of its meters is, and otherwise against if any is. The operation is
**disputed** if at least three are against, and they're more than a quarter of those for or against.
It's then printed after the field entries, under `LOG CHECKS`.

    [ ] The log says fuse CREEK was open 2026-03-02 14:00:00 to 16:00:00 UTC
        Transformers against: 5, for: 0
        3 behind fuse CREEK, such as meter 101: Had power 2026-03-02 08:00:00 to 20:00:00 UTC
        2 behind fuse RIDGE, such as meter 201: Lost power 2026-03-02 14:01:00 to 16:01:00 UTC

An outage is set aside if it's near a disputed operation whose fuse is upstream of its drawn
transformer, or of any place that it agrees with. The field list comes from the remaining records and
the undisputed operations. A meter that this takes off the list is counted as **waiting**.

**The records can't settle whether the log or the map is wrong.** Three transformers that are drawn
behind the wrong fuse can dispute a true entry, just as a mistake in the log would. So the office has to
check each one, and then correct it, or put `yes` in its `confirmed` column, and run the command again.
A confirmed operation is never disputed. A wrong entry that too few transformers speak against is still
used, and can still put good homes on the list.

## Limits

These can put a good home on the list:

- **The clock error has to be about right.** If many outages pair with nothing, it's probably too small.
  Too large a `--clock-error` can list good homes too, since an outage that's no longer than twice the
  clock error is too brief to cast doubt on a late closing time.
- **A gap that's filled between two `off` rows counts against the clock error,** since the rows can't show
  whether the power came back. By default, a meter that has such a gap between two real outages is only
  sure to be judged fairly if its times are within 4m59s.
- **Export whole outages, since a part of one can pair with the wrong fuse.** An outage is taken to show
  power just before and just after it, even if the export only cut it short. A row with no end covers
  only the moment that it starts, so it doesn't lead on to the next day's row. With `--since`, an outage
  whose early part is missing can count as new.
- **A late closing time in the log can still list a good home,** because the doubt that it raises only
  sets aside `on` rows, and the meter's other outages are still used.
- **An entry with one outage is the weakest,** since an outage whose cause wasn't logged can match some
  other fuse by chance.
- **A map file that was cut short isn't always noticed.** If its last row, `meter,302,T12`, is cut to
  `meter,302,T1`, that meter is judged as if it were drawn on T1. Check that the whole file was copied.

These can hide a wrongly drawn home, or leave it with more candidates:

- **An `on` row that overlaps an outage by even a second loses that outage,** since both are set aside.
  Have each `on` row stop no later than the outage starts, and start no earlier than it ends.
- Outages can't tell apart transformers that are directly behind the same fuse.
- Where two operations overlap only briefly, a transformer behind both can agree with a meter whose power
  came back between them.
- With `--since`, an old outage can still keep a meter off the list, by getting its `on` row set aside.

A run with 100,000 meters, 10,000 operations and 1.5 million records takes about 3 seconds and 160 MB.
`--check-log` takes about 4 seconds and 210 MB if 3% of those operations are under the wrong fuse, and
`--since` takes up to 280 MB. A file with quotes in it is held in memory twice. Two things are slower:

- **Without `--check-log`, a wrong log can give a slow run and a huge list.** One false operation of a
  breaker can list thousands of meters, each with thousands of candidates. Use that option first on a
  log that nobody has checked.
- If a breaker's closings were logged late, a million outages behind it can take 10 to 20 seconds. That
  needs hundreds of its fuses to be open during each outage, or one to stay open for years.

## What's proved and what's tested

The proofs start from the parsed files, and end at the verdicts and the evidence that the list is printed
from. They cover every run that finishes, but don't show that it will. With `--since`, they go by the
operations that remain, unless they say otherwise.

These are proved of the list without `--check-log`:

- **If the files are otherwise true, a correctly drawn meter is never listed, and a listed meter's real
  transformer is among its candidates.** The map's fuses and transformers have to be right, and so does
  the log, which has to have the cause of every outage. The meter's rows have to be true within the clock
  error, counting any gap that's filled, and no outage may be reported only in part
  ([src/truth.stet](src/truth.stet)). If the meter was never moved and the whole files are true, old rows
  included, this holds whatever the start time.
- A meter is listed exactly when a usable record disagrees with where it's drawn, and those records are
  its evidence against the map. Its candidates are exactly the transformers that agree with every usable
  record, each judged by the operations of just the fuses upstream of it.
- Silence never turns into a record of power. Each row of a meter that's on the map is used, or is set
  aside for a reason that does apply to it.
- No meter is listed because of an operation or an outage that began before the start time, going by the
  times in the files.

These are proved with `--check-log`:

- Checking the log never adds a meter to the list, or takes a candidate from one that stays on it. The
  waiting meters are exactly those that it takes off, and there are none unless an operation is disputed.
- A silent meter never counts for or against an operation, and a meter only counts for one that its outage
  spans. A confirmed operation is never disputed.

[src/survey_rules.stet](src/survey_rules.stet) and the other files named `_rules` have the exact terms.

The rest is only tested. That includes reading the files, looking up names, refusing mistakes, passing
each step's result to the next, and printing the list. It also includes that every record which should be
set aside is, that splitting an outage's row changes nothing, how votes are added up into a dispute, and
what `--since` finds for a meter that was moved. The tests compare the program with a slow model in
thousands of made-up storms, and the scripts in test/ run it on inputs of up to 100,000 meters.
