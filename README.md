# wrong-branch

Compares an electric cooperative's wiring map with its meters' outage records, and prints a field
check list of the homes that aren't connected where they're drawn. Each entry names every
transformer that the meter could really be on, with the outages that show it.

    stet release -o out/wrong-branch
    out/wrong-branch example/map.csv example/fuses.csv example/meters.csv

That prints [example/list.txt](example/list.txt): a summary, and then entries like this one.

    [ ] Meter 102 (10 Creek Rd)
        Drawn on T1 (Creek Rd pole 4), behind fuse CREEK
        These 2 transformers fit equally well:
          T3 (Ridge Rd pole 2), behind fuse RIDGE
          T4 (Ridge Rd pole 9), behind fuse RIDGE
        Against the map:
          Lost power 2026-03-02 14:02:10 to 16:37:10 UTC-06:00
            when fuse RIDGE was open 2026-03-02 14:05:00 to 16:40:00 UTC-06:00
        Other fuses are ruled out, because it had power while:
          fuse MILL was open 2026-06-09 22:47:00 to 2026-06-10 01:15:00 UTC-05:00

- `--clock-error 2m` says how far a meter's times may be from the fuse log's. It's 5m by default. If
  many outages pair with nothing, it's probably too small, and the list will have good homes on it.
- `--since 2026-04-01T00:00:00-05:00` starts the check from that time, which needs a UTC offset. See
  [Starting from a given time](#starting-from-a-given-time).
- `--check-log` sends logged operations that the records dispute to the office, and sends no crew
  because of them. See [Checking the log](#checking-the-log).
- `--details` also names each waiting or unchecked meter, and each record that was set aside.

It exits with 0 whether or not any meter is listed, 1 for a mistake in a file, 2 for a wrong option
or a file that can't be read, and 3 if the list couldn't be written.

## The three files

They're CSV in UTF-8, with a header row. Times have a UTC offset, as in `2026-03-02T14:05:00-06:00`.

| File | Columns | Each row is |
|-|-|-|
| map | `kind`, `id`, `fed_by`, optionally `location` | a `meter` fed by a transformer, a `transformer` fed by a fuse, or a `fuse` fed by another fuse or by nothing. Enter breakers and reclosers as fuses. |
| fuses | `fuse`, `opened`, `closed`, optionally `confirmed` | one operation of a fuse. `confirmed` is `yes`, `no` or empty, in any case, and is only read with `--check-log`. |
| meters | `meter`, `power`, `from`, `to` | a time when a meter's power was `off`, or `on` without a break |

`on` rows are optional, but they're the only way to say that a meter had power through an operation.

Don't use ditto marks (`"`), since CSV reads all that's between two of them as one cell. A quoted cell
that holds a line break is refused, with the line where it opens, if its opening quote is followed, apart
from spaces, by a comma or the line's end. **Other stray quotes can still pair up across rows,** as
`"ice` and `wind"` would, and then hide a row with no warning.

## How it decides

An outage agrees with a transformer if fuses upstream of it opened as the outage began, closed as it
ended, and kept it dark in between, all within the clock error. An `on` row agrees if none of those
fuses was open. An outage that agrees with no place on the map is set aside. If a meter went dark with
a drawn fuse but that record can't be used, the log may have closed the fuse late, so the `on` rows
that contradict the operation are set aside too. A meter is listed if a usable record disagrees with
its drawn transformer. NOTES.md has the finer rules.

`off` rows that are at most a second apart are one outage, unless an `on` row overlaps the gap. So an
export may stop at 23:59:59 and go on at 00:00:00. The rows can't show whether the power really came
back for that second, so **it counts against the clock error:** by default, a meter that has such a
gap between two real outages is only sure to be judged fairly if its times are within 4m59s.

Outages can't tell apart transformers that are directly behind the same fuse. And an outage with an
unlogged cause can match some other fuse by chance, so an entry with one outage is the weakest.

## Starting from a given time

Use `--since` once repairs have moved homes to other transformers. Older records describe wiring that's
gone, and can list a home that's now drawn correctly. **Choose a time after the last such repair, with
no fuse open then or within the clock error before.** The files needn't be trimmed, though a mistake
in them is refused however old its row is.

Operations that opened before that time are left out, and the summary counts them. An outage that began
before it is set aside, and so is an `on` row that ended at or before it. That reason outranks the
others, except for a row with no end or a meter that isn't on the map. An `on` row that runs past the
start time isn't trimmed, and is still set aside if an old outage overlaps it. Verdicts, candidates,
evidence and log checks come from what remains, so a later start leaves more meters unchecked.

If a fuse opened just before the start time, a fast clock can put its outage just after, where it may
pair with some other fuse. So an outage is set aside too if any place on the map agrees with it by the
whole log, but not by the operations that remain. A quiet start time loses no outage that way.

## Checking the log

One operation that's logged under the wrong fuse can put every home behind two fuses on the list. With
`--check-log`, each operation is first compared with the records. An outage is *near* an operation if
they overlap or are at most the clock error apart.

- A meter that's drawn behind the fuse is **for** the operation if an outage agrees with its drawn
  transformer and *spans* the operation: it starts at most the clock error after the opening, and ends at
  most the clock error before the closing. Any other outage that agrees counts neither way. The meter is
  **against** if a near outage disagrees, or an `on` record contradicts the operation.
- A meter that's drawn elsewhere is **against** if an outage disagrees with its drawn transformer, and
  matches both of the operation's ends within the clock error.

A transformer is for if any of its meters is, and otherwise against if any is. The operation is
**disputed** if at least three are against, and they're more than a quarter of those for or against.
It's then printed after the field entries, under `LOG CHECKS`.

    [ ] The log says fuse CREEK was open 2026-03-02 14:00:00 to 16:00:00 UTC
        Transformers against: 5, for: 0
        3 behind fuse CREEK, such as meter 101: Had power 2026-03-02 08:00:00 to 20:00:00 UTC
        2 behind fuse RIDGE, such as meter 201: Lost power 2026-03-02 14:01:00 to 16:01:00 UTC

An outage is set aside if it's near a disputed operation whose fuse is upstream of its drawn
transformer, or of any place that it agrees with. The field list comes from the remaining records and
the undisputed operations. A meter that this takes off the list is counted as **waiting**.

**The records can't settle whether the log or the map is wrong.** Three transformers that are drawn
behind the wrong fuse can dispute a true entry, just as a mistake in the log would. So the office has to
check each one, and then correct it, or put `yes` in its `confirmed` column, and run the command again.
A confirmed operation is never disputed. A wrong entry that too few transformers speak against is still
used, and can still put good homes on the list.

## What's proved and what's tested

The proofs start from the parsed map, operations and rows. They end at the verdicts and the evidence
that the list is printed from. They cover every run that finishes, but don't show that it will.
[src/survey_rules.stet](src/survey_rules.stet) has the exact rules for a verdict.

A *record* is a meter's row, or several that were joined. It's *usable* unless it was set aside.

Proved, of the list without `--check-log`. With `--since`, the log here is the operations that remain.

- **If the files are otherwise true, a correctly drawn meter is never listed, and a listed meter's real
  transformer is among its candidates.** That needs all of these ([src/truth.stet](src/truth.stet)):
  - The map's fuses and transformers are right. So is the log, and it has the cause of every outage.
    Any number of fuses may be open at once.
  - The meter's rows are true, with each end within the clock error. They may be repeated or split, and
    `on` rows and whole outages may be missing.
  - No outage is reported only in part, since a part can pair with the wrong fuse. Its rows run without
    a break from its start, either to its end or to a later row that has no end. A row with no end
    covers only the moment that it starts, so it doesn't lead on to the next day's row.
  - A gap of up to a second isn't a break, if no `on` row is there. The row before it is read as running
    on through the gap, and still has to be within the clock error.
- **A meter is listed exactly when one of its usable records disagrees with where it's drawn.** Its
  candidates are all of the transformers that agree with every usable record, and no others. With no
  usable records it's unchecked. Its evidence against the map is exactly the records that disagree.
- **Silence never turns into a record of power.** Each moment of a usable record is in one of that
  meter's own rows, of the same kind, or in one of those gaps of up to a second within an outage. But an
  outage is taken to show power just before and just after it, even if the export only cut it short.
- **No meter's row is dropped.** All of it is in a usable record, or in one that was set aside, and the
  rule for the reason that's given does apply to it. An `on` row is never lost because of the `on` rows
  next to it.
- **An `on` row isn't used against a drawn fuse's operation whose times are in doubt.** A set-aside outage
  of that meter casts doubt if it overlaps the operation, and is longer than twice the clock error. So
  does an `off` row with no end that starts during the operation or within the clock error before it,
  unless an ended outage starts at the same moment. The meter's other outages are still used, so a late
  closing time can still list a good home.
- **A transformer is judged by the logged operations of the fuses between it and the substation:** all
  of them, and no others.
- **A transformer never agrees with a record of power while it was dark, or with an outage while it had
  power.** That covers the moments that are more than the clock error from any operation's start or
  end. So where two operations overlap only briefly, it can agree with a meter whose power came back
  between them.

Proved with `--check-log` ([src/log_check_rules.stet](src/log_check_rules.stet)):

- **Checking the log never adds a meter to the list, or takes a candidate from one that stays on it.**
- **The waiting meters are exactly those that it takes off the list,** and there are none unless an
  operation is disputed.
- The records that stop being usable are exactly the outages that may belong to a disputed operation.
  Each is set aside for that reason, and those already set aside keep theirs. Who's listed, and their
  candidates, then follow exactly from the remaining records and the undisputed operations.
- **A silent meter never counts for or against an operation.** A meter only counts through a record
  that's near the operation, and is made of its own rows, apart from the gaps of up to a second above.
- **A meter never counts for an operation unless one of its outages spans it.** The rest of choosing a
  side, grouping meters by transformer and adding up are only tested.
- A confirmed operation is never disputed.

Proved with `--since` ([src/start_rules.stet](src/start_rules.stet)):

- **No meter is listed because of an operation or an outage that began before the start time,** or a
  record of power that ended by then. That goes by the times in the files, so an outage whose early
  part is missing can count as new. An old outage can still keep a wrongly drawn meter off the list, by
  getting its `on` row set aside.
- The operations that are left out, and counted, are exactly those that opened before the start time.
  Old records are set aside as from before it, except for a row with no end or a meter that isn't on
  the map.
- **No start time lists a correctly drawn meter that was never moved,** if the files are true as above,
  old rows included. On the same terms, **a listed meter's real transformer is among its candidates,
  whatever the start time.** For a meter that was moved before the start time, which is what the option
  is for, both are only tested.

Only tested:

- Parsing the files, looking up names, refusing mistakes, and passing each step's result to the next.
- That every other record which should be set aside is, that rows are set aside as not on the map only
  when they aren't on it, and that `on` rows are joined wherever they may be. The whole survey is
  compared with a slow model in 8,000 made-up storms, and with the truth in 4,000. They have several
  meters and transformers, blinks, and split, cut, repeated, contradictory, unended and zero-length rows.
- That cutting up to a second out of an outage's rows changes nothing that's found, in 2,000 storms.
- The printed list. For 1,000 more storms it's read back, and has to have exactly the model's meters,
  transformers, records and counts, and the operations that it shows as evidence.
- Which operations are disputed, with their counts and examples. They and the survey that follows are
  compared with a slow model in 2,000 storms whose logs have mistakes, and the printed list is read
  back in 300. In 500 more, cutting an outage's rows changes nothing.
- That a start time before everything changes only its two lines, in 400 storms. That a record from
  before the start time has no vote, and the rest of `--since`: it's compared with the slow model in
  7,000 storms, many with meters that were moved, and the printed list is read back in 400.
- Size: 100,000 meters, 10,000 operations and 1.5 million records take about 3 seconds and 160 MB.
  A file with quotes in it is held in memory twice. Hundreds of outages behind one breaker, or
  thousands of meters on one transformer, take seconds too. With 3% of those operations under the wrong
  fuse, `--check-log` takes about 4 seconds and 210 MB. `--since` takes about as long as a plain run,
  and up to 280 MB if it sets every record aside.
- With 4,000 fuses behind one breaker, a million outages whose closings were logged late take about a
  second, and so do 200 listed meters with 300 outages each. If hundreds of the breaker's fuses are open
  during each of those late outages, or one of them stays open for years, it can take 10 to 20 seconds.
