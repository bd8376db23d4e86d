# Notes

## Open questions about the spec

None.

## Rules that must always hold

The tests cite these by number.

1. Silence shows nothing. A meter that reported nothing, or has a gap in its rows, is never assumed to
   have had power then, and never counts for or against an operation that it was silent about. That's
   so even if it reported other outages. Only an `on` row shows power, or an outage just before and
   just after itself.
2. A proposed transformer agrees with every usable record of that meter.
3. When several transformers fit, all of them are listed and none is chosen. Nothing is ranked, not
   even by how closely the times match.
4. If the files are otherwise true and a meter was never moved, no crew is sent to it if it's drawn
   correctly, and its real transformer is among its candidates if it's listed. That's so whatever the
   start time, however many fuses were open at once, and even if its clock was off by up to the clock
   error. A gap that's filled between two `off` rows counts against the clock error.
5. Every meter with a usable record that contradicts the map is on the list, with that record.
6. No input is dropped quietly: a row is used, counted as set aside, or refused with its line.
7. Splitting an `off` row that has an end in two, with up to a second missing between the pieces and no
   `on` row there, never changes whether its meter is listed, or its candidates.
8. Checking the log never adds a meter to the field list, or takes a candidate from one that stays.
9. Every meter that it takes off the list is counted as waiting, and none waits unless an operation is
   disputed.
10. A meter never counts for an operation unless one of its outages spans that operation, within the
    clock error.
11. No meter is listed because of an operation or an outage that began before the start time.
12. A start time that's earlier than everything in the files changes nothing but the summary's two
    lines about it.

With `--check-log`, rules 2, 3 and 5 go by the undisputed operations and the records that stay usable.
With `--since`, they go by the operations and records that remain, and rules 8 and 9 compare lists that
have the same start time. Rule 4 still goes by the whole log.

## Other rules

### Reading the files

- Column names, kinds, `off` and `on` may be in any case, but ids have to match exactly. Spaces around
  a cell, other columns and empty rows are ignored. Each kind of thing on the map has its own ids.
- A file is refused if a column that's read appears twice, or a row has too few or too many cells.
- A tab after a ditto mark counts as a space. The mark is refused even in the header or an empty row.
- A meter's record is set aside if it has no end, or if the meter isn't on the map. An operation is
  refused if it has no end or its fuse isn't on the map, as skipping it could put good homes on the
  list.

### Joining a meter's rows

- `off` rows are joined where they overlap or touch. Across a gap of up to a second, the earlier row is
  read as running on to the next one's start. After any other stop, the outage is taken to be over.
- Two `on` rows that touch or overlap stay apart only if joining them would rule out an operation, of
  any fuse, that neither does alone.
- Where `off` and `on` overlap, the whole outage and the `on` rows that it overlaps are set aside.
  Rows that only touch don't overlap, even if the outage between two `on` rows has no length. An `on`
  row is always set aside whole, and never trimmed.
- A row with no end is read as the moment that it starts, and contradicts a row of the other kind that
  runs through that moment. An `on` one overlaps a gap only if it starts strictly inside it. An `off`
  one never runs on to the next row, or keeps a gap from being filled.
- An outage has no end if an unended `off` row starts during it, or just as it stops, once its gaps are
  filled. One that starts just as it starts is only an earlier copy, and the outage is used.

### Comparing records with the log

- An outage no longer than twice the clock error is too brief to pair, and is set aside, even if it
  matches the log exactly.
- The order of the log's times isn't trusted within twice the clock error, so operations with that much
  of a gap or an overlap can explain one outage, or two. If a tap's fuse is logged as opening just
  before its feeder closed, a meter that came back with the feeder still fits the tap.
- Two things cast doubt on the times of a drawn fuse's operation. One is a set-aside outage that
  overlaps it, unless that's too brief, since a blink followed by power is just what a home on the next
  tap sees. The other is an unended `off` row that starts before it closes, and no earlier than the
  clock error before it opens. An earlier copy doesn't count, even if its outage is set aside.
- Doubt costs the meter just the `on` rows that contradict that operation, and not those next to them.
  A record that's already set aside keeps its reason.
- Doubt stays with the drawn fuses. So a late closing time for another fuse can rule out a listed
  meter's real transformer.
- The map is taken to have been the same throughout, or since the start time if there is one. A meter
  that was moved partway through may be listed with no transformer that fits.

### The list

- A repeated operation counts once, and so does a joined record. Rows that are set aside before
  joining (unended, not on the map, or any `on` row) count each time that they appear.
- Entries are sorted by drawn fuse, transformer and meter, with names compared as text.
- An entry says that the transformer itself may be behind another fuse, if there's one place where
  all of that transformer's meters fit.
- More than 12 candidates are listed without locations. Beyond 6, the other fuses that an entry's
  `on` records rule out are only counted.

### With `--check-log`

- Each operation is judged once, by the whole log and the records as they stand without the option.
  Disputing one never changes the count for another.
- Set-aside records count, unless they have no end, the meter says both off and on, or it isn't on the
  map. An outage that goes on in an unended row has no end, even if the reason that's given for it is
  that it's too brief or unpaired. A too-brief outage can count for an operation that it spans, but
  never against one.
- An outage may belong to a disputed operation through any place that it agrees with, even a fuse that
  directly feeds no transformer.
- Records aren't joined or paired again without the disputed operations. One that's already set aside
  keeps its reason, even an `on` row that was set aside over an operation that's now disputed.
- A waiting meter is counted only as that, even if it has no usable records left. A meter that wasn't
  listed, and has none left, is unchecked.
- `yes` on any copy confirms an operation, whatever UTC offset that copy is written in.
- The count of fuse operations includes the disputed ones. The counts of disputed operations and of
  waiting meters are printed even if they're 0, and so is the heading `WAITING METERS` with `--details`.
  `LOG CHECKS` is left out if it's empty.
- Log checks are sorted by opening, closing and fuse name. Each has a line, in name order, for each
  fuse that directly feeds transformers that are against. It shows one of their records that counted
  against: an outage if there is one, then the first by meter name, start and end.

### With `--since`

- Times are compared with the start time as they're written, with no allowance for clock error. A
  fraction of a second in the start time counts, but isn't shown.
- An outage that some place needs a left-out operation for is set aside as from before the start time
  only if it would otherwise be usable. So if it pairs with none of the operations that remain, it's set
  aside as unpaired. That place may be a fuse that directly feeds no transformer.
- `off` rows are joined first, so an outage that began before the start time is set aside whole. It gets
  that reason even if it goes on in an unended row. Only that row keeps "it has no end time".
- `on` rows are compared with the start time one by one, before they're joined. An operation that's left
  out doesn't keep two of them apart.
- An outage from before the start time casts doubt on a remaining operation that it overlaps, like any
  other that's set aside. An unended row still contradicts and casts doubt, however old it is.
- With `--check-log` too, each operation is judged by the operations that remain. So an outage that's
  unpaired because its operation was left out can count against another that it's near.
