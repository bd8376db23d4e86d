// Picks out the records and fuse operations that support an entry on the field check list.

import ./agreement { ClockError, Record }
import ./fuse_log { FuseLog }
import ./fuse_operations { Operation }
import ./spans { Span }
import ./wiring { FuseId, Wiring }

pub data Clue {
  record: Record,
  // The operations that could have caused an outage.
  paired_with: List<Operation>,
  // The operations that should have kept the meter dark, if it's where it's drawn.
  in_spite_of: List<Operation>,
}

pub data Evidence {
  against_map: List<Clue>,
  other_outages: List<Clue>,
  // One operation for each fuse that the outages would allow, but that a record of power rules out.
  other_fuses: List<Operation>,
}

// Whether some place that fits the meter saw the same operations near the outage as the stand-in.
// Whatever cuts a place off also cuts off all those beyond it. So a place beyond the stand-in has
// all of the stand-in's operations, and if it has just as many, it has no others.
fn stands_for_a_fit(
  log: FuseLog,
  stand_in: FuseId,
  outage: Span,
  does_fit: SideTable<FuseId, Bool>,
  error: ClockError,
) -> Bool {
  seen = log.places[stand_in].operations.near(outage, error).size
  log.tree.nodes[stand_in].beyond.any(place => {
    does_fit[place] and log.places[place].operations.near(outage, error).size == seen
  })
}

// In a storm, far-off fuses match an outage by chance. They're left out once the meter's other
// records have shown where it could be. Each place that's returned stands for those beyond it that
// had no other cuts near the outage.
fn likely_places(
  log: FuseLog,
  outage: Span,
  does_fit: SideTable<FuseId, Bool>,
  error: ClockError,
) -> List<FuseId> {
  explaining = Set.of(log.stand_ins(outage, error))
    .keys()
    .filter(place => log.places[place].agrees(Record { power: :off, span: outage }, error))
  fitting = explaining.filter(place => stands_for_a_fit(log, place, outage, does_fit, error))

  if fitting.is_empty() { explaining } else { fitting }
}

fn paired_operations(
  log: FuseLog,
  record: Record,
  does_fit: SideTable<FuseId, Bool>,
  error: ClockError,
) -> List<Operation> {
  if record.power is :on { return [] }
  outage = record.span
  padded = Span { from: outage.from - error, to: outage.to + error }
  var paired = List<Operation>()
  for place in likely_places(log, outage, does_fit, error) {
    during = log.places[place].operations.near(outage, error)
      .filter(operation => padded.covers(operation.open))

    // A fuse that opened and closed while the line was already dead caused nothing.
    paired.append(during.filter(inner => {
      not during.any(outer => outer.open.covers(inner.open) and not inner.open.covers(outer.open))
    }))
  }

  fuse_operations.in_order(paired)
}

fn other_fuses(
  map: Wiring,
  log: FuseLog,
  drawn: FuseId,
  usable: [Record],
  error: ClockError,
) -> List<Operation> {
  outages = usable.filter(record => record.power is :off)
  powered = usable.filter(record => record.power is :on)

  var in_question = SideTable<FuseId, Bool>.filled(map.fuses, false)
  for place, does_fit in log.places_that_fit(outages, error) {
    if not does_fit { continue }
    for fuse in map.path(place) { in_question[fuse] = true }
  }

  // A drawn fuse's operation that's ruled out is already shown against the map.
  for fuse in map.path(drawn) { in_question[fuse] = false }

  var found = List<Operation>()
  for operation in log.operations {
    if not in_question[operation.fuse] { continue }
    if powered.any(record => agreement.rules_out(record, operation.open, error)) {
      found.push(operation)
      in_question[operation.fuse] = false
    }
  }

  found
}

pub fn gather(
  map: Wiring,
  log: FuseLog,
  drawn: FuseId,
  usable: [Record],
  error: ClockError,
) -> Evidence {
  // Every usable record that contradicts the map is shown as against it, and no other is.
  claim every record: Record {
    (any clue in result.against_map { clue.record == record })
      == (usable.has(record) and not agreement.agrees(log.places[drawn].cuts(), record, error))
  }

  place = log.places[drawn]
  does_fit = log.places_that_fit(usable, error)
  var against_map = List<Clue>(), other_outages = List<Clue>()
  by_time = usable.sorted_by(each_one => each_one.span.from)
  for at, record in by_time {
    invariant every shown in against_map {
      usable.has(shown.record) and not agreement.agrees(place.cuts(), shown.record, error)
    }

    invariant every done in by_time[..at] {
      agreement.agrees(place.cuts(), done, error)
        or any shown in against_map { shown.record == done }
    }

    clue = Clue {
      record,
      paired_with: paired_operations(log, record, does_fit, error),
      in_spite_of: place.operations.near(record.span, error)
        .filter(operation => agreement.rules_out(record, operation.open, error)),
    }

    if not place.agrees(record, error) {
      against_map.push(clue)
    } else if record.power is :off {
      other_outages.push(clue)
    }
  }

  Evidence { against_map, other_outages, other_fuses: other_fuses(map, log, drawn, usable, error) }
}
