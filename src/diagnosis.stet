// Compares each meter with the map, and narrows down where the inconsistent ones could be.

import ./agreement { ClockError, Record }
import ./fuse_log { FuseLog }
import ./records { Reason, Records, SetAside }
import ./wiring { FuseId, MeterId, TransformerId, Wiring }

pub type Verdict =
  | unchecked                                   // It has no usable records.
  | consistent                                  // Nothing that it reported is against the map.
  | elsewhere(candidates: List<TransformerId>)  // There may be several of these, or none.

pub data Diagnosis { usable: List<Record>, set_aside: List<SetAside>, verdict: Verdict }

pub data Survey {
  meters: SideTable<MeterId, Diagnosis>,
  // The records of meters that the map doesn't have.
  strays: List<SetAside>,
}

// An outage is usable if it pairs with the log anywhere at all, and not just where it's drawn.
fn why_unusable(log: FuseLog, drawn: FuseId, record: Record, error: ClockError) -> Reason? {
  if record.power is :on { return none }
  if agreement.is_too_brief(record.span, error) { return :too_brief }

  // Most meters are drawn correctly, so this usually saves the search.
  if agreement.explains(log.places[drawn].cuts, record.span, error) { return none }
  if log.places_explaining(record.span, error).is_empty() { :unpaired } else { none }
}

pub fn fits(log: FuseLog, place: FuseId, usable: [Record], error: ClockError) -> Bool {
  usable.all(record => agreement.agrees(log.places[place].cuts, record, error))
}

fn candidates(
  map: Wiring,
  log: FuseLog,
  usable: [Record],
  error: ClockError,
) -> List<TransformerId> {
  var does_fit = SideTable<FuseId, Bool>.filled(map.fuses, false)
  for place: FuseId, _ in map.fuses { does_fit[place] = fits(log, place, usable, error) }

  var found = List<TransformerId>()
  for id: TransformerId, transformer in map.transformers {
    if does_fit[transformer.fuse] { found.push(id) }
  }

  found
}

fn judge(map: Wiring, log: FuseLog, drawn: FuseId, usable: [Record], error: ClockError) -> Verdict {
  if usable.is_empty() { return :unchecked }
  if fits(log, drawn, usable, error) { return :consistent }
  :elsewhere(candidates(map, log, usable, error))
}

fn diagnose(
  map: Wiring,
  log: FuseLog,
  id: MeterId,
  reported: [Record],
  error: ClockError,
) -> Diagnosis {
  meter = map.meters[id]
  drawn = map.transformers[meter.drawn_on].fuse
  var usable = List<Record>(), set_aside = List<SetAside>()
  for record in reported {
    match why_unusable(log, drawn, record, error) {
      some(reason) => set_aside.push(SetAside { meter: meter.name, record, reason })
      none => usable.push(record)
    }
  }

  verdict = judge(map, log, drawn, usable, error)
  Diagnosis { usable, set_aside, verdict }
}

pub fn survey(map: Wiring, log: FuseLog, reported: Records, error: ClockError) -> Survey {
  nothing = Diagnosis { usable: [], set_aside: [], verdict: :unchecked }
  var meters = SideTable<MeterId, Diagnosis>.filled(map.meters, nothing)
  for id: MeterId, _ in map.meters {
    meters[id] = diagnose(map, log, id, reported.by_meter[id], error)
  }

  var strays = List<SetAside>()
  for aside in reported.set_aside {
    match map.find_meter(aside.meter) {
      some(id) => meters[id].set_aside.push(aside)
      none => strays.push(aside)
    }
  }

  Survey { meters, strays }
}

// Whether there's one place where all of these meters fit. If they share a transformer, then what's
// drawn wrongly may be the transformer and not its meters.
pub fn Survey.could_be_together(
  self,
  map: Wiring,
  log: FuseLog,
  ids: [MeterId],
  error: ClockError,
) -> Bool {
  for place: FuseId, _ in map.fuses {
    if ids.all(id => fits(log, place, @meters[id].usable, error)) { return true }
  }

  false
}

pub fn Survey.set_aside(self) -> List<SetAside> {
  var all = copy @strays
  for meter in @meters { all.extend(meter.set_aside) }
  all
}
