// Surveys the meters as if the disputed operations, and their outages, had never been recorded.

import ./agreement { ClockError, Record }
import ./branches { Branch }
import ./diagnosis { Diagnosis, Sifted, Survey, Verdict }
import ./disputes { Dispute }
import ./fuse_log { Confirmed, FuseLog }
import ./records { Records, SetAside }
import ./wiring { FuseId, MeterId, Wiring }

// The survey's verdicts go by the undisputed operations, so its evidence has to as well.
pub data Checked { disputes: List<Dispute>, undisputed: FuseLog, survey: Survey }

// The branches are the whole log's.
data Logs {
  whole: read FuseLog,
  disputed: read FuseLog,
  undisputed: read FuseLog,
  branches: SideTable<FuseId, Branch>,
}

fn is_in_dispute(logs: Logs, drawn: FuseId, record: Record, error: ClockError) -> Bool {
  if record.power is :on { return false }
  outage = record.span
  if logs.disputed.places[drawn].is_cut_near(outage, error) { return true }

  // A place that agrees is beyond a fuse that opened as the outage began. And it needn't be tried
  // unless its own fuse operated near that time, since it would see just what its feeder saw.
  logs.whole.opened_near(outage.from, error).any(first => {
    logs.branches[first.fuse].around(outage, error).any(operation => {
      agreement.is_nearby(operation.open, outage, error)
        and logs.disputed.places[operation.fuse].is_cut_near(outage, error)
        and logs.whole.places[operation.fuse].agrees(record, error)
    })
  })
}

fn diagnose(map: Wiring, logs: Logs, id: MeterId, sifted: Sifted, error: ClockError) -> Diagnosis {
  drawn = map.drawn_place(id)
  var usable = List<Record>(), set_aside = copy sifted.set_aside
  for record in sifted.usable {
    if is_in_dispute(logs, drawn, record, error) {
      set_aside.push(SetAside { meter: map.meters[id].name, record, reason: :disputed })
    } else {
      usable.push(record)
    }
  }

  verdict = diagnosis.judge(map, logs.undisputed, drawn, usable, error)
  is_waiting =
    verdict is not :elsewhere(_) and not diagnosis.fits(logs.whole, drawn, sifted.usable, error)
  Diagnosis { usable, set_aside, verdict: if is_waiting { :waiting } else { verdict } }
}

pub fn survey(
  map: Wiring,
  log: FuseLog,
  confirmed: Confirmed,
  reported: Records,
  error: ClockError,
) -> Checked {
  // The plain survey isn't made first, since a wrong log can give most meters a long list of
  // candidates.
  sifted = diagnosis.sift_all(map, log, reported, error)
  found = disputes.find(map, log, confirmed, reported, sifted, error)
  undisputed = log.without(found.map(dispute => dispute.operation))
  disputed = log.without(undisputed.operations)
  logs = Logs { whole: log, disputed, undisputed, branches: branches.of(log) }

  nothing = Diagnosis { usable: [], set_aside: [], verdict: :unchecked }
  var meters = SideTable<MeterId, Diagnosis>.filled(map.meters, nothing)
  for id: MeterId, _ in map.meters { meters[id] = diagnose(map, logs, id, sifted[id], error) }

  Checked { disputes: found, undisputed, survey: Survey { meters, strays: reported.strays } }
}
