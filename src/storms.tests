// The survey of made-up storms, checked against what really happened and against the slow model.

import random
import ./agreement { Record }
import ./diagnosis
import ./fuse_log
import ./made_up { Report, Storm }
import ./model { Answer, Aside, Finding }
import ./records { Reason, SetAside }
import ./wiring

fn as_report(record: Record) -> Report {
  from = record.span.from.seconds() / 60
  Report { is_off: record.power is :off, from, to: record.span.to.seconds() / 60 }
}

fn as_asides(set_aside: [SetAside]) -> List<Aside> {
  model.in_order(set_aside.map(aside => Aside {
    report: as_report(aside.record),
    reason: aside.reason,
  }))
}

// What the program finds for each meter, and last for the one that isn't on the map.
fn program_findings(storm: Storm) -> List<Finding> {
  map = wiring.read(storm.map_text())
  log = fuse_log.read(storm.log_text(), map)
  survey = diagnosis.survey(map, log, records.read(storm.records_text(), map), storm.error * 1m)
  on_map = survey.meters.items.map(found => {
    answer: Answer = match found.verdict {
      :unchecked => :unchecked
      :consistent => :consistent
      :elsewhere(ids) => :elsewhere(ids.map(id => Int(id)))
    }

    usable = found.usable.map(as_report).sorted()
    Finding { answer, usable, set_aside: as_asides(found.set_aside) }
  })

  on_map + [Finding { answer: :unchecked, usable: [], set_aside: as_asides(survey.strays) }]
}

test "a correctly drawn meter is never listed, and a listed one's real transformer is named" {
  set_time_limit(120s)
  var rng = random.new(1), listed = 0
  for _ in 0..2000 {
    (storm, really_on) = made_up.honest_storm(edit rng)
    findings = program_findings(storm)
    for meter, real in really_on {
      if findings[meter].answer is :elsewhere(candidates) {
        expect real != storm.drawn_on[meter] and candidates.has(real)
        listed += 1
      }

      expect findings[meter] == model.finding(storm, meter)
    }
  }

  expect listed > 600
}

test "the survey matches the model, even for a meter that was moved or has a bad clock" {
  set_time_limit(120s)
  var rng = random.new(2), with_none = 0, with_one = 0, with_several = 0
  var reasons = List<Reason>()
  for _ in 0..2000 {
    storm = made_up.wild_storm(edit rng)
    for meter, found in program_findings(storm) {
      expect found == model.finding(storm, meter)
      reasons.append(found.set_aside.map(aside => aside.reason))
      :elsewhere(candidates) = found.answer else continue
      match candidates.size {
        0 => with_none += 1
        1 => with_one += 1
        else => with_several += 1
      }
    }
  }

  expect with_none > 100 and with_one > 100 and with_several > 100
  for reason in Reason.all { expect reasons.count(given => given == reason) > 20 }
}
