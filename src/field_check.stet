// Goes from the three parsed files to all that the list is written from.

import ./agreement { ClockError }
import ./diagnosis { Survey }
import ./fuse_log { FuseLog }
import ./log_check { Checked, CheckedLog }
import ./log_file { LogFile }
import ./records { Records }
import ./start_time { StartTime }
import ./trimmed_log { TrimmedLog }
import ./wiring { Wiring }

pub data Settings { clock_error: ClockError, since: StartTime? = none, check_log: Bool = false }

// Operations are left out in two steps: first by the start time, and then by checking what remains.
pub data Findings {
  log: TrimmedLog,
  // This is none if the log wasn't checked.
  checked: CheckedLog?,
  survey: Survey,
}

// The survey's verdicts go by these operations, so its evidence has to as well.
pub fn Findings.used_log(self) -> read FuseLog {
  if @checked is some(checked) { checked.undisputed } else { @log.remaining }
}

pub fn run(map: Wiring, take file: LogFile, reported: Records, settings: Settings) -> Findings {
  log = TrimmedLog(FuseLog(map, file.operations), settings.since)
  if settings.check_log {
    Checked { log: checked, survey } =
      log_check.survey(map, log, file.confirmed, reported, settings.clock_error)
    Findings { log, checked, survey }
  } else {
    survey = diagnosis.survey(map, log, reported, settings.clock_error)
    Findings { log, checked: none, survey }
  }
}
