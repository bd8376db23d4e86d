// Short ways to write the values that several modules' tests use.

import ./agreement { Power, Record }
import ./fuse_log { FuseLog }
import ./fuse_operations { Operation }
import ./spans { Span }
import ./start_time { StartTime }
import ./wiring { FuseId, MeterId, Wiring }

// The times are in minutes from the start of 1970.
pub fn span(from: Int, to: Int) -> Span {
  Span { from: Moment.epoch() + from * 1m, to: Moment.epoch() + to * 1m }
}

pub fn start_at(minute: Int) -> StartTime { StartTime { moment: span(minute, minute).from } }

pub fn off(from: Int, to: Int) -> Record { Record { power: :off, span: span(from, to) } }
pub fn on(from: Int, to: Int) -> Record { Record { power: :on, span: span(from, to) } }

// The two CSV cells for a span.
pub fn cells(from: Int, to: Int) -> Text { "{span(from, to).from},{span(from, to).to}" }

// MAIN feeds EAST and WEST, and EAST feeds TAP. SPARE has nothing behind it.
pub const map_text = """
  kind,id,fed_by
  fuse,MAIN,
  fuse,EAST,MAIN
  fuse,WEST,MAIN
  fuse,TAP,EAST
  fuse,SPARE,MAIN
  transformer,E1,EAST
  transformer,E2,EAST
  transformer,T1,TAP
  transformer,W1,WEST
  meter,ann,W1
  meter,bob,E1
  """

pub fn fuse(map: Wiring, name: Str) -> FuseId { map.find_fuse(name) else panic("no such fuse") }

pub fn log_of(map: Wiring, operations: [(Str, Int, Int)]) -> FuseLog {
  FuseLog(map, operations.map(((name, opened, closed)) => Operation {
    fuse: fuse(map, name),
    open: span(opened, closed),
  }))
}

pub fn cuts_at(log: FuseLog, place: FuseId) -> List<Span> {
  log.places[place].operations.items.map(operation => operation.open)
}

pub fn log_text(operations: [(Str, Int, Int)]) -> Text {
  var text = "fuse,opened,closed\n"
  for (name, opened, closed) in operations { text.add("{name},{cells(opened, closed)}\n") }
  text
}

pub fn meter(map: Wiring, name: Str) -> MeterId { map.find_meter(name) else panic("no such meter") }

pub fn records_text(name: Str, records: [Record], unended: [(Power, Int)] = []) -> Text {
  var text = "meter,power,from,to\n"
  for record in records {
    text.add("{name},{record.power.name},{record.span.from},{record.span.to}\n")
  }

  for (power, from) in unended { text.add("{name},{power.name},{span(from, from).from},\n") }
  text
}
