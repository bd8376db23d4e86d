// Counts the transformers for and against each logged operation, and finds those that are disputed.

import ./agreement { ClockError }
import ./diagnosis { Sifted }
import ./fuse_log { FuseLog }
import ./fuse_operations { Operation }
import ./log_file { Confirmed }
import ./records { Records }
import ./votes { Vote }
import ./wiring { FuseId, MeterId, Wiring }

// The transformers directly behind one fuse that are against an operation.
pub data Objection { transformers: Size, example: Vote }

// It counts transformers, and not meters.
pub data Tally { in_favor: Size = 0, against: Size = 0, objections: Map<FuseId, Objection> = Map() }

pub data Dispute { operation: Operation, tally: Tally }

// One vote for an operation outweighs any against it. The rest of the order picks the record to
// show.
fn outranks(a: Vote, b: Vote) -> Bool {
  if a.is_for != b.is_for { return a.is_for }
  if a.record.power != b.record.power { return a.record.power is :off }
  (a.meter, a.record.span.from, a.record.span.to, a.record.span.offset)
    < (b.meter, b.record.span.from, b.record.span.to, b.record.span.offset)
}

// Returns the one vote that speaks for a transformer, on each operation that its meters voted on.
fn transformer_votes(
  map: Wiring,
  log: FuseLog,
  meters: [MeterId],
  reported: Records,
  sifted: SideTable<MeterId, Sifted>,
  error: ClockError,
) -> Map<Operation, Vote> {
  proved require diagnosis.all_keep_silence(sifted, reported)

  // A meter that's silent about an operation never puts its transformer on either side.
  claim every operation, vote in result {
    vote.operation == operation
      and meters.has(vote.meter)
      and reported.by_meter.get(vote.meter) is some(rows)
      and vote.rests_on(rows, error)
  }

  claim every _, vote in result { vote.is_borne_out(error) }

  var leading = Map<Operation, Vote>()
  for id in meters {
    for vote in votes.of_meter(map, log, id, reported.by_meter[id], sifted[id], error) {
      edit leader = leading.get_or_insert(vote.operation, vote)
      if outranks(vote, leader) { leader = vote }
    }
  }

  leading
}

// Counts a transformer that's directly behind the fuse.
fn Tally.add(edit self, fuse: FuseId, vote: Vote) {
  if vote.is_for {
    @in_favor += 1
    return
  }

  @against += 1
  edit objection = @objections.get_or_insert(fuse, Objection { transformers: 0, example: vote })
  objection.transformers += 1
  if outranks(vote, objection.example) { objection.example = vote }
}

fn Tally.is_disputed(self) -> Bool { @against >= 3 and 4 * @against > @against + @in_favor }

// Returns them in the log's order.
pub fn find(
  map: Wiring,
  log: FuseLog,
  confirmed: Confirmed,
  reported: Records,
  sifted: SideTable<MeterId, Sifted>,
  error: ClockError,
) -> List<Dispute> {
  proved require diagnosis.all_keep_silence(sifted, reported)
  claim every dispute in result {
    log.operations.has(dispute.operation) and not confirmed.has(dispute.operation)
  }

  var tallies = Map<Operation, Tally>()
  ids = map.meters_by_transformer()
  for neighbors in ids.chunks_by(id => map.meters[id].drawn_on) {
    for operation, vote in transformer_votes(map, log, neighbors, reported, sifted, error) {
      tallies.get_or_insert(operation, Tally {}).add(map.drawn_place(vote.meter), vote)
    }
  }

  log.operations.filter_map(operation => {
    tally = try tallies.get(operation)
    if tally.is_disputed() and not confirmed.has(operation) {
      Dispute { operation, tally }
    } else {
      none
    }
  })
}
