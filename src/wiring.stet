// The wiring map: a tree of fuses, with transformers behind them and meters on those.

import ./rows { BadRow }

pub type FuseId = index of Wiring.fuses
pub type TransformerId = index of Wiring.transformers
pub type MeterId = index of Wiring.meters

// A fuse with nothing upstream is fed by the substation.
pub data Fuse { name: Text, upstream: FuseId? }
pub data Transformer { name: Text, fuse: FuseId, location: Text = "" }
pub data Meter { name: Text, drawn_on: TransformerId, location: Text = "" }

pub type Wiring {
  pub readonly fuses: List<Fuse> = [],
  pub readonly transformers: List<Transformer> = [],
  pub readonly meters: List<Meter> = [],
  fuse_ids: Map<Text, FuseId> = Map(),
  meter_ids: Map<Text, MeterId> = Map(),
}

pub fn Wiring.find_fuse(self, name: Str) -> FuseId? { try @fuse_ids.get(name) }
pub fn Wiring.find_meter(self, name: Str) -> MeterId? { try @meter_ids.get(name) }

// The fuse that directly feeds the transformer that the meter is drawn on.
pub fn Wiring.drawn_place(self, id: MeterId) -> FuseId { @transformers[@meters[id].drawn_on].fuse }

// Returns every meter, sorted by drawn fuse, then transformer, then name.
pub fn Wiring.meters_by_transformer(self) -> List<MeterId> {
  var ids = List<MeterId>()
  for id: MeterId, _ in @meters { ids.push(id) }
  ids.sorted_by(id => (@drawn_place(id), @meters[id].drawn_on))
}

// Returns this fuse and every fuse between it and the substation, nearest first.
pub fn Wiring.path(self, fuse: FuseId) -> List<FuseId> {
  claim result.size > 0 and result[0] == fuse
  claim every step in result { Int(step) < @fuses.size }
  claim every position, step in result { @fuses[step].upstream == result.get(position + 1) }

  var path: List<FuseId> = [fuse], at = fuse
  while @fuses[at].upstream is some(next) {
    invariant path.size > 0 and path[0] == fuse and path[path.size - 1] == at
    invariant every position in 0..path.size - 1 {
      @fuses.get(Int(path[position])) is some(step) and step.upstream == path[position + 1]
    }

    path.push(next)
    at = next
  }

  path
}

pub spec fn Wiring.is_path(self, path: [FuseId]) -> Bool {
  path.size > 0 and every position, step in path {
    @fuses.get(Int(step)) is some(fuse) and fuse.upstream == path.get(position + 1)
  }
}

// Once two paths meet, they go on together.
proof fn paths_merge(map: Wiring, a: [FuseId], in_a: Int, b: [FuseId], in_b: Int) {
  require map.is_path(a) and map.is_path(b)
  require 0 <= in_a < a.size and 0 <= in_b < b.size and a[in_a] == b[in_b]
  claim every later in in_a..a.size { b.has(a[later]) }
  decreases a.size - in_a

  if in_a + 1 < a.size { paths_merge(map, a, in_a + 1, b, in_b + 1) }
}

// What feeds a place's feeder feeds the place. And of any two that feed it, one feeds the other.
pub proof fn feeders_are_in_line(map: Wiring, place: [FuseId], feeder: [FuseId], other: [FuseId]) {
  require map.is_path(place) and map.is_path(feeder) and map.is_path(other)
  require place.has(feeder[0])
  claim if feeder.has(other[0]) { place.has(other[0]) }
  claim if place.has(other[0]) { feeder.has(other[0]) or other.has(feeder[0]) }

  if place.find(feeder[0]) is some(at) {
    paths_merge(map, place, at, feeder, 0)
    paths_merge(map, feeder, 0, place, at)
  }

  if place.find(other[0]) is some(at) { paths_merge(map, place, at, other, 0) }
}

pub proof fn path_goes_on_from_feeder(map: Wiring, place: [FuseId], feeder: [FuseId]) {
  require map.is_path(place) and map.is_path(feeder) and map.fuses[place[0]].upstream == feeder[0]
  claim every fuse: FuseId { place.has(fuse) == (fuse == place[0] or feeder.has(fuse)) }

  paths_merge(map, place, 1, feeder, 0)
  paths_merge(map, feeder, 0, place, 1)
}

type Kind = fuse | transformer | meter

// A row of the map, before the name in fed_by has been looked up.
type Entry { line: Int, fed_by: Text, location: Text }

// Each kind has its own names, so a meter and a transformer may share a number.
type Entries {
  fuses: Map<Text, Entry> = Map(),
  transformers: Map<Text, Entry> = Map(),
  meters: Map<Text, Entry> = Map(),
}

fn read_entries(text: Str) -> Entries {
  var entries = Entries {}
  rows.for_each(text, ["kind", "id", "fed_by"], row => {
    word = rows.cell(row, "kind")
    kind = Kind.from_name(word.lower_ascii())
      else fail BadRow { line: row.line, problem: "kind is {word}, not fuse, transformer or meter" }
    name = rows.filled_cell(row, "id")
    fed_by = if kind is :fuse { rows.cell(row, "fed_by") } else { rows.filled_cell(row, "fed_by") }
    edit named = match kind {
      :fuse => entries.fuses
      :transformer => entries.transformers
      :meter => entries.meters
    }

    if named.get(name) is some(first) {
      fail BadRow { line: row.line, problem: "the {kind.name} {name} is also on line {first.line}" }
    }

    named[name] = Entry { line: row.line, fed_by, location: rows.cell(row, "location") }
  })

  entries
}

fn unknown_feed(entry: Entry, kind: Kind) -> BadRow {
  BadRow { line: entry.line, problem: "the map has no {kind.name} named {entry.fed_by}" }
}

// Returns a fuse that's upstream of itself, if there is one.
fn Wiring.find_loop(self) -> FuseId? {
  var reached_from = SideTable<FuseId, FuseId?>.filled(@fuses, none)
  for start: FuseId, _ in @fuses {
    var at: FuseId? = start
    while at is some(fuse) and reached_from[fuse] is none {
      reached_from[fuse] = start
      at = @fuses[fuse].upstream
    }

    if at is some(fuse) and reached_from[fuse] == start { return fuse }
  }

  none
}

// Reads the map from CSV. Everything is numbered in order of name, so the order of the rows makes
// no difference to the field check list.
pub fn read(text: Str) -> Wiring {
  entries = read_entries(text)
  var map = Wiring {}

  map.fuses = entries.fuses.keys().sorted().map(name => Fuse { name, upstream: none })
  for id: FuseId, fuse in map.fuses { map.fuse_ids[fuse.name] = id }
  for name, entry in entries.fuses {
    if entry.fed_by.is_empty() { continue }
    upstream = map.find_fuse(entry.fed_by) else fail unknown_feed(entry, :fuse)
    map.fuses[map.fuse_ids[name]].upstream = upstream
  }

  if map.find_loop() is some(fuse) {
    name = map.fuses[fuse].name
    fail BadRow { line: entries.fuses[name].line, problem: "the fuse {name} is upstream of itself" }
  }

  map.transformers = entries.transformers.keys().sorted().map(name => {
    entry = entries.transformers[name]
    fuse = map.find_fuse(entry.fed_by) else fail unknown_feed(entry, :fuse)
    Transformer { name, fuse, location: entry.location }
  })

  var transformer_ids = Map<Text, TransformerId>()
  for id: TransformerId, transformer in map.transformers { transformer_ids[transformer.name] = id }

  map.meters = entries.meters.keys().sorted().map(name => {
    entry = entries.meters[name]
    drawn_on = transformer_ids.get(entry.fed_by) else fail unknown_feed(entry, :transformer)
    Meter { name, drawn_on, location: entry.location }
  })

  for id: MeterId, meter in map.meters { map.meter_ids[meter.name] = id }

  map
}
