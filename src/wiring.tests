fn refusal(body: Str) -> Text {
  _ = read("kind,id,fed_by\n{body}") catch e { return "{e.line}: {e.problem}" }
  "accepted"
}

test "rows and columns may come in any order" {
  map = read("""
    Location, Fed_By ,ID,Kind,phase
    "1 Elm Rd, rear",7,7,Meter,A
    ,B,7,transformer,A
    ,A, B ,fuse,A
    ,,A,fuse,ABC
    ,,,,
    """)
  meter = map.meters[map.find_meter("7") else panic("it's on the map")]
  expect meter.location == "1 Elm Rd, rear"
  expect map.path(map.transformers[meter.drawn_on].fuse).map(id => copy map.fuses[id].name)
    == ["B", "A"]
  expect map.find_fuse("7") is none and map.find_meter("A") is none
}

test "a mistake in the map is refused with its line" {
  expect refusal("pole,P,") == "2: kind is pole, not fuse, transformer or meter"
  expect refusal("fuse,,") == "2: the id cell is empty"
  expect refusal("transformer,T,") == "2: the fed_by cell is empty"
  expect refusal("fuse,A,\nfuse,A,") == "3: the fuse A is also on line 2"
  expect refusal("fuse,A,B") == "2: the map has no fuse named B"
  expect refusal("transformer,T,B") == "2: the map has no fuse named B"
  expect refusal("fuse,A,\nmeter,M,A") == "3: the map has no transformer named A"
  expect refusal("fuse,\"A,") == "2: a quote isn't closed"
  expect read("kind,id\n") fails BadRow { line: 1, .. }
  expect read("") fails BadRow { .. }
}

test "a loop of fuses is refused" {
  expect refusal("fuse,A,A") == "2: the fuse A is upstream of itself"
  expect refusal("fuse,A,B\nfuse,B,C\nfuse,C,B") == "3: the fuse B is upstream of itself"
  expect refusal("fuse,A,C\nfuse,B,C\nfuse,C,") == "accepted"
}
