// Whole lists for meters whose outage records are cut or spoiled, from the real main.

import server/scenarios { CommandResult, run_command, write_file }
import ./main as program

const map_text = """
  kind,id,fed_by
  fuse,MAIN,
  fuse,CREEK,MAIN
  fuse,RIDGE,MAIN
  fuse,MILL,RIDGE
  transformer,T1,CREEK
  transformer,T3,RIDGE
  transformer,T5,MILL
  meter,101,T1
  meter,102,T1
  meter,103,T1
  """

fn check_list(fuses: [Str], meters: [Str], list: Str, options: Str = "") {
  scenarios.run(program.main, autostart: false, () => {
    write_file("map", map_text)
    write_file("fuses", "fuse,opened,closed\n{fuses.join("\n")}")
    write_file("meters", "meter,power,from,to\n{meters.join("\n")}")
    expect run_command("map fuses meters {options}") == CommandResult { stdout: "{list}\n" }
  })
}

// The top of the list, as far as the count of records that were set aside.
fn summary(
  operations: Int,
  listed: Int,
  cleared: Int,
  set_aside: Int,
  error: Str = "5m0s",
) -> Text {
  """
    FIELD CHECK LIST

    Fuse operations: {operations}
    Clock error allowed: {error}
    Meters: 3
      to check in the field: {listed}
      with nothing against the map: {cleared}
      unchecked, with no usable records: {3 - listed - cleared}
    Records set aside: {set_aside}
    """
}

// The top of an entry for a meter that fits anywhere behind RIDGE.
fn behind_ridge(meter: Int) -> Text {
  """
    [ ] Meter {meter}
        Drawn on T1, behind fuse CREEK
        These 2 transformers fit equally well:
          T3, behind fuse RIDGE
          T5, behind fuse MILL
        Or T1 itself is behind another fuse, with all of its meters.
        Against the map:
    """
}

// MILL's operation matches the part of CREEK's that's before midnight.
const overnight: [Str] = [
  "CREEK,2026-03-02T21:00:00Z,2026-03-03T04:00:00Z",
  "MILL,2026-03-02T21:02:00Z,2026-03-02T23:57:00Z",
]

test "an outage that's cut at midnight is one outage" with scenarios {
  meters: [Str] = [
    "101,off,2026-03-02T21:00:00Z,2026-03-02T23:59:59Z",
    "101,off,2026-03-03T00:00:00Z,2026-03-03T04:00:00Z",
    "102,off,2026-03-03T00:00:00Z,2026-03-03T04:01:00Z",
    "102,off,2026-03-02T21:01:00Z,2026-03-02T23:59:59.999Z",
  ]

  check_list(overnight, meters, summary(operations: 2, listed: 0, cleared: 2, set_aside: 0))
}

test "an outage is joined over several midnights, but not over two seconds" with scenarios {
  meters: [Str] = [
    "101,off,2026-03-02T21:00:00Z,2026-03-02T23:59:59Z",
    "101,off,2026-03-03T00:00:00Z,2026-03-03T23:59:59Z",
    "101,off,2026-03-04T00:00:00Z,2026-03-04T04:00:00Z",
    "102,off,2026-03-02T21:00:00Z,2026-03-02T23:59:58Z",
    "102,off,2026-03-03T00:00:00Z,2026-03-04T04:00:00Z",
  ]

  check_list(["RIDGE,2026-03-02T21:00:00Z,2026-03-04T04:00:00Z"], meters, """
    {summary(operations: 1, listed: 1, cleared: 0, set_aside: 2)}
      because it pairs with no fuse operation: 2

    {behind_ridge(101)}
          Lost power 2026-03-02 21:00:00 to 2026-03-04 04:00:00 UTC
            when fuse RIDGE was open 2026-03-02 21:00:00 to 2026-03-04 04:00:00 UTC
    """)
}

test "a second with power keeps two outages apart" with scenarios {
  fuses: [Str] = [
    "RIDGE,2026-03-02T14:00:00Z,2026-03-02T15:00:00Z",
    "RIDGE,2026-03-02T15:00:01Z,2026-03-02T16:00:00Z",
  ]

  meters: [Str] = [
    "101,off,2026-03-02T14:00:00Z,2026-03-02T15:00:00Z",
    "101,on,2026-03-02T15:00:00Z,2026-03-02T15:00:01Z",
    "101,off,2026-03-02T15:00:01Z,2026-03-02T16:00:00Z",
  ]

  check_list(fuses, meters, """
    {summary(operations: 2, listed: 1, cleared: 0, set_aside: 0)}

    {behind_ridge(101)}
          Lost power 2026-03-02 14:00:00 to 15:00:00 UTC
            when fuse RIDGE was open 2026-03-02 14:00:00 to 15:00:00 UTC
          Lost power 2026-03-02 15:00:01 to 16:00:00 UTC
            when fuse RIDGE was open 2026-03-02 15:00:01 to 16:00:00 UTC
    """)
}

test "an outage has no end if its row after midnight has none" with scenarios {
  meters: [Str] = [
    "101,off,2026-03-02T21:00:00Z,2026-03-02T23:59:59Z",
    "101,off,2026-03-03T00:00:00Z,",
  ]

  check_list(overnight, meters, """
    {summary(operations: 2, listed: 0, cleared: 0, set_aside: 2)}
      because it has no end time: 2
    """)
}

test "a second between two rows of power isn't taken for power" with scenarios {
  meters: [Str] = [
    "101,on,2026-03-02T00:00:00Z,2026-03-02T23:59:59Z",
    "101,on,2026-03-03T00:00:00Z,2026-03-03T23:59:59Z",
  ]

  list = summary(operations: 1, listed: 0, cleared: 1, set_aside: 0, error: "0s")
  check_list(["CREEK,2026-03-02T23:59:59Z,2026-03-03T00:00:00Z"], meters, list, "--clock-error 0s")
}
