// Whole lists for meters whose outage records are split or spoiled, from the real main.

import server/scenarios
import ./commands { check_list, with_headers }

const map_text = """
  kind,id,fed_by
  fuse,MAIN,
  fuse,CREEK,MAIN
  fuse,RIDGE,MAIN
  fuse,MILL,RIDGE
  transformer,T1,CREEK
  transformer,T3,RIDGE
  transformer,T5,MILL
  meter,101,T1
  meter,102,T1
  meter,103,T1
  """

// The top of the list, as far as the count of records that were set aside.
fn summary(
  operations: Int,
  listed: Int,
  cleared: Int,
  set_aside: Int,
  error: Str = "5m0s",
) -> Text {
  """
    FIELD CHECK LIST

    Fuse operations: {operations}
    Clock error allowed: {error}
    Meters: 3
      to check in the field: {listed}
      with nothing against the map: {cleared}
      unchecked, with no usable records: {3 - listed - cleared}
    Records set aside: {set_aside}
    """
}

// The top of an entry for a meter that fits anywhere behind RIDGE.
fn behind_ridge(meter: Int) -> Text {
  """
    [ ] Meter {meter}
        Drawn on T1, behind fuse CREEK
        These 2 transformers fit equally well:
          T3, behind fuse RIDGE
          T5, behind fuse MILL
        Or T1 itself is behind another fuse, with all of its meters.
        Against the map:
    """
}

// MILL's operation matches the part of CREEK's that's before midnight.
const overnight = """
  CREEK,2026-03-02T21:00:00Z,2026-03-03T04:00:00Z
  MILL,2026-03-02T21:02:00Z,2026-03-02T23:57:00Z
  """

test "an outage that's split at midnight is one outage" with scenarios {
  meters = """
    101,off,2026-03-02T21:00:00Z,2026-03-02T23:59:59Z
    101,off,2026-03-03T00:00:00Z,2026-03-03T04:00:00Z
    102,off,2026-03-03T00:00:00Z,2026-03-03T04:01:00Z
    102,off,2026-03-02T21:01:00Z,2026-03-02T23:59:59.999Z
    """

  check_list(
    with_headers(map_text, overnight, meters),
    summary(operations: 2, listed: 0, cleared: 2, set_aside: 0),
  )
}

test "an outage is joined over several midnights, but not over two seconds" with scenarios {
  meters = """
    101,off,2026-03-02T21:00:00Z,2026-03-02T23:59:59Z
    101,off,2026-03-03T00:00:00Z,2026-03-03T23:59:59Z
    101,off,2026-03-04T00:00:00Z,2026-03-04T04:00:00Z
    102,off,2026-03-02T21:00:00Z,2026-03-02T23:59:58Z
    102,off,2026-03-03T00:00:00Z,2026-03-04T04:00:00Z
    """

  fuses = "RIDGE,2026-03-02T21:00:00Z,2026-03-04T04:00:00Z"
  check_list(with_headers(map_text, fuses, meters), """
    {summary(operations: 1, listed: 1, cleared: 0, set_aside: 2)}
      because it pairs with no fuse operation: 2

    {behind_ridge(101)}
          Lost power 2026-03-02 21:00:00 to 2026-03-04 04:00:00 UTC
            when fuse RIDGE was open 2026-03-02 21:00:00 to 2026-03-04 04:00:00 UTC
    """)
}

test "a second with power keeps two outages apart" with scenarios {
  fuses = """
    RIDGE,2026-03-02T14:00:00Z,2026-03-02T15:00:00Z
    RIDGE,2026-03-02T15:00:01Z,2026-03-02T16:00:00Z
    """

  meters = """
    101,off,2026-03-02T14:00:00Z,2026-03-02T15:00:00Z
    101,on,2026-03-02T15:00:00Z,2026-03-02T15:00:01Z
    101,off,2026-03-02T15:00:01Z,2026-03-02T16:00:00Z
    """

  check_list(with_headers(map_text, fuses, meters), """
    {summary(operations: 2, listed: 1, cleared: 0, set_aside: 0)}

    {behind_ridge(101)}
          Lost power 2026-03-02 14:00:00 to 15:00:00 UTC
            when fuse RIDGE was open 2026-03-02 14:00:00 to 15:00:00 UTC
          Lost power 2026-03-02 15:00:01 to 16:00:00 UTC
            when fuse RIDGE was open 2026-03-02 15:00:01 to 16:00:00 UTC
    """)
}

test "an outage has no end if its row after midnight has none" with scenarios {
  meters = """
    101,off,2026-03-02T21:00:00Z,2026-03-02T23:59:59Z
    101,off,2026-03-03T00:00:00Z,
    """

  check_list(with_headers(map_text, overnight, meters), """
    {summary(operations: 2, listed: 0, cleared: 0, set_aside: 2)}
      because it has no end time: 2
    """)
}

test "a second between two rows of power isn't taken for power" with scenarios {
  meters = """
    101,on,2026-03-02T00:00:00Z,2026-03-02T23:59:59Z
    101,on,2026-03-03T00:00:00Z,2026-03-03T23:59:59Z
    """

  list = summary(operations: 1, listed: 0, cleared: 1, set_aside: 0, error: "0s")
  fuses = "CREEK,2026-03-02T23:59:59Z,2026-03-03T00:00:00Z"
  check_list(with_headers(map_text, fuses, meters), list, "--clock-error 0s")
}

// It really closed at 15:30.
const closed_late = "CREEK,2026-03-02T14:00:00Z,2026-03-02T16:00:00Z"

test "an outage that's unended or contradicted casts doubt on a late closing time" with scenarios {
  meters = """
    101,off,2026-03-02T14:00:00Z,
    101,on,2026-03-02T15:30:00Z,2026-03-02T23:00:00Z
    102,on,2026-03-02T00:00:00Z,2026-03-02T14:00:01Z
    102,off,2026-03-02T14:00:00Z,2026-03-02T15:30:00Z
    102,on,2026-03-02T15:30:00Z,2026-03-02T23:00:00Z
    102,on,2026-03-02T23:00:00Z,2026-03-03T23:00:00Z
    """

  list = """
    {summary(operations: 1, listed: 0, cleared: 1, set_aside: 5)}
      because it has no end time: 1
      because the meter says both off and on: 2
      because the meter and the log disagree on an outage's times: 2

    UNCHECKED METERS
      101
      103

    RECORDS SET ASIDE
      101: Lost power 2026-03-02 14:00:00 UTC: it has no end time
      101: Had power 2026-03-02 15:30:00 to 23:00:00 UTC: the meter and the log disagree on an outage's times
      102: Had power 2026-03-02 00:00:00 to 14:00:01 UTC: the meter says both off and on
      102: Lost power 2026-03-02 14:00:00 to 15:30:00 UTC: the meter says both off and on
      102: Had power 2026-03-02 15:30:00 to 23:00:00 UTC: the meter and the log disagree on an outage's times
    """

  check_list(with_headers(map_text, closed_late, meters), list, "--details")
}

test "a row with no end casts no doubt from more than the clock error before" with scenarios {
  meters = """
    101,off,2026-03-02T13:55:00Z,
    101,on,2026-03-02T15:30:00Z,2026-03-02T23:00:00Z
    102,off,2026-03-02T13:54:59Z,
    102,on,2026-03-02T15:30:00Z,2026-03-02T23:00:00Z
    """

  check_list(with_headers(map_text, closed_late, meters), """
    {summary(operations: 1, listed: 1, cleared: 0, set_aside: 3)}
      because it has no end time: 2
      because the meter and the log disagree on an outage's times: 1

    {behind_ridge(102)}
          Had power 2026-03-02 15:30:00 to 23:00:00 UTC
            though its drawn fuse CREEK was open 2026-03-02 14:00:00 to 16:00:00 UTC
    """)
}

test "a blink casts no doubt, even if it's contradicted or has an earlier copy" with scenarios {
  meters = """
    101,off,2026-03-02T14:00:00Z,
    101,off,2026-03-02T14:00:00Z,2026-03-02T14:00:03Z
    101,on,2026-03-02T14:00:03Z,2026-03-02T23:00:00Z
    102,on,2026-03-02T00:00:00Z,2026-03-02T14:00:01Z
    102,off,2026-03-02T14:00:00Z,2026-03-02T14:00:03Z
    102,on,2026-03-02T14:00:03Z,2026-03-02T23:00:00Z
    """

  check_list(with_headers(map_text, closed_late, meters), """
    {summary(operations: 1, listed: 2, cleared: 0, set_aside: 4)}
      because it has no end time: 1
      because the meter says both off and on: 2
      because it's too brief to pair: 1

    {behind_ridge(101)}
          Had power 2026-03-02 14:00:03 to 23:00:00 UTC
            though its drawn fuse CREEK was open 2026-03-02 14:00:00 to 16:00:00 UTC

    {behind_ridge(102)}
          Had power 2026-03-02 14:00:03 to 23:00:00 UTC
            though its drawn fuse CREEK was open 2026-03-02 14:00:00 to 16:00:00 UTC
    """)
}
