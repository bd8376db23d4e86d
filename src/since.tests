// Whole lists with --since, from the real main.

import server/scenarios { CommandResult }
import ./commands { check_list, check_run, with_headers }

const map_text = """
  kind,id,fed_by
  fuse,MAIN,
  fuse,CREEK,MAIN
  fuse,RIDGE,MAIN
  transformer,T1,CREEK
  transformer,T2,CREEK
  transformer,T3,CREEK
  transformer,T4,RIDGE
  transformer,T5,RIDGE
  meter,101,T1
  meter,102,T2
  meter,103,T3
  meter,201,T4
  """

// Meter 101 was behind RIDGE in March, and is now where it's drawn. Meter 102 went the other way.
const spring_fuses = """
  RIDGE,2026-03-02T14:00:00Z,2026-03-02T16:00:00Z
  CREEK,2026-03-10T09:00:00Z,2026-03-10T11:00:00Z
  RIDGE,2026-05-06T18:00:00Z,2026-05-06T20:00:00Z
  """

const spring_meters = """
  101,off,2026-03-02T14:01:00Z,2026-03-02T16:01:00Z
  101,on,2026-05-01T00:00:00Z,2026-06-01T00:00:00Z
  102,off,2026-03-10T09:02:00Z,2026-03-10T11:02:00Z
  102,off,2026-05-06T18:02:00Z,2026-05-06T20:02:00Z
  103,on,2026-03-01T00:00:00Z,2026-03-05T00:00:00Z
  201,off,2026-05-06T17:59:00Z,2026-05-06T19:59:00Z
  """

const april = "--since 2026-04-01T00:00:00Z"

test "records of wiring that's gone list no meter, and rule out no candidate" with scenarios {
  list = """
    FIELD CHECK LIST

    Start time: 2026-04-01 00:00:00 UTC
    Fuse operations: 3
      before the start time: 2
    Clock error allowed: 5m0s
    Meters: 4
      to check in the field: 1
      with nothing against the map: 2
      unchecked, with no usable records: 1
    Records set aside: 3
      because it's from before the start time: 3

    [ ] Meter 102
        Drawn on T2, behind fuse CREEK
        These 2 transformers fit equally well:
          T4, behind fuse RIDGE
          T5, behind fuse RIDGE
        Or T2 itself is behind another fuse, with all of its meters.
        Against the map:
          Lost power 2026-05-06 18:02:00 to 20:02:00 UTC
            when fuse RIDGE was open 2026-05-06 18:00:00 to 20:00:00 UTC

    UNCHECKED METERS
      103

    RECORDS SET ASIDE
      101: Lost power 2026-03-02 14:01:00 to 16:01:00 UTC: it's from before the start time
      102: Lost power 2026-03-10 09:02:00 to 11:02:00 UTC: it's from before the start time
      103: Had power 2026-03-01 00:00:00 to 2026-03-05 00:00:00 UTC: it's from before the start time
    """

  check_list(with_headers(map_text, spring_fuses, spring_meters), list, "{april} --details")
}

test "a start time before everything only adds its two lines" with scenarios {
  list = """
    FIELD CHECK LIST

    Start time: 2026-01-01 00:00:00 UTC+05:30
    Fuse operations: 3
      before the start time: 0
    Clock error allowed: 5m0s
    Meters: 4
      to check in the field: 2
      with nothing against the map: 2
      unchecked, with no usable records: 0
    Records set aside: 0

    [ ] Meter 101
        Drawn on T1, behind fuse CREEK
        No transformer on the map fits all of its records.
        Against the map:
          Lost power 2026-03-02 14:01:00 to 16:01:00 UTC
            when fuse RIDGE was open 2026-03-02 14:00:00 to 16:00:00 UTC
        Other fuses are ruled out, because it had power while:
          fuse RIDGE was open 2026-05-06 18:00:00 to 20:00:00 UTC

    [ ] Meter 102
        Drawn on T2, behind fuse CREEK
        No transformer on the map fits all of its records.
        Against the map:
          Lost power 2026-05-06 18:02:00 to 20:02:00 UTC
            when fuse RIDGE was open 2026-05-06 18:00:00 to 20:00:00 UTC
        Its other paired outages:
          Lost power 2026-03-10 09:02:00 to 11:02:00 UTC
            when fuse CREEK was open 2026-03-10 09:00:00 to 11:00:00 UTC
    """

  check_list(
    with_headers(map_text, spring_fuses, spring_meters),
    list,
    "--since 2026-01-01T00:00:00+05:30",
  )
}

test "an operation that opened at the start time is kept, and a repeated one counts once"
    with scenarios {
  fuses = """
    CREEK,2026-04-01T04:59:59Z,2026-04-01T07:00:00Z
    RIDGE,2026-04-01T05:00:00Z,2026-04-01T08:00:00Z
    CREEK,2026-04-01T04:59:59Z,2026-04-01T07:00:00Z
    """

  meters = """
    101,on,2026-03-25T00:00:00Z,2026-04-08T00:00:00Z
    201,on,2026-03-25T00:00:00Z,2026-04-08T00:00:00Z
    """

  list = """
    FIELD CHECK LIST

    Start time: 2026-04-01 00:00:00 UTC-05:00
    Fuse operations: 2
      before the start time: 1
    Clock error allowed: 5m0s
    Meters: 4
      to check in the field: 1
      with nothing against the map: 1
      unchecked, with no usable records: 2
    Records set aside: 0

    [ ] Meter 201
        Drawn on T4, behind fuse RIDGE
        These 3 transformers fit equally well:
          T1, behind fuse CREEK
          T2, behind fuse CREEK
          T3, behind fuse CREEK
        Or T4 itself is behind another fuse, with all of its meters.
        Against the map:
          Had power 2026-03-25 00:00:00 to 2026-04-08 00:00:00 UTC
            though its drawn fuse RIDGE was open 2026-04-01 05:00:00 to 08:00:00 UTC
    """

  check_list(with_headers(map_text, fuses, meters), list, "--since 2026-04-01T00:00:00-05:00")
}

test "records are compared with the start time to the second" with scenarios {
  fuses = """
    RIDGE,2026-04-01T00:00:00Z,2026-04-01T02:00:00Z
    """

  meters = """
    101,off,2026-04-01T00:00:00Z,2026-04-01T02:00:00Z
    102,off,2026-03-31T23:59:59Z,2026-04-01T02:00:00Z
    103,on,2026-03-31T00:00:00Z,2026-04-01T00:00:00Z
    201,on,2026-03-31T00:00:00Z,2026-04-01T00:00:01Z
    """

  list = """
    FIELD CHECK LIST

    Start time: 2026-04-01 00:00:00 UTC
    Fuse operations: 1
      before the start time: 0
    Clock error allowed: 5m0s
    Meters: 4
      to check in the field: 1
      with nothing against the map: 1
      unchecked, with no usable records: 2
    Records set aside: 2
      because it's from before the start time: 2

    [ ] Meter 101
        Drawn on T1, behind fuse CREEK
        These 2 transformers fit equally well:
          T4, behind fuse RIDGE
          T5, behind fuse RIDGE
        Or T1 itself is behind another fuse, with all of its meters.
        Against the map:
          Lost power 2026-04-01 00:00:00 to 02:00:00 UTC
            when fuse RIDGE was open 2026-04-01 00:00:00 to 02:00:00 UTC

    UNCHECKED METERS
      102
      103

    RECORDS SET ASIDE
      102: Lost power 2026-03-31 23:59:59 to 2026-04-01 02:00:00 UTC: it's from before the start time
      103: Had power 2026-03-31 00:00:00 to 2026-04-01 00:00:00 UTC: it's from before the start time
    """

  check_list(with_headers(map_text, fuses, meters), list, "{april} --details")
}

test "the start time outranks every reason but no end and not on the map" with scenarios {
  fuses = """
    RIDGE,2026-05-06T18:00:00Z,2026-05-06T20:00:00Z
    """

  meters = """
    101,off,2026-03-02T10:00:00Z,2026-03-02T10:01:00Z
    101,off,2026-03-03T10:00:00Z,2026-03-03T11:00:00Z
    101,off,2026-03-03T11:00:00Z,2026-03-03T12:00:00Z
    101,off,2026-04-03T10:00:00Z,2026-04-03T10:01:00Z
    102,off,2026-03-04T10:00:00Z,2026-03-04T12:00:00Z
    102,on,2026-03-04T00:00:00Z,2026-03-05T00:00:00Z
    102,on,2026-03-01T00:00:00Z,2026-06-01T00:00:00Z
    103,off,2026-03-06T10:00:00Z,
    201,off,2026-05-06T18:00:00Z,2026-05-06T20:00:00Z
    999,off,2026-03-07T10:00:00Z,2026-03-07T12:00:00Z
    """

  list = """
    FIELD CHECK LIST

    Start time: 2026-04-01 00:00:00 UTC
    Fuse operations: 1
      before the start time: 0
    Clock error allowed: 5m0s
    Meters: 4
      to check in the field: 0
      with nothing against the map: 1
      unchecked, with no usable records: 3
    Records set aside: 8
      because it's from before the start time: 4
      because the meter isn't on the map: 1
      because it has no end time: 1
      because the meter says both off and on: 1
      because it's too brief to pair: 1

    UNCHECKED METERS
      101
      102
      103

    RECORDS SET ASIDE
      101: Lost power 2026-03-02 10:00:00 to 10:01:00 UTC: it's from before the start time
      101: Lost power 2026-03-03 10:00:00 to 12:00:00 UTC: it's from before the start time
      101: Lost power 2026-04-03 10:00:00 to 10:01:00 UTC: it's too brief to pair
      102: Had power 2026-03-01 00:00:00 to 2026-06-01 00:00:00 UTC: the meter says both off and on
      102: Had power 2026-03-04 00:00:00 to 2026-03-05 00:00:00 UTC: it's from before the start time
      102: Lost power 2026-03-04 10:00:00 to 12:00:00 UTC: it's from before the start time
      103: Lost power 2026-03-06 10:00:00 UTC: it has no end time
      999: Lost power 2026-03-07 10:00:00 to 12:00:00 UTC: the meter isn't on the map
    """

  check_list(with_headers(map_text, fuses, meters), list, "{april} --details")
}

test "an operation that's left out isn't disputed" with scenarios {
  fuses = """
    CREEK,2026-03-10T09:00:00Z,2026-03-10T11:00:00Z
    CREEK,2026-05-06T18:00:00Z,2026-05-06T20:00:00Z
    """

  meters = """
    101,on,2026-03-01T00:00:00Z,2026-06-01T00:00:00Z
    102,on,2026-03-01T00:00:00Z,2026-06-01T00:00:00Z
    103,on,2026-03-01T00:00:00Z,2026-06-01T00:00:00Z
    201,off,2026-03-10T09:01:00Z,2026-03-10T11:01:00Z
    201,off,2026-05-06T18:01:00Z,2026-05-06T20:01:00Z
    """

  list = """
    FIELD CHECK LIST

    Start time: 2026-04-01 00:00:00 UTC
    Fuse operations: 2
      before the start time: 1
      disputed: 1
    Clock error allowed: 5m0s
    Meters: 4
      to check in the field: 0
      waiting on the log: 4
      with nothing against the map: 0
      unchecked, with no usable records: 0
    Records set aside: 2
      because it's from before the start time: 1
      because it may belong to a disputed operation: 1

    LOG CHECKS

    [ ] The log says fuse CREEK was open 2026-05-06 18:00:00 to 20:00:00 UTC
        Transformers against: 4, for: 0
        3 behind fuse CREEK, such as meter 101: Had power 2026-03-01 00:00:00 to 2026-06-01 00:00:00 UTC
        1 behind fuse RIDGE, such as meter 201: Lost power 2026-05-06 18:01:00 to 20:01:00 UTC
    """

  check_list(with_headers(map_text, fuses, meters), list, "{april} --check-log")
}

const three_taps = """
  kind,id,fed_by
  fuse,MAIN,
  fuse,CREEK,MAIN
  fuse,RIDGE,MAIN
  fuse,MILL,MAIN
  transformer,T1,CREEK
  transformer,T2,RIDGE
  transformer,T3,MILL
  meter,101,T1
  """

const midnight = "--since 2026-03-03T00:00:00Z"
const just_after_midnight = "101,off,2026-03-03T00:01:00Z,2026-03-03T02:03:00Z"

test "an outage is set aside if a fuse elsewhere opened just before the start time" with scenarios {
  fuses = """
    RIDGE,2026-03-02T23:58:00Z,2026-03-03T02:00:00Z
    MILL,2026-03-03T00:03:00Z,2026-03-03T02:02:00Z
    """

  list = """
    FIELD CHECK LIST

    Start time: 2026-03-03 00:00:00 UTC
    Fuse operations: 2
      before the start time: 1
    Clock error allowed: 5m0s
    Meters: 1
      to check in the field: 0
      with nothing against the map: 0
      unchecked, with no usable records: 1
    Records set aside: 1
      because it's from before the start time: 1

    UNCHECKED METERS
      101

    RECORDS SET ASIDE
      101: Lost power 2026-03-03 00:01:00 to 02:03:00 UTC: it's from before the start time
    """

  check_list(with_headers(three_taps, fuses, just_after_midnight), list, "{midnight} --details")
}

test "it's used if that fuse opened a second too early to explain it" with scenarios {
  fuses = """
    RIDGE,2026-03-02T23:55:59Z,2026-03-03T02:00:00Z
    MILL,2026-03-03T00:03:00Z,2026-03-03T02:02:00Z
    """

  list = """
    FIELD CHECK LIST

    Start time: 2026-03-03 00:00:00 UTC
    Fuse operations: 2
      before the start time: 1
    Clock error allowed: 5m0s
    Meters: 1
      to check in the field: 1
      with nothing against the map: 0
      unchecked, with no usable records: 0
    Records set aside: 0

    [ ] Meter 101
        Drawn on T1, behind fuse CREEK
        Only this transformer fits:
          T3, behind fuse MILL
        Or T1 itself is behind another fuse, with all of its meters.
        Against the map:
          Lost power 2026-03-03 00:01:00 to 02:03:00 UTC
            when fuse MILL was open 2026-03-03 00:03:00 to 02:02:00 UTC
    """

  check_list(with_headers(three_taps, fuses, just_after_midnight), list, midnight)
}

test "a start time without a UTC offset is a wrong option" with scenarios {
  refused = CommandResult {
    exit_code: 2,
    stderr: "wrong-branch: --since needs a time with a UTC offset, such as "
      + "2026-03-02T14:05:00-06:00 (see --help)\n",
  }

  files = with_headers(map_text, spring_fuses, spring_meters)
  check_run(files, refused, "--since 2026-04-01T00:00:00")
}

test "a mistake in a file is refused, however old its row" with scenarios {
  fuses = """
    RIDGE,2026-05-06T18:00:00Z,2026-05-06T20:00:00Z
    MILL,2026-03-02T14:00:00Z,2026-03-02T16:00:00Z
    """

  meters = "201,off,2026-05-06T18:00:00Z,2026-05-06T20:00:00Z"
  refused = CommandResult {
    exit_code: 1,
    stderr: "wrong-branch: fuses: line 3: the map has no fuse named MILL\n",
  }

  check_run(with_headers(map_text, fuses, meters), refused, april)
}

test "so is a mistake in a meter's old row" with scenarios {
  meters = "201,off,2026-03-06T18:00:00Z,2026-03-06T17:00:00Z"
  refused = CommandResult {
    exit_code: 1,
    stderr: "wrong-branch: meters: line 2: it ends before it starts\n",
  }

  check_run(with_headers(map_text, spring_fuses, meters), refused, april)
}
