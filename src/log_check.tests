// Whole lists with --check-log, from the real main.

import server/scenarios { CommandResult, run_command }
import ./commands { Files, check_list, check_run, with_files, with_headers }

const map_text = """
  kind,id,fed_by
  fuse,MAIN,
  fuse,CREEK,MAIN
  fuse,RIDGE,MAIN
  fuse,MILL,RIDGE
  transformer,T1,CREEK
  transformer,T2,CREEK
  transformer,T3,CREEK
  transformer,T4,RIDGE
  transformer,T5,RIDGE
  transformer,T6,RIDGE
  transformer,T7,MILL
  meter,101,T1
  meter,102,T2
  meter,103,T3
  meter,201,T4
  meter,202,T5
  meter,203,T6
  meter,301,T7
  """

test "an operation that's logged under the wrong fuse goes to the office, and its meters wait"
    with scenarios {
  fuses = """
    CREEK,2026-03-02T14:00:00Z,2026-03-02T16:00:00Z
    """

  meters = """
    103,on,2026-03-02T07:00:00Z,2026-03-02T20:00:00Z
    101,on,2026-03-02T08:00:00Z,2026-03-02T20:00:00Z
    102,on,2026-03-02T08:00:00Z,2026-03-02T20:00:00Z
    202,off,2026-03-02T13:59:00Z,2026-03-02T15:59:00Z
    201,off,2026-03-02T14:01:00Z,2026-03-02T16:01:00Z
    301,off,2026-03-02T14:05:00Z,2026-03-02T15:55:00Z
    203,off,2026-03-02T14:05:01Z,2026-03-02T16:00:00Z
    """

  list = """
    FIELD CHECK LIST

    Fuse operations: 1
      disputed: 1
    Clock error allowed: 5m0s
    Meters: 7
      to check in the field: 0
      waiting on the log: 6
      with nothing against the map: 0
      unchecked, with no usable records: 1
    Records set aside: 4
      because it pairs with no fuse operation: 1
      because it may belong to a disputed operation: 3

    LOG CHECKS

    [ ] The log says fuse CREEK was open 2026-03-02 14:00:00 to 16:00:00 UTC
        Transformers against: 6, for: 0
        3 behind fuse CREEK, such as meter 101: Had power 2026-03-02 08:00:00 to 20:00:00 UTC
        1 behind fuse MILL, such as meter 301: Lost power 2026-03-02 14:05:00 to 15:55:00 UTC
        2 behind fuse RIDGE, such as meter 201: Lost power 2026-03-02 14:01:00 to 16:01:00 UTC

    WAITING METERS
      101
      102
      103
      201
      202
      301

    UNCHECKED METERS
      203

    RECORDS SET ASIDE
      201: Lost power 2026-03-02 14:01:00 to 16:01:00 UTC: it may belong to a disputed operation
      202: Lost power 2026-03-02 13:59:00 to 15:59:00 UTC: it may belong to a disputed operation
      203: Lost power 2026-03-02 14:05:01 to 16:00:00 UTC: it pairs with no fuse operation
      301: Lost power 2026-03-02 14:05:00 to 15:55:00 UTC: it may belong to a disputed operation
    """

  check_list(with_headers(map_text, fuses, meters), list, "--check-log --details")
}

test "set-aside records dispute a late closing time, and a misdrawn meter stays on the list"
    with scenarios {
  fuses = """
    CREEK,2026-03-02T14:00:00Z,2026-03-02T16:00:00Z
    CREEK,2026-03-09T06:00:00Z,2026-03-09T07:00:00Z
    """

  meters = """
    101,on,2026-03-02T15:30:00Z,2026-03-02T23:00:00Z
    102,off,2026-03-02T14:01:00Z,2026-03-02T15:31:00Z
    102,on,2026-03-02T15:31:00Z,2026-03-02T23:00:00Z
    103,off,2026-03-02T14:00:00Z,2026-03-02T15:30:00Z
    103,off,2026-03-09T06:00:00Z,2026-03-09T07:00:00Z
    201,on,2026-03-02T15:30:00Z,2026-03-02T23:00:00Z
    201,off,2026-03-09T06:01:00Z,2026-03-09T07:01:00Z
    """

  list = """
    FIELD CHECK LIST

    Fuse operations: 2
      disputed: 1
    Clock error allowed: 5m0s
    Meters: 7
      to check in the field: 1
      waiting on the log: 1
      with nothing against the map: 1
      unchecked, with no usable records: 4
    Records set aside: 3
      because it pairs with no fuse operation: 2
      because the meter and the log disagree on an outage's times: 1

    [ ] Meter 201
        Drawn on T4, behind fuse RIDGE
        These 3 transformers fit equally well:
          T1, behind fuse CREEK
          T2, behind fuse CREEK
          T3, behind fuse CREEK
        Or T4 itself is behind another fuse, with all of its meters.
        Against the map:
          Lost power 2026-03-09 06:01:00 to 07:01:00 UTC
            when fuse CREEK was open 2026-03-09 06:00:00 to 07:00:00 UTC

    LOG CHECKS

    [ ] The log says fuse CREEK was open 2026-03-02 14:00:00 to 16:00:00 UTC
        Transformers against: 3, for: 0
        3 behind fuse CREEK, such as meter 102: Lost power 2026-03-02 14:01:00 to 15:31:00 UTC
    """

  check_list(with_headers(map_text, fuses, meters), list, "--check-log")
}

test "each operation is judged by the whole log, and they're printed in order" with scenarios {
  fuses = """
    CREEK,2026-03-02T14:30:00Z,2026-03-02T16:00:00Z
    MILL,2026-03-02T14:02:00Z,2026-03-02T16:01:00Z
    """

  meters = """
    101,off,2026-03-02T14:00:00Z,2026-03-02T16:00:00Z
    102,off,2026-03-02T14:00:00Z,2026-03-02T16:00:00Z
    103,off,2026-03-02T14:00:00Z,2026-03-02T16:00:00Z
    301,off,2026-03-02T14:02:00Z,2026-03-02T16:01:00Z
    201,on,2026-03-02T08:00:00Z,2026-03-02T20:00:00Z
    """

  list = """
    FIELD CHECK LIST

    Fuse operations: 2
      disputed: 2
    Clock error allowed: 5m0s
    Meters: 7
      to check in the field: 0
      waiting on the log: 3
      with nothing against the map: 1
      unchecked, with no usable records: 3
    Records set aside: 4
      because it may belong to a disputed operation: 4

    LOG CHECKS

    [ ] The log says fuse MILL was open 2026-03-02 14:02:00 to 16:01:00 UTC
        Transformers against: 3, for: 1
        3 behind fuse CREEK, such as meter 101: Lost power 2026-03-02 14:00:00 to 16:00:00 UTC

    [ ] The log says fuse CREEK was open 2026-03-02 14:30:00 to 16:00:00 UTC
        Transformers against: 3, for: 0
        3 behind fuse CREEK, such as meter 101: Lost power 2026-03-02 14:00:00 to 16:00:00 UTC
    """

  check_list(with_headers(map_text, fuses, meters), list, "--check-log")
}

test "transformers are counted and not meters, and unended or contradicted records aren't"
    with scenarios {
  fuses = """
    MAIN,2026-03-02T14:00:00Z,2026-03-02T16:00:00Z
    """

  meters = """
    101,off,2026-03-02T14:00:00Z,2026-03-02T15:30:00Z
    104,off,2026-03-02T14:00:00Z,2026-03-02T15:30:00Z
    102,off,2026-03-02T14:00:00Z,2026-03-02T15:30:00Z
    103,off,2026-03-02T14:00:00Z,2026-03-02T15:30:00Z
    105,off,2026-03-02T14:00:00Z,2026-03-02T16:00:00Z
    201,off,2026-03-02T14:00:00Z,2026-03-02T15:00:00Z
    201,off,2026-03-02T15:00:00Z,
    202,off,2026-03-02T14:00:00Z,2026-03-02T15:30:00Z
    202,on,2026-03-02T15:00:00Z,2026-03-02T20:00:00Z
    203,off,2026-03-02T15:00:00Z,2026-03-02T15:10:00Z
    """

  list = """
    FIELD CHECK LIST

    Fuse operations: 1
      disputed: 0
    Clock error allowed: 5m0s
    Meters: 9
      to check in the field: 0
      waiting on the log: 0
      with nothing against the map: 1
      unchecked, with no usable records: 8
    Records set aside: 9
      because it has no end time: 1
      because the meter says both off and on: 2
      because it's too brief to pair: 1
      because it pairs with no fuse operation: 5
    """

  map = "{map_text}\nmeter,104,T1\nmeter,105,T3"
  check_list(with_headers(map, fuses, meters), list, "--check-log")
}

test "a quarter against isn't enough, and a brief outage counts for an operation" with scenarios {
  map = """
    kind,id,fed_by
    fuse,MAIN,
    fuse,CREEK,MAIN
    fuse,RIDGE,MAIN
    fuse,WEST,
    transformer,T1,CREEK
    transformer,T2,CREEK
    transformer,T3,CREEK
    transformer,T4,RIDGE
    transformer,T5,RIDGE
    transformer,T6,RIDGE
    transformer,T7,RIDGE
    transformer,T8,RIDGE
    transformer,T9,RIDGE
    transformer,T10,RIDGE
    transformer,T11,RIDGE
    transformer,T12,RIDGE
    transformer,T20,WEST
    meter,101,T1
    meter,102,T2
    meter,103,T3
    meter,201,T4
    meter,202,T5
    meter,203,T6
    meter,204,T7
    meter,205,T8
    meter,206,T9
    meter,207,T10
    meter,208,T11
    meter,209,T12
    """

  fuses = """
    MAIN,2026-03-02T09:00:00Z,2026-03-02T09:00:03Z
    MAIN,2026-03-02T14:00:00Z,2026-03-02T16:00:00Z
    """

  meters = """
    101,on,2026-03-02T08:00:00Z,2026-03-02T20:00:00Z
    102,on,2026-03-02T08:00:00Z,2026-03-02T20:00:00Z
    103,on,2026-03-02T08:00:00Z,2026-03-02T20:00:00Z
    201,off,2026-03-02T09:02:00Z,2026-03-02T09:02:03Z
    202,off,2026-03-02T09:02:00Z,2026-03-02T09:02:03Z
    203,off,2026-03-02T09:02:00Z,2026-03-02T09:02:03Z
    204,off,2026-03-02T09:02:00Z,2026-03-02T09:02:03Z
    205,off,2026-03-02T09:02:00Z,2026-03-02T09:02:03Z
    206,off,2026-03-02T09:02:00Z,2026-03-02T09:02:03Z
    207,off,2026-03-02T09:02:00Z,2026-03-02T09:02:03Z
    208,off,2026-03-02T09:02:00Z,2026-03-02T09:02:03Z
    209,off,2026-03-02T09:02:00Z,2026-03-02T09:02:03Z
    201,off,2026-03-02T14:02:00Z,2026-03-02T16:02:00Z
    202,off,2026-03-02T14:02:00Z,2026-03-02T16:02:00Z
    203,off,2026-03-02T14:02:00Z,2026-03-02T16:02:00Z
    204,off,2026-03-02T14:02:00Z,2026-03-02T16:02:00Z
    205,off,2026-03-02T14:02:00Z,2026-03-02T16:02:00Z
    206,off,2026-03-02T14:02:00Z,2026-03-02T16:02:00Z
    207,off,2026-03-02T14:02:00Z,2026-03-02T16:02:00Z
    208,off,2026-03-02T14:02:00Z,2026-03-02T16:02:00Z
    """

  list = """
    FIELD CHECK LIST

    Fuse operations: 2
      disputed: 1
    Clock error allowed: 5m0s
    Meters: 12
      to check in the field: 3
      waiting on the log: 0
      with nothing against the map: 0
      unchecked, with no usable records: 9
    Records set aside: 17
      because it's too brief to pair: 9
      because it may belong to a disputed operation: 8

    [ ] Meter 101
        Drawn on T1, behind fuse CREEK
        Only this transformer fits:
          T20, behind fuse WEST
        Or T1 itself is behind another fuse, with all of its meters.
        Against the map:
          Had power 2026-03-02 08:00:00 to 20:00:00 UTC
            though its drawn fuse MAIN was open 2026-03-02 09:00:00 to 09:00:03 UTC

    [ ] Meter 102
        Drawn on T2, behind fuse CREEK
        Only this transformer fits:
          T20, behind fuse WEST
        Or T2 itself is behind another fuse, with all of its meters.
        Against the map:
          Had power 2026-03-02 08:00:00 to 20:00:00 UTC
            though its drawn fuse MAIN was open 2026-03-02 09:00:00 to 09:00:03 UTC

    [ ] Meter 103
        Drawn on T3, behind fuse CREEK
        Only this transformer fits:
          T20, behind fuse WEST
        Or T3 itself is behind another fuse, with all of its meters.
        Against the map:
          Had power 2026-03-02 08:00:00 to 20:00:00 UTC
            though its drawn fuse MAIN was open 2026-03-02 09:00:00 to 09:00:03 UTC

    LOG CHECKS

    [ ] The log says fuse MAIN was open 2026-03-02 14:00:00 to 16:00:00 UTC
        Transformers against: 3, for: 8
        3 behind fuse CREEK, such as meter 101: Had power 2026-03-02 08:00:00 to 20:00:00 UTC
    """

  check_list(with_headers(map, fuses, meters), list, "--check-log")
}

test "an outage is set aside only if it's near a disputed operation that could have reached it"
    with scenarios {
  fuses = """
    CREEK,2026-03-02T14:00:00Z,2026-03-02T16:00:00Z
    MAIN,2026-03-02T16:05:00Z,2026-03-02T18:00:00Z
    MILL,2026-03-02T14:30:00Z,2026-03-02T15:30:00Z
    """

  meters = """
    101,on,2026-03-02T08:00:00Z,2026-03-02T15:00:00Z
    102,on,2026-03-02T08:00:00Z,2026-03-02T15:00:00Z
    103,on,2026-03-02T08:00:00Z,2026-03-02T15:00:00Z
    201,off,2026-03-02T16:05:00Z,2026-03-02T18:00:00Z
    202,off,2026-03-02T16:05:01Z,2026-03-02T18:00:00Z
    203,off,2026-03-02T14:30:00Z,2026-03-02T15:30:00Z
    """

  list = """
    FIELD CHECK LIST

    Fuse operations: 3
      disputed: 1
    Clock error allowed: 5m0s
    Meters: 7
      to check in the field: 1
      waiting on the log: 3
      with nothing against the map: 1
      unchecked, with no usable records: 2
    Records set aside: 1
      because it may belong to a disputed operation: 1

    [ ] Meter 203
        Drawn on T6, behind fuse RIDGE
        Only this transformer fits:
          T7, behind fuse MILL
        Or T6 itself is behind another fuse, with all of its meters.
        Against the map:
          Lost power 2026-03-02 14:30:00 to 15:30:00 UTC
            when fuse MILL was open 2026-03-02 14:30:00 to 15:30:00 UTC

    LOG CHECKS

    [ ] The log says fuse CREEK was open 2026-03-02 14:00:00 to 16:00:00 UTC
        Transformers against: 3, for: 0
        3 behind fuse CREEK, such as meter 101: Had power 2026-03-02 08:00:00 to 15:00:00 UTC

    WAITING METERS
      101
      102
      103

    UNCHECKED METERS
      201
      301

    RECORDS SET ASIDE
      201: Lost power 2026-03-02 16:05:00 to 18:00:00 UTC: it may belong to a disputed operation
    """

  check_list(with_headers(map_text, fuses, meters), list, "--check-log --details")
}

test "an operation with yes on any copy is never disputed" with scenarios {
  fuses = """
    fuse,opened,closed,confirmed
    MILL,2026-03-02T14:00:00Z,2026-03-02T16:00:00Z,
    MILL,2026-03-02T14:00:00Z,2026-03-02T16:00:00Z,Yes
    MILL,2026-03-02T14:00:00Z,2026-03-02T16:00:00Z,no
    """

  meters = """
    meter,power,from,to
    101,off,2026-03-02T14:00:00Z,2026-03-02T16:00:00Z
    102,off,2026-03-02T14:00:00Z,2026-03-02T16:00:00Z
    103,off,2026-03-02T14:00:00Z,2026-03-02T16:00:00Z
    """

  list = """
    FIELD CHECK LIST

    Fuse operations: 1
      disputed: 0
    Clock error allowed: 5m0s
    Meters: 7
      to check in the field: 3
      waiting on the log: 0
      with nothing against the map: 0
      unchecked, with no usable records: 4
    Records set aside: 0

    [ ] Meter 101
        Drawn on T1, behind fuse CREEK
        Only this transformer fits:
          T7, behind fuse MILL
        Or T1 itself is behind another fuse, with all of its meters.
        Against the map:
          Lost power 2026-03-02 14:00:00 to 16:00:00 UTC
            when fuse MILL was open 2026-03-02 14:00:00 to 16:00:00 UTC

    [ ] Meter 102
        Drawn on T2, behind fuse CREEK
        Only this transformer fits:
          T7, behind fuse MILL
        Or T2 itself is behind another fuse, with all of its meters.
        Against the map:
          Lost power 2026-03-02 14:00:00 to 16:00:00 UTC
            when fuse MILL was open 2026-03-02 14:00:00 to 16:00:00 UTC

    [ ] Meter 103
        Drawn on T3, behind fuse CREEK
        Only this transformer fits:
          T7, behind fuse MILL
        Or T3 itself is behind another fuse, with all of its meters.
        Against the map:
          Lost power 2026-03-02 14:00:00 to 16:00:00 UTC
            when fuse MILL was open 2026-03-02 14:00:00 to 16:00:00 UTC
    """

  check_list(Files { map: map_text, fuses, meters }, list, "--check-log")
}

test "anything else in the confirmed column is refused with its line" with scenarios {
  fuses = """
    fuse,opened,closed,confirmed
    MILL,2026-03-02T14:00:00Z,2026-03-02T16:00:00Z,NO
    MILL,2026-03-02T14:00:00Z,2026-03-02T16:00:00Z,maybe
    """

  meters = """
    meter,power,from,to
    101,off,2026-03-02T14:00:00Z,2026-03-02T16:00:00Z
    102,off,2026-03-02T14:00:00Z,2026-03-02T16:00:00Z
    103,off,2026-03-02T14:00:00Z,2026-03-02T16:00:00Z
    """

  with_files(Files { map: map_text, fuses, meters }, () => {
    expect run_command("map fuses meters --check-log") == CommandResult {
      exit_code: 1,
      stderr: "wrong-branch: fuses: line 3: confirmed is maybe, not yes, no or empty\n",
    }

    // Without the option, the column isn't read.
    expect run_command("map fuses meters").stdout.contains("to check in the field: 3\n  with")
  })
}

const four_homes = """
  kind,id,fed_by
  fuse,CREEK,
  fuse,RIDGE,
  transformer,T1,CREEK
  transformer,T2,CREEK
  transformer,T3,CREEK
  transformer,T4,RIDGE
  meter,101,T1
  meter,102,T2
  meter,103,T3
  meter,201,T4
  """

const check_from_april = "--check-log --since 2026-04-01T00:00:00Z"

test "a copy in another offset confirms an operation after a start time too" with scenarios {
  fuses = """
    fuse,opened,closed,confirmed
    RIDGE,2026-03-02T14:00:00Z,2026-03-02T16:00:00Z,yes
    CREEK,2026-05-06T18:00:00Z,2026-05-06T20:00:00Z,no
    CREEK,2026-05-06T13:00:00-05:00,2026-05-06T15:00:00-05:00,YES
    """

  meters = """
    meter,power,from,to
    101,off,2026-05-06T18:00:00Z,2026-05-06T19:00:00Z
    102,off,2026-05-06T18:00:00Z,2026-05-06T19:00:00Z
    103,off,2026-05-06T18:00:00Z,2026-05-06T19:00:00Z
    201,off,2026-03-02T14:00:00Z,2026-03-02T16:00:00Z
    """

  list = """
    FIELD CHECK LIST

    Start time: 2026-04-01 00:00:00 UTC
    Fuse operations: 2
      before the start time: 1
      disputed: 0
    Clock error allowed: 5m0s
    Meters: 4
      to check in the field: 0
      waiting on the log: 0
      with nothing against the map: 0
      unchecked, with no usable records: 4
    Records set aside: 4
      because it's from before the start time: 1
      because it pairs with no fuse operation: 3

    WAITING METERS

    UNCHECKED METERS
      101
      102
      103
      201

    RECORDS SET ASIDE
      101: Lost power 2026-05-06 18:00:00 to 19:00:00 UTC: it pairs with no fuse operation
      102: Lost power 2026-05-06 18:00:00 to 19:00:00 UTC: it pairs with no fuse operation
      103: Lost power 2026-05-06 18:00:00 to 19:00:00 UTC: it pairs with no fuse operation
      201: Lost power 2026-03-02 14:00:00 to 16:00:00 UTC: it's from before the start time
    """

  check_list(Files { map: four_homes, fuses, meters }, list, "{check_from_april} --details")
}

test "a mistake in the confirmed column comes before later ones, however old its row"
    with scenarios {
  fuses = """
    fuse,opened,closed,confirmed
    CREEK,2026-03-02T14:00:00Z,2026-03-02T16:00:00Z,maybe
    NORTH,2026-05-06T18:00:00Z,2026-05-06T20:00:00Z,
    """

  meters = """
    meter,power,from,to
    101,dim,2026-05-06T18:00:00Z,2026-05-06T20:00:00Z
    """

  refused = CommandResult {
    exit_code: 1,
    stderr: "wrong-branch: fuses: line 2: confirmed is maybe, not yes, no or empty\n",
  }

  check_run(Files { map: four_homes, fuses, meters }, refused, check_from_april)
}

test "without the option, the confirmed column may even be repeated" with scenarios {
  fuses = """
    Confirmed,FUSE,opened,closed,confirmed\r
    maybe, CREEK ,2026-05-06T18:00:00Z,2026-05-06T20:00:00Z,?\r
    ,,,,\r

    """

  meters = """
    meter,power,from,to
    101,OFF,2026-05-06T18:00:00Z,2026-05-06T20:00:00Z
    """

  list = """
    FIELD CHECK LIST

    Fuse operations: 1
    Clock error allowed: 5m0s
    Meters: 4
      to check in the field: 0
      with nothing against the map: 1
      unchecked, with no usable records: 3
    Records set aside: 0
    """

  check_list(Files { map: four_homes, fuses, meters }, list)
}

const two_taps = """
  kind,id,fed_by
  fuse,MAIN,
  fuse,CREEK,MAIN
  fuse,RIDGE,MAIN
  transformer,T1,CREEK
  transformer,T2,CREEK
  transformer,T3,CREEK
  transformer,T4,CREEK
  transformer,T5,CREEK
  transformer,T6,RIDGE
  transformer,T7,RIDGE
  meter,101,T1
  meter,102,T2
  meter,103,T3
  meter,104,T4
  meter,105,T5
  meter,106,T6
  meter,107,T7
  """

// MAIN blinked as RIDGE opened.
const blink_and_outage = """
  101,off,2026-03-02T14:00:00Z,2026-03-02T14:00:02Z
  101,on,2026-03-02T14:00:02Z,2026-03-02T20:00:00Z
  102,off,2026-03-02T14:00:00Z,2026-03-02T14:00:02Z
  102,on,2026-03-02T14:00:02Z,2026-03-02T20:00:00Z
  103,off,2026-03-02T14:00:00Z,2026-03-02T14:00:02Z
  103,on,2026-03-02T14:00:02Z,2026-03-02T20:00:00Z
  104,off,2026-03-02T14:00:00Z,2026-03-02T14:00:02Z
  104,on,2026-03-02T14:00:02Z,2026-03-02T20:00:00Z
  105,off,2026-03-02T14:00:00Z,2026-03-02T14:00:02Z
  105,on,2026-03-02T14:00:02Z,2026-03-02T20:00:00Z
  106,off,2026-03-02T14:00:00Z,2026-03-02T16:00:00Z
  107,off,2026-03-02T14:00:00Z,2026-03-02T16:00:00Z
  """

test "a logged blink doesn't hide an operation that's under the wrong fuse" with scenarios {
  fuses = """
    MAIN,2026-03-02T14:00:00Z,2026-03-02T14:00:02Z
    CREEK,2026-03-02T14:00:00Z,2026-03-02T16:00:00Z
    """

  list = """
    FIELD CHECK LIST

    Fuse operations: 2
      disputed: 1
    Clock error allowed: 5m0s
    Meters: 7
      to check in the field: 0
      waiting on the log: 7
      with nothing against the map: 0
      unchecked, with no usable records: 0
    Records set aside: 7
      because it's too brief to pair: 5
      because it may belong to a disputed operation: 2

    LOG CHECKS

    [ ] The log says fuse CREEK was open 2026-03-02 14:00:00 to 16:00:00 UTC
        Transformers against: 7, for: 0
        5 behind fuse CREEK, such as meter 101: Had power 2026-03-02 14:00:02 to 20:00:00 UTC
        2 behind fuse RIDGE, such as meter 106: Lost power 2026-03-02 14:00:00 to 16:00:00 UTC
    """

  check_list(with_headers(two_taps, fuses, blink_and_outage), list, "--check-log")
}

test "nor does it dispute one that's under the right fuse" with scenarios {
  fuses = """
    MAIN,2026-03-02T14:00:00Z,2026-03-02T14:00:02Z
    RIDGE,2026-03-02T14:00:00Z,2026-03-02T16:00:00Z
    """

  list = """
    FIELD CHECK LIST

    Fuse operations: 2
      disputed: 0
    Clock error allowed: 5m0s
    Meters: 7
      to check in the field: 0
      waiting on the log: 0
      with nothing against the map: 7
      unchecked, with no usable records: 0
    Records set aside: 5
      because it's too brief to pair: 5
    """

  check_list(with_headers(two_taps, fuses, blink_and_outage), list, "--check-log")
}

test "a long outage isn't for an operation that opened as it ended" with scenarios {
  map = """
    kind,id,fed_by
    fuse,MAIN,
    fuse,CREEK,MAIN
    fuse,RIDGE,MAIN
    transformer,T1,CREEK
    transformer,T2,CREEK
    transformer,T3,CREEK
    transformer,T4,CREEK
    transformer,T5,CREEK
    meter,101,T1
    meter,102,T2
    meter,103,T3
    meter,104,T4
    meter,105,T5
    """

  fuses = """
    MAIN,2026-03-02T12:00:00Z,2026-03-02T14:00:00Z
    CREEK,2026-03-02T14:02:00Z,2026-03-02T16:00:00Z
    """

  meters = """
    101,off,2026-03-02T12:00:00Z,2026-03-02T14:00:00Z
    101,on,2026-03-02T14:00:00Z,2026-03-02T20:00:00Z
    102,off,2026-03-02T12:00:00Z,2026-03-02T14:00:00Z
    102,on,2026-03-02T14:00:00Z,2026-03-02T20:00:00Z
    103,off,2026-03-02T12:00:00Z,2026-03-02T14:00:00Z
    103,on,2026-03-02T14:00:00Z,2026-03-02T20:00:00Z
    104,off,2026-03-02T12:00:00Z,2026-03-02T14:00:00Z
    105,off,2026-03-02T14:07:00Z,2026-03-02T15:55:00Z
    """

  list = """
    FIELD CHECK LIST

    Fuse operations: 2
      disputed: 1
    Clock error allowed: 5m0s
    Meters: 5
      to check in the field: 0
      waiting on the log: 3
      with nothing against the map: 0
      unchecked, with no usable records: 2
    Records set aside: 5
      because it may belong to a disputed operation: 5

    LOG CHECKS

    [ ] The log says fuse CREEK was open 2026-03-02 14:02:00 to 16:00:00 UTC
        Transformers against: 3, for: 1
        3 behind fuse CREEK, such as meter 101: Had power 2026-03-02 14:00:00 to 20:00:00 UTC
    """

  check_list(with_headers(map, fuses, meters), list, "--check-log")
}
