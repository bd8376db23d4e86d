// Whole lists that show each form of an entry, from the real main.

import server/scenarios
import ./commands { check_list, with_headers }

test "twelve candidates have their locations, and thirteen are grouped by fuse" with scenarios {
  map = """
    kind,id,fed_by,location
    fuse,MAIN,,
    fuse,CREEK,MAIN,
    fuse,RIDGE,MAIN,
    fuse,MILL,RIDGE,
    transformer,T1,CREEK,Creek Rd pole 4
    transformer,A1,RIDGE,Ridge Rd pole 2
    transformer,MILL-POLE-01,MILL,1 Mill Ln
    transformer,MILL-POLE-02,MILL,2 Mill Ln
    transformer,MILL-POLE-03,MILL,3 Mill Ln
    transformer,MILL-POLE-04,MILL,4 Mill Ln
    transformer,MILL-POLE-05,MILL,5 Mill Ln
    transformer,MILL-POLE-06,MILL,6 Mill Ln
    transformer,MILL-POLE-07,MILL,7 Mill Ln
    transformer,MILL-POLE-08,MILL,8 Mill Ln
    transformer,MILL-POLE-09,MILL,9 Mill Ln
    transformer,MILL-POLE-10,MILL,10 Mill Ln
    transformer,MILL-POLE-11,MILL,11 Mill Ln
    transformer,MILL-POLE-12,MILL,12 Mill Ln
    meter,101,T1,"8 Creek Rd, rear"
    meter,102,T1,
    """

  fuses = """
    RIDGE,2026-03-02T14:00:00Z,2026-03-02T16:00:00Z
    MILL,2026-03-09T06:00:00Z,2026-03-09T07:00:00Z
    """

  meters = """
    101,off,2026-03-02T14:00:00Z,2026-03-02T16:00:00Z
    102,off,2026-03-09T06:00:00Z,2026-03-09T07:00:00Z
    """

  list = """
    FIELD CHECK LIST

    Fuse operations: 2
    Clock error allowed: 5m0s
    Meters: 2
      to check in the field: 2
      with nothing against the map: 0
      unchecked, with no usable records: 0
    Records set aside: 0

    [ ] Meter 101 (8 Creek Rd, rear)
        Drawn on T1 (Creek Rd pole 4), behind fuse CREEK
        These 13 transformers fit equally well:
          behind fuse MILL: MILL-POLE-01, MILL-POLE-02, MILL-POLE-03, MILL-POLE-04, MILL-POLE-05,
            MILL-POLE-06, MILL-POLE-07, MILL-POLE-08, MILL-POLE-09, MILL-POLE-10, MILL-POLE-11,
            MILL-POLE-12
          behind fuse RIDGE: A1
        Or T1 itself is behind another fuse, with all of its meters.
        Against the map:
          Lost power 2026-03-02 14:00:00 to 16:00:00 UTC
            when fuse RIDGE was open 2026-03-02 14:00:00 to 16:00:00 UTC

    [ ] Meter 102
        Drawn on T1 (Creek Rd pole 4), behind fuse CREEK
        These 12 transformers fit equally well:
          MILL-POLE-01 (1 Mill Ln), behind fuse MILL
          MILL-POLE-02 (2 Mill Ln), behind fuse MILL
          MILL-POLE-03 (3 Mill Ln), behind fuse MILL
          MILL-POLE-04 (4 Mill Ln), behind fuse MILL
          MILL-POLE-05 (5 Mill Ln), behind fuse MILL
          MILL-POLE-06 (6 Mill Ln), behind fuse MILL
          MILL-POLE-07 (7 Mill Ln), behind fuse MILL
          MILL-POLE-08 (8 Mill Ln), behind fuse MILL
          MILL-POLE-09 (9 Mill Ln), behind fuse MILL
          MILL-POLE-10 (10 Mill Ln), behind fuse MILL
          MILL-POLE-11 (11 Mill Ln), behind fuse MILL
          MILL-POLE-12 (12 Mill Ln), behind fuse MILL
        Or T1 itself is behind another fuse, with all of its meters.
        Against the map:
          Lost power 2026-03-09 06:00:00 to 07:00:00 UTC
            when fuse MILL was open 2026-03-09 06:00:00 to 07:00:00 UTC
    """

  check_list(with_headers(map, fuses, meters), list)
}

test "six other fuses are shown and the rest are counted, before the unpaired outages"
    with scenarios {
  map = """
    kind,id,fed_by
    fuse,CREEK,
    fuse,F1,
    transformer,T1,F1
    fuse,F2,
    transformer,T2,F2
    fuse,F3,
    transformer,T3,F3
    fuse,F4,
    transformer,T4,F4
    fuse,F5,
    transformer,T5,F5
    fuse,F6,
    transformer,T6,F6
    fuse,F7,
    transformer,T7,F7
    fuse,F8,
    transformer,T8,F8
    fuse,F9,
    transformer,T9,F9
    transformer,T0,CREEK
    meter,101,T0
    """

  fuses = """
    CREEK,2026-03-02T14:00:00Z,2026-03-02T16:00:00Z
    F1,2026-03-03T17:00:00Z,2026-03-03T17:30:00Z
    F2,2026-03-03T16:00:00Z,2026-03-03T16:30:00Z
    F3,2026-03-03T15:00:00Z,2026-03-03T15:30:00Z
    F4,2026-03-03T14:00:00Z,2026-03-03T14:30:00Z
    F5,2026-03-03T13:00:00Z,2026-03-03T13:30:00Z
    F6,2026-03-03T12:00:00Z,2026-03-03T12:30:00Z
    F7,2026-03-03T11:00:00Z,2026-03-03T11:30:00Z
    F8,2026-03-03T10:00:00Z,2026-03-03T10:30:00Z
    F8,2026-03-03T10:40:00Z,2026-03-03T10:55:00Z
    """

  meters = """
    101,on,2026-03-01T00:00:00Z,2026-03-05T00:00:00Z
    101,off,2026-03-10T09:00:00Z,2026-03-10T11:00:00Z
    """

  list = """
    FIELD CHECK LIST

    Fuse operations: 10
    Clock error allowed: 5m0s
    Meters: 1
      to check in the field: 1
      with nothing against the map: 0
      unchecked, with no usable records: 0
    Records set aside: 1
      because it pairs with no fuse operation: 1

    [ ] Meter 101
        Drawn on T0, behind fuse CREEK
        Only this transformer fits:
          T9, behind fuse F9
        Or T0 itself is behind another fuse, with all of its meters.
        Against the map:
          Had power 2026-03-01 00:00:00 to 2026-03-05 00:00:00 UTC
            though its drawn fuse CREEK was open 2026-03-02 14:00:00 to 16:00:00 UTC
        Other fuses are ruled out, because it had power while:
          fuse F8 was open 2026-03-03 10:00:00 to 10:30:00 UTC
          fuse F7 was open 2026-03-03 11:00:00 to 11:30:00 UTC
          fuse F6 was open 2026-03-03 12:00:00 to 12:30:00 UTC
          fuse F5 was open 2026-03-03 13:00:00 to 13:30:00 UTC
          fuse F4 was open 2026-03-03 14:00:00 to 14:30:00 UTC
          fuse F3 was open 2026-03-03 15:00:00 to 15:30:00 UTC
          and 2 more
        Not used, because they pair with no fuse operation:
          Lost power 2026-03-10 09:00:00 to 11:00:00 UTC
    """

  check_list(with_headers(map, fuses, meters), list)
}

test "rows of power are joined across a blink only if one of them rules it out alone"
    with scenarios {
  map = """
    kind,id,fed_by
    fuse,CREEK,
    fuse,RIDGE,
    transformer,T1,CREEK
    transformer,T2,CREEK
    transformer,T3,RIDGE
    meter,101,T1
    meter,102,T2
    """

  fuses = """
    CREEK,2026-03-02T14:00:00Z,2026-03-02T14:00:02Z
    """

  meters = """
    101,on,2026-03-02T08:00:00Z,2026-03-02T14:05:00Z
    101,on,2026-03-02T14:00:00Z,2026-03-02T20:00:00Z
    102,on,2026-03-02T08:00:00Z,2026-03-02T14:05:01Z
    102,on,2026-03-02T14:00:00Z,2026-03-02T20:00:00Z
    """

  list = """
    FIELD CHECK LIST

    Fuse operations: 1
    Clock error allowed: 5m0s
    Meters: 2
      to check in the field: 1
      with nothing against the map: 1
      unchecked, with no usable records: 0
    Records set aside: 0

    [ ] Meter 102
        Drawn on T2, behind fuse CREEK
        Only this transformer fits:
          T3, behind fuse RIDGE
        Or T2 itself is behind another fuse, with all of its meters.
        Against the map:
          Had power 2026-03-02 08:00:00 to 20:00:00 UTC
            though its drawn fuse CREEK was open 2026-03-02 14:00:00 to 14:00:02 UTC
    """

  check_list(with_headers(map, fuses, meters), list)
}

test "an outage is shown with the operations of just the places that the meter fits"
    with scenarios {
  map = """
    kind,id,fed_by
    fuse,MAIN,
    fuse,CREEK,MAIN
    fuse,RIDGE,MAIN
    fuse,MILL,RIDGE
    fuse,WEST,MAIN
    transformer,T1,CREEK
    transformer,T2,CREEK
    transformer,T3,RIDGE
    transformer,T4,MILL
    transformer,T5,WEST
    meter,101,T1
    meter,102,T1
    meter,103,T2
    """

  fuses = """
    MILL,2026-03-02T15:00:00Z,2026-03-02T18:00:00Z
    RIDGE,2026-03-02T14:00:00Z,2026-03-02T16:00:00Z
    WEST,2026-03-02T14:01:00Z,2026-03-02T18:01:00Z
    MAIN,2026-03-02T16:30:00Z,2026-03-02T16:45:00Z
    MILL,2026-03-09T06:00:00Z,2026-03-09T07:00:00Z
    CREEK,2026-03-12T10:00:00Z,2026-03-12T11:00:00Z
    """

  meters = """
    101,off,2026-03-02T14:00:00Z,2026-03-02T18:00:00Z
    101,off,2026-03-09T06:00:00Z,2026-03-09T07:00:00Z
    102,off,2026-03-12T10:00:00Z,2026-03-12T11:00:00Z
    103,off,2026-03-02T14:00:00Z,2026-03-02T18:00:00Z
    """

  list = """
    FIELD CHECK LIST

    Fuse operations: 6
    Clock error allowed: 5m0s
    Meters: 3
      to check in the field: 2
      with nothing against the map: 1
      unchecked, with no usable records: 0
    Records set aside: 0

    [ ] Meter 101
        Drawn on T1, behind fuse CREEK
        Only this transformer fits:
          T4, behind fuse MILL
        Against the map:
          Lost power 2026-03-02 14:00:00 to 18:00:00 UTC
            when fuse RIDGE was open 2026-03-02 14:00:00 to 16:00:00 UTC
            when fuse MILL was open 2026-03-02 15:00:00 to 18:00:00 UTC
          Lost power 2026-03-09 06:00:00 to 07:00:00 UTC
            when fuse MILL was open 2026-03-09 06:00:00 to 07:00:00 UTC

    [ ] Meter 103
        Drawn on T2, behind fuse CREEK
        These 2 transformers fit equally well:
          T4, behind fuse MILL
          T5, behind fuse WEST
        Or T2 itself is behind another fuse, with all of its meters.
        Against the map:
          Lost power 2026-03-02 14:00:00 to 18:00:00 UTC
            when fuse RIDGE was open 2026-03-02 14:00:00 to 16:00:00 UTC
            when fuse WEST was open 2026-03-02 14:01:00 to 18:01:00 UTC
            when fuse MILL was open 2026-03-02 15:00:00 to 18:00:00 UTC
    """

  check_list(with_headers(map, fuses, meters), list)
}
