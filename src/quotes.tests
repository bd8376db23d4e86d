// Files that have ditto marks or other quotes in them, through the real main.

import server/scenarios { CommandResult }
import ./commands { Files, check_list, check_run }

const map_text = """
  kind,id,fed_by
  fuse,MAIN,
  fuse,CREEK,MAIN
  fuse,RIDGE,MAIN
  fuse,MILL,MAIN
  transformer,T1,CREEK
  transformer,T2,RIDGE
  transformer,T3,MILL
  meter,101,T1
  """

const fuses_text = """
  fuse,opened,closed
  CREEK,2026-03-02T14:00:00Z,2026-03-02T16:00:00Z
  """

const meters_text = """
  meter,power,from,to
  101,off,2026-03-02T14:00:00Z,2026-03-02T16:00:00Z
  """

fn refused(file: Str, line: Int) -> CommandResult {
  problem = "a lone quote, such as a ditto mark, runs this cell on into the next line"
  CommandResult { exit_code: 1, stderr: "wrong-branch: {file}: line {line}: {problem}\n" }
}

test "ditto marks in the log are refused, and swallow no operation" with scenarios {
  fuses = """
    fuse,opened,closed,cause
    RIDGE,2026-03-02T09:00:00Z,2026-03-02T10:00:00Z,ice
    MILL,2026-03-02T14:02:00Z,2026-03-02T16:02:00Z,"
    CREEK,2026-03-02T14:00:00Z,2026-03-02T16:00:00Z,"
    """

  check_run(Files { map: map_text, fuses, meters: meters_text }, refused("fuses", 3))
}

test "so are those that would give a meter its neighbor's record" with scenarios {
  meters = """
    meter,note,power,from,to
    101,storm,off,2026-03-02T14:00:00Z,2026-03-02T16:00:00Z
    102," ,off,2026-03-02T14:00:00Z,2026-03-02T16:00:00Z
    103," ,on,2026-03-02T08:00:00Z,2026-03-02T20:00:00Z
    """

  map = "{map_text}\nmeter,102,T1\nmeter,103,T2"
  check_run(Files { map, fuses: fuses_text, meters }, refused("meters", 3))
}

test "so are those that would take a meter off the map" with scenarios {
  map = """
    kind,id,fed_by,location
    fuse,CREEK,,
    transformer,T1,CREEK,Creek Rd
    meter,100,T1,"
    meter,101,T1,"
    """

  check_run(Files { map, fuses: fuses_text, meters: meters_text }, refused("map", 4))
}

test "so are those with a space and a carriage return after them" with scenarios {
  map = """
    kind,id,fed_by,location\r
    fuse,CREEK,,\r
    transformer,T1,CREEK,Creek Rd\r
    meter,100,T1," \r
    meter,101,T1," \r

    """

  check_run(Files { map, fuses: fuses_text, meters: meters_text }, refused("map", 4))
}

test "a quoted cell may still have a line break, or start with a comma" with scenarios {
  fuses = """
    fuse,opened,closed,cause
    MILL,2026-03-02T14:02:00Z,2026-03-02T16:02:00Z,"ice,
    then a 6"" limb"
    CREEK,2026-03-02T14:00:00Z,2026-03-02T16:00:00Z,", as above"
    """

  list = """
    FIELD CHECK LIST

    Fuse operations: 2
    Clock error allowed: 5m0s
    Meters: 1
      to check in the field: 0
      with nothing against the map: 1
      unchecked, with no usable records: 0
    Records set aside: 0
    """

  check_list(Files { map: map_text, fuses, meters: meters_text }, list)
}
