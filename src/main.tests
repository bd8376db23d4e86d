// These tests run the real main, starting from the files in example/.

import server/scenarios { CommandResult, run_command, write_file }
import ./commands { Files, with_files }
import ./samples { log_text, off, on, records_text }

const map_file: Str = embed "../example/map.csv"
const fuses_file: Str = embed "../example/fuses.csv"
const meters_file: Str = embed "../example/meters.csv"
const expected_list: Str = embed "../example/list.txt"
const example = Files { map: map_file, fuses: fuses_file, meters: meters_file }

test "the example gives its field check list" with scenarios {
  with_files(example, () => {
    expect run_command("map fuses meters") == CommandResult { stdout: expected_list }
  })
}

test "a smaller clock error leaves more outages unpaired" with scenarios {
  with_files(example, () => {
    page = run_command("map fuses meters --clock-error 2m").stdout
    expect page.contains("pairs with no fuse operation: 2\n") and not page.contains("Meter 102")
    expect page.contains("Meter 104")
    expect run_command("map fuses meters --clock-error=-1s").exit_code == 2
  })
}

test "with no records, nobody is listed and nobody is cleared" with scenarios {
  with_files(example, () => {
    write_file("meters", "\u{feff}meter,power,from,to\r\n")
    result = run_command("map fuses meters")
    expect result.exit_code == 0 and not result.stdout.contains("[ ]")
    expect result.stdout.contains("against the map: 0\n  unchecked, with no usable records: 7\n")
  })
}

test "a mistake names its file and line, and no list is written" with scenarios {
  with_files(example, () => {
    write_file("bad", "meter,power,from,to\n101,dim,,\n")
    expect run_command("map fuses bad") == CommandResult {
      exit_code: 1,
      stderr: "wrong-branch: bad: line 2: power is dim, not off or on\n",
    }

    expect run_command("map none meters")
      == CommandResult { exit_code: 2, stderr: "wrong-branch: none: no such file or folder\n" }
    expect run_command("map fuses").exit_code == 2
  })
}

test "--details names what the summary only counts" with scenarios {
  with_files(example, () => {
    write_file("more", concat([
      meters_file,
      """
        999,on,2026-01-01T00:00:00Z,2026-01-02T00:00:00Z
        202,off,2026-03-02T20:05:00Z,
        """,
    ]))
    page = run_command("map fuses more --details").stdout
    expect page.contains("Records set aside: 4\n")
    expect page.ends_with("""

      UNCHECKED METERS
        202 (40 Ridge Rd)

      RECORDS SET ASIDE
        103: Lost power 2026-05-21 09:00:00 to 11:20:00 UTC-05:00: it pairs with no fuse operation
        201: Lost power 2026-06-09 22:47:05 to 22:47:08 UTC-05:00: it's too brief to pair
        202: Lost power 2026-03-02 20:05:00 UTC: it has no end time
        999: Had power 2026-01-01 00:00:00 to 2026-01-02 00:00:00 UTC: the meter isn't on the map

      """)
  })
}

test "a two-second blink that the meter rounds to nothing sends no crew" with scenarios {
  with_files(example, () => {
    write_file("fuses", "fuse,opened,closed\nMAIN,2026-04-18T06:12:00Z,2026-04-18T06:12:02Z")
    write_file(
      "meters",
      """
        meter,power,from,to
        101,on,2026-04-18T00:00:00Z,2026-04-18T06:12:00Z
        101,off,2026-04-18T06:12:00Z,2026-04-18T06:12:00Z
        101,on,2026-04-18T06:12:00Z,2026-04-18T12:00:00Z
        """,
    )
    page = run_command("map fuses meters").stdout
    expect page.contains("in the field: 0\n  with nothing against the map: 1\n")
    expect page.ends_with("Records set aside: 1\n  because it's too brief to pair: 1\n")
    expect not page.contains("[ ]")
  })
}

test "an outage whose last row has no end isn't taken to have ended" with scenarios {
  with_files(example, () => {
    write_file("fuses", log_text([("CREEK", 100, 400), ("RIDGE", 100, 200)]))
    write_file("meters", records_text("101", [off(100, 200)], unended: [(:off, each(199, 200))]))
    page = run_command("map fuses meters").stdout
    expect page.ends_with("Records set aside: 2\n  because it has no end time: 2\n")
  })
}

test "a row with no end still contradicts one that runs through its start" with scenarios {
  with_files(example, () => {
    write_file("fuses", log_text([("CREEK", 100, 200), ("RIDGE", 100, 400)]))
    write_file(
      "meters",
      each(
        records_text("101", [on(0, 500)], unended: [(:off, 100)]),
        records_text("101", [off(100, 400)], unended: [(:on, 200)]),
      ),
    )
    page = run_command("map fuses meters").stdout
    expect page.ends_with("no end time: 1\n  because the meter says both off and on: 1\n")
  })
}

test "an outage is still used if it was also written before it had ended" with scenarios {
  with_files(example, () => {
    write_file("fuses", log_text([("RIDGE", 100, 200)]))
    write_file("meters", records_text("101", [on(0, 100), off(100, 200)], unended: [
      (:off, 100),
      (:on, 200),
    ]))
    page = run_command("map fuses meters").stdout
    expect page.contains("Records set aside: 2\n  because it has no end time: 2\n\n[ ] Meter 101")
  })
}
