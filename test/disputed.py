#!/usr/bin/env python3
# Runs --check-log on 100,000 meters and 20,000 fuses, behind two breakers. B0 opens once a day. The
# log says that B1 opened with it and stayed open longer, but B1's meters never lost power.
from common import DAY, HOUR, cells, run, save

METERS, TRANSFORMERS, FUSES, DAYS = 100_000, 40_000, 20_000, 10

save(
    "map",
    "kind,id,fed_by",
    "fuse,B0,",
    "fuse,B1,",
    *(f"fuse,F{n},B{n % 2}" for n in range(FUSES)),
    *(f"transformer,T{n},F{n % FUSES}" for n in range(TRANSFORMERS)),
    *(f"meter,M{n},T{n % TRANSFORMERS}" for n in range(METERS)),
)
outages = [cells(day * DAY, day * DAY + HOUR) for day in range(DAYS)]
save(
    "fuses",
    "fuse,opened,closed",
    *(f"B0,{outage}" for outage in outages),
    *(f"B1,{cells(day * DAY, day * DAY + 2 * HOUR)}" for day in range(DAYS)),
)
save(
    "meters",
    "meter,power,from,to",
    *(f"M{n},off,{outage}" for n in range(0, METERS, 2) for outage in outages),
    *(f"M{n},on,{cells(0, DAYS * DAY)}" for n in range(1, METERS, 2)),
)

page, seconds = run("map", "fuses", "meters", "--check-log")
assert page.count("[ ] ") == page.count("[ ] The log says fuse B1 ") == DAYS
assert page.count(f"Transformers against: {TRANSFORMERS // 2}, for: 0\n") == DAYS
assert f"the log: {METERS // 2}\n  with nothing against the map: {METERS // 2}\n" in page
print(f"a disputed breaker beside a real outage: {seconds:.1f} s")
