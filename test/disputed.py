#!/usr/bin/env python3
# Runs --check-log on 100,000 meters and 20,000 fuses, behind two breakers. B0 opens once a day. The
# log says that B1 opened with it and stayed open longer, but B1's meters never lost power.
import os
import subprocess
import time

METERS, TRANSFORMERS, FUSES, DAYS = 100_000, 40_000, 20_000, 10
HOUR, DAY = 3600, 86_400


def cells(start, end):
    times = (time.gmtime(1_500_000_000 + seconds) for seconds in (start, end))
    return ",".join(time.strftime("%Y-%m-%dT%H:%M:%SZ", moment) for moment in times)


with open("map", "w") as out:
    out.write("kind,id,fed_by\nfuse,B0,\nfuse,B1,\n")
    out.writelines(f"fuse,F{n},B{n % 2}\n" for n in range(FUSES))
    out.writelines(f"transformer,T{n},F{n % FUSES}\n" for n in range(TRANSFORMERS))
    out.writelines(f"meter,M{n},T{n % TRANSFORMERS}\n" for n in range(METERS))

outages = [cells(day * DAY, day * DAY + HOUR) for day in range(DAYS)]
with open("fuses", "w") as out:
    out.write("fuse,opened,closed\n")
    out.writelines(f"B0,{outage}\n" for outage in outages)
    out.writelines(f"B1,{cells(day * DAY, day * DAY + 2 * HOUR)}\n" for day in range(DAYS))

with open("meters", "w") as out:
    out.write("meter,power,from,to\n")
    out.writelines(f"M{n},off,{outage}\n" for n in range(0, METERS, 2) for outage in outages)
    out.writelines(f"M{n},on,{cells(0, DAYS * DAY)}\n" for n in range(1, METERS, 2))

began = time.monotonic()
command = [os.environ["PROGRAM"], "map", "fuses", "meters", "--check-log"]
page = subprocess.check_output(command, text=True, timeout=30)
assert page.count("[ ] ") == page.count("[ ] The log says fuse B1 ") == DAYS
assert page.count(f"Transformers against: {TRANSFORMERS // 2}, for: 0\n") == DAYS
assert f"the log: {METERS // 2}\n  with nothing against the map: {METERS // 2}\n" in page
print(f"a disputed breaker beside a real outage: {time.monotonic() - began:.1f} s")
