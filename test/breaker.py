#!/usr/bin/env python3
# One breaker feeds 4,000 fuses and 40,000 transformers, and opens for an hour each day. Every meter
# reports every outage, and 200 are drawn wrongly. The list has to be right, and come in seconds.
import os
import subprocess
import time

FUSES, TRANSFORMERS, WRONG = 4_000, 40_000, 200
MINUTE, HOUR, DAY = 60, 3600, 86_400


def cells(day, length):
    times = (time.gmtime(1_500_000_000 + day * DAY + seconds) for seconds in (0, length))
    return ",".join(time.strftime("%Y-%m-%dT%H:%M:%SZ", moment) for moment in times)


def check(title, meters, days, late):
    with open("map", "w") as out:
        out.write("kind,id,fed_by\nfuse,MAIN,\n")
        out.writelines(f"fuse,F{n},MAIN\n" for n in range(FUSES))
        out.writelines(f"transformer,T{n},F{n % FUSES}\n" for n in range(TRANSFORMERS))
        out.writelines(f"meter,M{n},T{n % TRANSFORMERS}\n" for n in range(meters))

    with open("fuses", "w") as out:
        out.write(f"fuse,opened,closed\nF0,{cells(days, HOUR)}\n")
        out.writelines(f"MAIN,{cells(day, HOUR + late)}\n" for day in range(days))

    outages = [cells(day, HOUR) for day in range(days)]
    with open("meters", "w") as out:
        out.write("meter,power,from,to\n")
        out.writelines(f"M{n},off,{outage}\n" for n in range(meters) for outage in outages)
        out.writelines(f"M{n + 1},off,{cells(days, HOUR)}\n" for n in range(WRONG))

    began = time.monotonic()
    command = [os.environ["PROGRAM"], "map", "fuses", "meters"]
    page = subprocess.check_output(command, text=True, timeout=30)
    assert page.count("[ ] ") == page.count("These 10 transformers fit") == WRONG, title
    assert page.count(", behind fuse F0\n") == 10 * WRONG, title
    assert f"Records set aside: {meters * days if late else 0}\n" in page, title
    assert page.count("when fuse MAIN was open") == (0 if late else WRONG * days), title
    print(f"{title}: {time.monotonic() - began:.1f} s")


check("late closing times", meters=100_000, days=10, late=20 * MINUTE)
check("hundreds of outages", meters=1000, days=300, late=0)
