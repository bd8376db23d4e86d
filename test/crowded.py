#!/usr/bin/env python3
# Runs the built program on small cooperatives that have a great deal of one thing, and checks that
# the list is right and comes in seconds. Every meter is drawn on T0, and is really on T1.
import os
import subprocess
import time

HOUR, DAY = 3600, 86_400
TIME_LIMIT = 30


def cells(start, end):
    times = (time.gmtime(1_500_000_000 + seconds) for seconds in (start, end))
    return ",".join(time.strftime("%Y-%m-%dT%H:%M:%SZ", moment) for moment in times)


# MAIN feeds all the other fuses, and opens once a day for `length` seconds. Then F1 opens once.
def check(title, fuses, meters, days, length):
    with open("map", "w") as out:
        out.write("kind,id,fed_by\nfuse,MAIN,\n")
        out.writelines(f"fuse,F{n},MAIN\ntransformer,T{n},F{n}\n" for n in range(fuses))
        out.writelines(f"meter,M{n},T0\n" for n in range(meters))

    rows = []
    with open("fuses", "w") as out:
        out.write("fuse,opened,closed\n")
        for day, (fuse, seconds) in enumerate([("MAIN", length)] * days + [("F1", HOUR)]):
            opened, closed = day * DAY, day * DAY + seconds
            out.write(f"{fuse},{cells(opened, closed)}\n")
            rows += [f"off,{cells(opened, closed)}", f"on,{cells(closed, opened + DAY)}"]

    with open("meters", "w") as out:
        out.write("meter,power,from,to\n")
        out.writelines(f"M{n},{row}\n" for n in range(meters) for row in rows)

    began = time.monotonic()
    command = [os.environ["PROGRAM"], "map", "fuses", "meters"]
    page = subprocess.check_output(command, text=True, timeout=TIME_LIMIT)
    assert page.count("Only this transformer fits:\n      T1, ") == meters, title
    print(f"{title}: {time.monotonic() - began:.1f} s")


check("many outages of one breaker", fuses=500, meters=20, days=300, length=HOUR)
check("many blinks of one recloser", fuses=500, meters=10, days=3000, length=2)
check("many meters on one transformer", fuses=10, meters=5000, days=30, length=HOUR)
check("many fuses behind one breaker", fuses=20_000, meters=10, days=10, length=HOUR)
