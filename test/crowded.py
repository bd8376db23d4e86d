#!/usr/bin/env python3
# Runs the built program on small cooperatives that have a great deal of one thing, and checks that
# the list is right and comes in seconds. Every meter is drawn on T0, and is really on T1.
from common import DAY, HOUR, cells, run, save


# MAIN feeds all the other fuses, and opens once a day for `length` seconds. Then F1 opens once.
def check(title, fuses, meters, days, length):
    save(
        "map",
        "kind,id,fed_by",
        "fuse,MAIN,",
        *(f"fuse,F{n},MAIN\ntransformer,T{n},F{n}" for n in range(fuses)),
        *(f"meter,M{n},T0" for n in range(meters)),
    )

    logged, rows = [], []
    for day, (fuse, open_for) in enumerate([("MAIN", length)] * days + [("F1", HOUR)]):
        opened, closed = day * DAY, day * DAY + open_for
        logged.append(f"{fuse},{cells(opened, closed)}")
        rows += [f"off,{cells(opened, closed)}", f"on,{cells(closed, opened + DAY)}"]
    save("fuses", "fuse,opened,closed", *logged)
    save("meters", "meter,power,from,to", *(f"M{n},{row}" for n in range(meters) for row in rows))

    page, seconds = run("map", "fuses", "meters")
    assert page.count("Only this transformer fits:\n      T1, ") == meters, title
    print(f"{title}: {seconds:.1f} s")


check("many outages of one breaker", fuses=500, meters=20, days=300, length=HOUR)
check("many blinks of one recloser", fuses=500, meters=10, days=3000, length=2)
check("many meters on one transformer", fuses=10, meters=5000, days=30, length=HOUR)
check("many fuses behind one breaker", fuses=20_000, meters=10, days=10, length=HOUR)
