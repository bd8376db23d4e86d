#!/usr/bin/env python3
# One breaker feeds 4,000 fuses and 40,000 transformers, and opens for an hour each day. Every meter
# reports every outage, and 200 are drawn wrongly. The list has to be right, and come in seconds.
from common import DAY, HOUR, MINUTE, cells, run, save

FUSES, TRANSFORMERS, WRONG = 4_000, 40_000, 200


def on_day(day, length):
    return cells(day * DAY, day * DAY + length)


def check(title, meters, days, late):
    save(
        "map",
        "kind,id,fed_by",
        "fuse,MAIN,",
        *(f"fuse,F{n},MAIN" for n in range(FUSES)),
        *(f"transformer,T{n},F{n % FUSES}" for n in range(TRANSFORMERS)),
        *(f"meter,M{n},T{n % TRANSFORMERS}" for n in range(meters)),
    )
    save(
        "fuses",
        "fuse,opened,closed",
        f"F0,{on_day(days, HOUR)}",
        *(f"MAIN,{on_day(day, HOUR + late)}" for day in range(days)),
    )
    outages = [on_day(day, HOUR) for day in range(days)]
    save(
        "meters",
        "meter,power,from,to",
        *(f"M{n},off,{outage}" for n in range(meters) for outage in outages),
        *(f"M{n + 1},off,{on_day(days, HOUR)}" for n in range(WRONG)),
    )

    page, seconds = run("map", "fuses", "meters")
    assert page.count("[ ] ") == page.count("These 10 transformers fit") == WRONG, title
    assert page.count(", behind fuse F0\n") == 10 * WRONG, title
    assert f"Records set aside: {meters * days if late else 0}\n" in page, title
    assert page.count("when fuse MAIN was open") == (0 if late else WRONG * days), title
    print(f"{title}: {seconds:.1f} s")


check("late closing times", meters=100_000, days=10, late=20 * MINUTE)
check("hundreds of outages", meters=1000, days=300, late=0)
