#!/usr/bin/env python3
# A fuse that never operates sees just what its feeder sees. So adding thousands of them, with no
# transformers, mustn't change the list, and should hardly slow it. This draws busy cooperatives whose
# logs have each kind of mistake, and so catches any code that tries every place for every record.
import random

from common import DAY, HOUR, MINUTE, cells, run, save, stamp

FUSES, BREAKERS, QUIET_FUSES = 20, 2, 10_000
rng = random.Random(1)

# How a breaker's operation is logged.
MISTAKES = {
    "closed late": lambda fuse, opened, closed: (fuse, opened, closed + 20 * MINUTE),
    "closed early": lambda fuse, opened, closed: (fuse, opened, closed - 20 * MINUTE),
    "opened late": lambda fuse, opened, closed: (fuse, opened + 20 * MINUTE, closed),
    "opened early": lambda fuse, opened, closed: (fuse, opened - 20 * MINUTE, closed),
}


def swap_first(fuse, opened, closed):
    return (fuse + (opened < DAY)) % BREAKERS, opened, closed


# Each day the breakers blink and then open for an hour or two. Later, one other fuse opens.
def write_files(meters, misdrawn, days, mistake):
    paths = []
    for n in range(FUSES):
        paths.append([n] + (paths[rng.randrange(n)] if n >= BREAKERS else []))

    real = [rng.randrange(FUSES) for _ in range(meters)]
    drawn = [rng.randrange(FUSES) for _ in range(misdrawn)] + real[misdrawn:]
    wiring = [
        "kind,id,fed_by",
        *(f"fuse,F{n},{f'F{paths[n][1]}' if n >= BREAKERS else ''}" for n in range(FUSES)),
        *(f"transformer,T{n},F{n}" for n in range(FUSES)),
        *(f"meter,M{n},T{fuse}" for n, fuse in enumerate(drawn)),
    ]
    save("narrow", *wiring)
    save("wide", *wiring, *(f"fuse,E{n},F{rng.randrange(FUSES)}" for n in range(QUIET_FUSES)))

    happened, logged = [], []
    for start in range(0, days * DAY, DAY):
        for fuse in range(BREAKERS):
            happened.append((fuse, start + 2 * MINUTE, start + (fuse + 1) * HOUR))
            logged += [(fuse, start - MINUTE, start - MINUTE + 2), mistake(*happened[-1])]
        happened.append((rng.randrange(BREAKERS, FUSES), start + 5 * HOUR, start + 6 * HOUR))
        logged.append(happened[-1])
    save("fuses", "fuse,opened,closed", *(f"F{n},{cells(a, b)}" for n, a, b in logged))

    rows = []
    for meter, place in enumerate(real):
        shift = rng.randint(-2 * MINUTE, 2 * MINUTE)
        for fuse, opened, closed in happened:
            power = "off" if fuse in paths[place] else "on"
            if power == "off" or (fuse >= BREAKERS and meter % 2):
                rows.append(f"M{meter},{power},{cells(opened + shift, closed + shift)}")
    save("meters", "meter,power,from,to", *rows)


def check(title, **shape):
    write_files(**shape)
    for options in [], ["--check-log"], ["--since", stamp(0)]:
        narrow_page, narrow = run("narrow", "fuses", "meters", *options)
        wide_page, wide = run("wide", "fuses", "meters", *options)
        assert wide_page == narrow_page, f"{title} {options}: quiet fuses changed the list"
        assert wide < 4 * narrow + 1, f"{title} {options}: {narrow:.1f} s became {wide:.1f} s"
    print(f"{title}: {narrow:.1f} s, and {wide:.1f} s with quiet fuses")


for name, mistake in MISTAKES.items():
    check(f"many meters, {name}", meters=20_000, misdrawn=10, days=2, mistake=mistake)

# A listed meter may fit many places, few or none.
for name, mistake in {"true log": lambda *operation: operation, "one wrong fuse": swap_first}.items():
    check(f"many outages, {name}", meters=600, misdrawn=200, days=300, mistake=mistake)
