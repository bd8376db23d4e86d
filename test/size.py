#!/usr/bin/env python3
# Runs the built program on a large cooperative with planted errors, and checks the list.
# It has 100,000 meters, 40,000 transformers, 4,000 fuses and 10,000 operations, half in storms.
# It's run again with --since, from the middle of a storm.
# Then 3% of the operations are logged under the wrong fuse, and it's run with --check-log.
import random
import re

from common import DAY, HOUR, cells, run, save, stamp

METERS, TRANSFORMERS, FUSES, FEEDERS, OPERATIONS = 100_000, 40_000, 4_000, 40, 10_000
LENGTH = 3 * 365 * DAY
rng = random.Random(1)

upstream = [None if n < FEEDERS else rng.randrange(n) for n in range(FUSES)]
fuse_of = [rng.randrange(FUSES) for _ in range(TRANSFORMERS)]
drawn = [rng.randrange(TRANSFORMERS) for _ in range(METERS)]
real = [rng.randrange(TRANSFORMERS) if rng.random() < 0.01 else t for t in drawn]

save(
    "map",
    "kind,id,fed_by",
    *(f"fuse,F{n},{'' if up is None else f'F{up}'}" for n, up in enumerate(upstream)),
    *(f"transformer,T{n},F{fuse}" for n, fuse in enumerate(fuse_of)),
    *(f"meter,M{n},T{transformer}" for n, transformer in enumerate(drawn)),
)

storms = [rng.randrange(LENGTH) for _ in range(10)]
cuts = [[] for _ in range(FUSES)]
logged = []
for n in range(OPERATIONS):
    fuse = rng.randrange(FUSES)
    opened = rng.choice(storms) + rng.randrange(6 * HOUR) if n % 2 else rng.randrange(LENGTH)
    closed = opened + rng.randrange(HOUR // 2, 8 * HOUR)
    cuts[fuse].append((opened, closed))
    logged.append((fuse, cells(opened, closed)))
save("fuses", "fuse,opened,closed", *(f"F{fuse},{times}" for fuse, times in logged))

outages = []
for fuse in range(FUSES):
    joined = []
    inherited = [] if upstream[fuse] is None else outages[upstream[fuse]]
    for opened, closed in sorted(cuts[fuse] + inherited):
        if joined and opened <= joined[-1][1]:
            joined[-1] = (joined[-1][0], max(closed, joined[-1][1]))
        else:
            joined.append((opened, closed))
    outages.append(joined)

rows = []
for meter, transformer in enumerate(real):
    shift, restored = rng.randint(-300, 300), 0
    for opened, closed in outages[fuse_of[transformer]]:
        for power, start, end in ("on", restored, opened), ("off", opened, closed):
            if rng.random() < 0.6:
                rows.append(f"M{meter},{power},{cells(start + shift, end + shift)}")
        restored = closed
save("meters", "meter,power,from,to", *rows)

page, seconds = run("map", "fuses", "meters")
entries = page.split("\n[ ] Meter M")[1:]
for entry in entries:
    meter = int(entry[: entry.index("\n")])
    candidates = re.split(r"\n    (?:Or |Against)", entry)[0].split("\n", 2)[2]
    assert real[meter] != drawn[meter], f"M{meter} is drawn correctly"
    assert re.search(rf"\bT{real[meter]}\b", candidates), f"M{meter}'s transformer isn't named"

planted = sum(a != b for a, b in zip(real, drawn))
assert len(entries) > 0.9 * planted, f"only {len(entries)} of {planted} errors were found"
print(f"{len(rows):,} records took {seconds:.1f} s, and showed {len(entries)} of {planted} errors")

since = stamp(sorted(storms)[4] + 3 * HOUR)
page, seconds = run("--since", since, "map", "fuses", "meters")
listed = [int(meter) for meter in re.findall(r"^\[ \] Meter M(\d+)", page, re.MULTILINE)]
assert all(real[meter] != drawn[meter] for meter in listed), "--since listed a good home"
assert len(listed) > 0.9 * planted, f"--since found only {len(listed)} of {planted} errors"
shown = re.findall(r"(?:Lost power|was open) (\S+) (\S+)", page)
assert min(f"{day}T{clock}Z" for day, clock in shown) >= since, "the evidence is too old"
print(f"--since took {seconds:.1f} s, and showed {len(listed)} errors")

mislogged = [(rng.randrange(FUSES) if rng.random() < 0.03 else fuse, times) for fuse, times in logged]
save("wrong", "fuse,opened,closed", *(f"F{fuse},{times}" for fuse, times in mislogged))

page, seconds = run("map", "wrong", "meters", "--check-log")
listed = [int(meter) for meter in re.findall(r"^\[ \] Meter M(\d+)", page, re.MULTILINE)]
good = sum(real[meter] == drawn[meter] for meter in listed)
waiting = int(re.search(r"waiting on the log: (\d+)", page)[1])
assert len(listed) - good > 0.9 * planted, f"only {len(listed) - good} errors are still listed"
assert good < 0.02 * waiting, f"{good} good homes are listed, and only {waiting} wait"
print(f"--check-log took {seconds:.1f} s, with {good} good homes listed and {waiting:,} waiting")
