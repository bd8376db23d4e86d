#!/usr/bin/env python3
# Runs the built program on a large cooperative with planted errors, and checks the list.
# It has 100,000 meters, 40,000 transformers, 4,000 fuses and 10,000 operations, half in storms.
# It's run again with --since, from the middle of a storm.
# Then 3% of the operations are logged under the wrong fuse, and it's run with --check-log.
import os
import random
import re
import subprocess
import time

METERS, TRANSFORMERS, FUSES, FEEDERS, OPERATIONS = 100_000, 40_000, 4_000, 40, 10_000
START, LENGTH = 1_700_000_000, 3 * 365 * 86_400
rng = random.Random(1)


def stamp(seconds):
    return time.strftime("%Y-%m-%dT%H:%M:%SZ", time.gmtime(START + seconds))


upstream = [None if n < FEEDERS else rng.randrange(n) for n in range(FUSES)]
fuse_of = [rng.randrange(FUSES) for _ in range(TRANSFORMERS)]
drawn = [rng.randrange(TRANSFORMERS) for _ in range(METERS)]
real = [rng.randrange(TRANSFORMERS) if rng.random() < 0.01 else t for t in drawn]

with open("map", "w") as out:
    out.write("kind,id,fed_by\n")
    out.writelines(f"fuse,F{n},{'' if up is None else f'F{up}'}\n" for n, up in enumerate(upstream))
    out.writelines(f"transformer,T{n},F{fuse}\n" for n, fuse in enumerate(fuse_of))
    out.writelines(f"meter,M{n},T{transformer}\n" for n, transformer in enumerate(drawn))

storms = [rng.randrange(LENGTH) for _ in range(10)]
cuts = [[] for _ in range(FUSES)]
with open("fuses", "w") as out:
    out.write("fuse,opened,closed\n")
    for n in range(OPERATIONS):
        fuse = rng.randrange(FUSES)
        opened = rng.choice(storms) + rng.randrange(6 * 3600) if n % 2 else rng.randrange(LENGTH)
        closed = opened + rng.randrange(1800, 8 * 3600)
        cuts[fuse].append((opened, closed))
        out.write(f"F{fuse},{stamp(opened)},{stamp(closed)}\n")

outages = []
for fuse in range(FUSES):
    joined = []
    inherited = [] if upstream[fuse] is None else outages[upstream[fuse]]
    for opened, closed in sorted(cuts[fuse] + inherited):
        if joined and opened <= joined[-1][1]:
            joined[-1] = (joined[-1][0], max(closed, joined[-1][1]))
        else:
            joined.append((opened, closed))
    outages.append(joined)

rows = 0
with open("meters", "w") as out:
    out.write("meter,power,from,to\n")
    for meter, transformer in enumerate(real):
        shift, restored = rng.randint(-300, 300), 0
        for opened, closed in outages[fuse_of[transformer]]:
            for power, start, end in ("on", restored, opened), ("off", opened, closed):
                if rng.random() < 0.6:
                    out.write(f"M{meter},{power},{stamp(start + shift)},{stamp(end + shift)}\n")
                    rows += 1
            restored = closed

began = time.monotonic()
run = subprocess.run(
    [os.environ["PROGRAM"], "map", "fuses", "meters"], stdout=subprocess.PIPE, text=True, check=True
)
seconds = time.monotonic() - began

entries = run.stdout.split("\n[ ] Meter M")[1:]
for entry in entries:
    meter = int(entry[: entry.index("\n")])
    candidates = re.split(r"\n    (?:Or |Against)", entry)[0].split("\n", 2)[2]
    assert real[meter] != drawn[meter], f"M{meter} is drawn correctly"
    assert re.search(rf"\bT{real[meter]}\b", candidates), f"M{meter}'s transformer isn't named"

planted = sum(a != b for a, b in zip(real, drawn))
assert len(entries) > 0.9 * planted, f"only {len(entries)} of {planted} errors were found"
print(f"{rows:,} records took {seconds:.1f} s, and showed {len(entries)} of {planted} errors")

began = time.monotonic()
since = stamp(sorted(storms)[4] + 3 * 3600)
command = [os.environ["PROGRAM"], "--since", since, "map", "fuses", "meters"]
page = subprocess.check_output(command, text=True, timeout=30)
seconds = time.monotonic() - began

listed = [int(meter) for meter in re.findall(r"^\[ \] Meter M(\d+)", page, re.MULTILINE)]
assert all(real[meter] != drawn[meter] for meter in listed), "--since listed a good home"
assert len(listed) > 0.9 * planted, f"--since found only {len(listed)} of {planted} errors"
shown = re.findall(r"(?:Lost power|was open) (\S+) (\S+)", page)
assert min(f"{day}T{clock}Z" for day, clock in shown) >= since, "the evidence is too old"
print(f"--since took {seconds:.1f} s, and showed {len(listed)} errors")

with open("fuses") as right, open("wrong", "w") as out:
    out.write(next(right))
    for line in right:
        fuse, times = line.split(",", 1)
        out.write(f"F{rng.randrange(FUSES)},{times}" if rng.random() < 0.03 else line)

began = time.monotonic()
command = [os.environ["PROGRAM"], "map", "wrong", "meters", "--check-log"]
page = subprocess.check_output(command, text=True, timeout=30)
seconds = time.monotonic() - began

listed = [int(meter) for meter in re.findall(r"^\[ \] Meter M(\d+)", page, re.MULTILINE)]
good = sum(real[meter] == drawn[meter] for meter in listed)
waiting = int(re.search(r"waiting on the log: (\d+)", page)[1])
assert len(listed) - good > 0.9 * planted, f"only {len(listed) - good} errors are still listed"
assert good < 0.02 * waiting, f"{good} good homes are listed, and only {waiting} wait"
print(f"--check-log took {seconds:.1f} s, with {good} good homes listed and {waiting:,} waiting")
