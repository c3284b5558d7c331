#!/usr/bin/env python3
"""Pages through a million listings, with edits between the pages and restarts along the way."""
import os
import random
import subprocess

LISTINGS = 1_000_000
PAGE_SIZE = 500
RUNS = 2
rng = random.Random(1)


def any_date():
    return f"2027-{rng.randint(1, 12):02}-{rng.randint(1, 28):02}"


def run(lines):
    done = subprocess.run([os.environ["PROGRAM"], "db"], input="\n".join(lines), text=True,
                          stdout=subprocess.PIPE, check=True)
    return done.stdout.splitlines()


def report(noun, moves):
    return [f"ann: {len(moves):,} {noun} since snapshot 1"] + [
        f"  changed {number} {now} Oslo Band was {was} Oslo Band" for (now, number), (was, _) in moves]


def store_bytes():
    return sum(entry.stat().st_size for entry in os.scandir("db"))


rows = [(any_date(), number) for number in range(LISTINGS)]
run(f"put {number} {date} Oslo Band" for date, number in rows)
loaded_bytes = store_bytes()

seen, moved = [], {}
opening = f"browse ann size={PAGE_SIZE} ttl=30d"
for _ in range(RUNS):
    script = [opening]
    for _ in range(LISTINGS // PAGE_SIZE // RUNS - 1):
        for number in rng.choices(range(LISTINGS), k=50):
            moved[number] = any_date()
            script.append(f"move {number} {moved[number]}")
        # Bo's snapshots come and go meanwhile, and match nothing, so they print no listings.
        script += ["browse bo fresh=0s ttl=1m from=2030-01-01", "wait 1s", "next ann"]

    for line in run(script + ["cleanup"]):
        words = line.split()
        if words[0].isdigit():
            seen.append((words[1], int(words[0])))
        elif words[0] == "next":
            opening = f"resume ann {words[1]}"

assert seen == sorted(rows), "the pages aren't the snapshot, in order"

# Once only Ann is left, a moved listing has her version and the current one, and none between.
status = run(["wait 1m", "cleanup", "status"])[1]
assert status.startswith(f"{LISTINGS:,} listings in {LISTINGS + len(moved):,} versions"), status

# Ann is on her last page. She's told of every move, and by a refresh of those behind her.
place = seen[-PAGE_SIZE]
moves = sorted(((date, number), rows[number]) for number, date in moved.items()
               if date != rows[number][0])
ahead = sorted(row for date, number in rows if (row := (moved.get(number, date), number)) >= place)
printed = run([opening, "commit", "changes ann", "refresh ann", "bookmark ann"])
printed = printed[printed.index("committed") + 1:]
reports = report("changes", moves) + report("earlier changes", [m for m in moves if min(m) < place])
assert printed[:len(reports)] == reports, "the reports aren't the moves"
page = [line for line in printed[len(reports):] if line.split()[0].isdigit()]
assert page == [f"  {number} {date} Oslo Band" for date, number in ahead[:PAGE_SIZE]], page

status = run(["wait 30d", "cleanup", "status"])[1]
assert status.startswith(f"{LISTINGS:,} listings in {LISTINGS:,} versions"), status
assert store_bytes() < loaded_bytes * 1.01, "cleanup didn't give the space back"

# So does a reset, however long the snapshots had left.
script = ["browse bo ttl=100y from=2030-01-01"]
script += [f"move {number} {any_date()}" for number in moved]
removed, status = run(script + ["clock reset 1970-01-01T00:00:00Z", "status"])[1:]
assert removed == f"removed {len(moved):,} versions and 1 snapshot", removed
assert status.startswith(f"{LISTINGS:,} listings in {LISTINGS:,} versions at 1970-01-01"), status
assert store_bytes() < loaded_bytes * 1.01, "the reset didn't give the space back"

# A rare artist is found at both ends of the million, however the name is capitalized.
rare = ["0 2026-12-31 OSLO 'Νίκος'", "1 2028-01-01 Oslo 'ΝΊΚΟΣ'"]
page = run([f"put {line}" for line in rare] + ["browse cy city=oslo artist=νίκος"])[1:]
assert page == [f"  {line}" for line in rare], page
