#!/usr/bin/env python3
"""Copies and moves a real store, with the shell's own commands, while runs have it open."""
import os
import subprocess
import tempfile

PROGRAM = os.environ["PROGRAM"]
AURORA, SIGRID, KYGO = "1 2027-03-01 Oslo Aurora", "2 2027-03-02 Oslo Sigrid", "3 2027-03-03 Bergen Kygo"
RESTORE = "cp -a shows backup; rm -r shows; mv backup shows"
SWITCH = "cp -a shows backup; ln -sfn backup current"
TOP = os.getcwd()


def shell(command):
    subprocess.run(command, shell=True, check=True)


def start(store, cwd=None):
    return subprocess.Popen([PROGRAM, store], cwd=cwd, text=True, stdin=subprocess.PIPE,
                            stdout=subprocess.PIPE, stderr=subprocess.PIPE)


def ask(process, batch):
    process.stdin.write(batch)
    process.stdin.flush()
    return process.stdout.readline().strip()


def finish(process, script):
    try:
        printed, errors = process.communicate(script, timeout=30)
    finally:
        process.kill()
    return process.returncode, printed, errors


def listings_in(store):
    _, printed, errors = finish(start(store), "get 1\nget 2\nget 3\n")
    assert errors == "", errors
    return [line for line in printed.splitlines() if "refused" not in line]


def new_shows():
    os.chdir(tempfile.mkdtemp(dir=TOP))
    assert finish(start("shows"), f"put {AURORA}\n") == (0, "", "")
    shell("ln -s shows current")


# A run stops once its store is replaced, and the run that took over loses nothing.
for store, cwd, replacement, new_store in [
    ("shows", None, RESTORE, "shows"),
    ("current", None, SWITCH, "current"),
    ("current/.", None, SWITCH, "current/."),
    (".", "shows", RESTORE, "shows"),
    ("./.", "shows", "cp -a shows backup; mv shows away; mv backup shows", "shows"),
]:
    for batch in ["get 1\ncommit\n", f"put {SIGRID}\ncommit\n"]:
        new_shows()
        first = start(store, cwd)
        assert ask(first, "commit\n") == "committed"
        shell(replacement)
        second = start(new_store)
        assert ask(second, f"put {KYGO}\ncommit\n") == "committed"

        code, printed, errors = finish(first, batch)
        assert (code, printed) == (3, "") and "the store was changed" in errors, (store, errors)
        assert finish(second, "") == (0, "", "")
        assert listings_in(new_store) == [AURORA, KYGO]

# After a restart, it opens the replacement.
for store, replacement in [("shows", RESTORE), ("current", SWITCH)]:
    new_shows()
    first = start(store)
    assert ask(first, "get 1\nrestart\n") == AURORA
    shell(replacement)
    assert finish(start(store), f"put {KYGO}\n") == (0, "", "")
    assert finish(first, "get 3\ncommit\n") == (0, f"{KYGO}\ncommitted\n", "")

# If there's none, it doesn't make one.
for store, cwd, removal in [
    ("shows", None, "mv shows away"),
    ("shows/.", None, "mv shows away; mkdir shows"),
    ("current", None, "mv shows away"),
    (".", "shows", "cp -a shows away; rm -r shows"),
]:
    new_shows()
    first = start(store, cwd)
    assert ask(first, "get 1\nrestart\n") == AURORA
    shell(removal)
    ending = finish(first, f"browse ann\nput {SIGRID}\ncommit\n")
    assert ending == (3, "", "listings: the store is missing\n"), (store, ending)
    assert os.listdir("shows") == [] if "mkdir" in removal else not os.path.exists("shows")
    assert listings_in("away") == [AURORA]

# A copy made of hard links is a store of its own, even if it's made between an open run's batches.
new_shows()
first = start("shows")
assert ask(first, "wait 1s\ncommit\n") == "committed"
shell("chmod 640 shows/log.a; cp -al shows copy")
assert finish(start("copy"), "browse bo ttl=1h\n")[0] == 0
shell("cp -al shows second")
assert finish(first, f"put {SIGRID}\ncommit\n") == (0, "committed\n", "")
assert finish(start("copy"), f"put {KYGO}\n") == (0, "", "")
assert listings_in("shows") == [AURORA, SIGRID]
assert listings_in("copy") == [AURORA, KYGO]
assert listings_in("second") == [AURORA]
assert os.stat("shows/log.a").st_mode & 0o777 == 0o640
