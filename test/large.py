#!/usr/bin/env python3
"""Kills the built program in the middle of a large repair, and then finishes and undoes it."""
import os
import resource
import subprocess
import sys
import time

SHOWS = int(sys.argv[1]) if len(sys.argv) > 1 else 500
FILES_PER_SHOW = 100
DEPTH = 600  # With these names, the deepest path is longer than the system's 4,096 bytes.

# Modes don't bind root, so as root the program is run without its capabilities.
PROGRAM = [os.environ["PROGRAM"]]
if os.geteuid() == 0:
    PROGRAM = ["setpriv", "--bounding-set=-all", "--inh-caps=-all"] + PROGRAM


def run(*arguments):
    started = time.monotonic()
    report = subprocess.run(PROGRAM + list(arguments), check=True, stdout=subprocess.PIPE).stdout
    print(f"{arguments[0]}: {time.monotonic() - started:.1f} s, {report.splitlines()[-1].decode()}")


def modes():
    listing = subprocess.check_output(["find", "archive", "-printf", "%i %y %m\n"], text=True)
    return {tuple(line.split()) for line in listing.splitlines()}


def build():
    for show in range(SHOWS):
        os.makedirs(f"archive/show-{show}")
        for photo in range(FILES_PER_SHOW):
            os.close(os.open(f"archive/show-{show}/photo-{photo}.tif", os.O_CREAT, 0o600))
        os.link(f"archive/show-{show}/photo-0.tif", f"archive/cover-{show}.tif")
    folder = os.open("archive", os.O_RDONLY)
    for _ in range(DEPTH):
        os.mkdir("backstage", dir_fd=folder)
        inner = os.open("backstage", os.O_RDONLY, dir_fd=folder)
        os.close(folder)
        folder = inner


def preview_cpu_seconds(rules):
    before = resource.getrusage(resource.RUSAGE_CHILDREN)
    run("preview", "archive", "--rules", rules)
    after = resource.getrusage(resource.RUSAGE_CHILDREN)
    return after.ru_utime + after.ru_stime - before.ru_utime - before.ru_stime


def check_many_rules():
    """A rule for each production mustn't cost every file a look at each of them."""
    with open("many-rules", "w") as rules:
        rules.write("444 555 .\n")
        rules.writelines(f"444 555 show-{show}\n" for show in range(10_000))
    assert preview_cpu_seconds("many-rules") < 5 * preview_cpu_seconds("rules") + 1


def kill_partway():
    process = subprocess.Popen(
        PROGRAM + ["apply", "archive", "--rules", "rules", "--journal", "journal"],
        stdout=subprocess.DEVNULL,
    )
    while process.poll() is None:
        if os.path.exists("journal") and os.path.getsize("journal") > 300_000:
            process.kill()
        time.sleep(0.001)


try:
    build()
    with open("rules", "w") as rules:
        rules.write("444 555 .\n")
    before = modes()
    check_many_rules()
    kill_partway()
    run("resume", "archive", "--journal", "journal")
    assert {(kind, mode) for _, kind, mode in modes()} == {("f", "444"), ("d", "555")}
    run("undo", "archive", "--journal", "journal")
    assert modes() == before
finally:
    subprocess.run(["chmod", "-R", "u+rwx", "archive"])
    subprocess.run(["rm", "-rf", "archive"])
