#!/usr/bin/env python3
# A real disk gives a removed file's inode number to a new one, and only their creation times tell
# them apart. The simulated disk keeps none.
import os, shutil, subprocess, sys

def skip(reason):
    with open(os.environ["SKIP_FILE"], "w") as file:
        file.write(reason)
    sys.exit(0)

def run(command, *more):
    words = [os.environ["PROGRAM"], command, "hall", *more]
    return subprocess.run(words, check=True, capture_output=True, text=True).stdout

def rescued():
    return sorted(line.split(": ")[1] for line in run("tidy").splitlines() if "Rescued" in line)

def make(path, kind):
    os.makedirs(os.path.dirname(path), exist_ok=True)
    if kind == "folder":
        os.mkdir(path)
    else:
        open(path, "w").close()

def make_old(path, kind):
    make(path, kind)
    os.utime(path, (1e9, 1e9))

# Makes something that has this inode number, and returns whether the disk would give it again.
def make_with_inode(path, kind, inode):
    for attempt in range(200):
        spare = f"hall/.spare/{attempt}"
        make(spare, kind)
        if os.lstat(spare).st_ino == inode:
            os.rename(spare, path)
            return True
    return False

def start_again():
    shutil.rmtree("hall", ignore_errors=True)
    for folder in ["hall/.spare", "hall/Quiz"]:
        os.makedirs(folder)
    run("setup")

if subprocess.check_output(["stat", "-c", "%W", "."]).strip() in (b"0", b"-"):
    skip("this disk keeps no creation times")

times_reused = 0
for is_dragged in [False, True]:
    start_again()
    make_old("hall/Posters/Drafts/a", "file")
    run("tidy")
    drafts = "hall/Leaving Soon/Posters/Drafts"
    if is_dragged:
        os.rename(drafts, "hall/Quiz/Drafts")
        assert rescued() == ["Posters", "Quiz"]
        continue

    inode = os.lstat(drafts).st_ino
    shutil.rmtree("hall/Leaving Soon/Posters")
    times_reused += make_with_inode("hall/Quiz/Drafts", "folder", inode)
    make("hall/Quiz/Drafts/round1", "file")
    assert run("tidy") == "" and "earned" not in run("status")

if times_reused == 0:
    skip("this disk didn't reuse an inode number")
