#!/usr/bin/env python3
# A real disk gives a removed file's inode number to a new one, and only their creation times tell
# them apart. The simulated disk keeps none.
import itertools, os, shutil, subprocess, sys

KINDS = ["folder", "file", "link"]
OLD = (1e9, 1e9)

def skip(reason):
    with open(os.environ["SKIP_FILE"], "w") as file:
        file.write(reason)
    sys.exit(0)

def run(command, *more):
    words = [os.environ["PROGRAM"], command, "hall", *more]
    return subprocess.run(words, check=True, capture_output=True, text=True).stdout

def rescued():
    return sorted(line.split(": ")[1] for line in run("tidy").splitlines() if "Rescued" in line)

def make(path, kind):
    os.makedirs(os.path.dirname(path), exist_ok=True)
    if kind == "folder":
        os.mkdir(path)
    elif kind == "link":
        os.symlink("nowhere", path)
    else:
        open(path, "w").close()

def make_old(path, kind):
    make(path, kind)
    os.utime(path, OLD, follow_symlinks=False)

# Makes something that has this inode number, and returns whether the disk would give it again.
def make_with_inode(path, kind, inode):
    for attempt in range(200):
        spare = f"hall/.spare/{attempt}"
        make(spare, kind)
        if os.lstat(spare).st_ino == inode:
            os.renames(spare, path)
            return True
    return False

# Puts a new one in place of each file and link, as restoring a backup over the hall does.
def restore():
    subprocess.run("tar -c -H posix -f backup hall && tar -x -f backup", shell=True, check=True)

# Posters is waiting, with a folder, a file and a link in it.
def start_again(history):
    shutil.rmtree("hall", ignore_errors=True)
    os.makedirs("hall/.spare")
    for kind in KINDS:
        make_old(f"hall/Posters/{kind}", kind)
    run("setup")
    assert run("tidy") == "Moved to Leaving Soon: Posters\n"
    if history == "restored":
        restore()
    elif history == "copied":
        subprocess.run("mv hall old && cp -a old hall && rm -r old", shell=True, check=True)
    if history != "plain":
        assert run("tidy") == ""

if subprocess.check_output(["stat", "-c", "%W", "."]).strip() in (b"0", b"-"):
    skip("this disk keeps no creation times")

# Quiz is rescued if it has a part of Posters, and not if it has something new, however like it.
times_reused = 0
for case in itertools.product(
    ["plain", "restored", "copied"],
    KINDS,
    ["name", "date"],
    ["dragged", "part deleted", "all deleted"],
):
    history, kind, likeness, fate = case
    if (kind, likeness) == ("link", "date") and fate != "dragged":
        continue  # A link can't be opened to ask when it was made, so its date stands for that.
    start_again(history)
    part = f"hall/Leaving Soon/Posters/{kind}"
    new = f"hall/Quiz/{kind if likeness == 'name' else 'other'}"
    inode = os.lstat(part).st_ino
    if fate == "dragged":
        os.renames(part, new)
    else:
        subprocess.run(["rm", "-r", part if fate == "part deleted" else os.path.dirname(part)])
        times_reused += make_with_inode(new, kind, inode)
        if likeness == "date" and os.path.lexists(new):
            os.utime(new, OLD, follow_symlinks=False)
    make("hall/Quiz/round1", "file")

    expected = {"dragged": ["Posters", "Quiz"], "part deleted": ["Posters"], "all deleted": []}
    assert rescued() == expected[fate], case

if times_reused == 0:
    skip("this disk didn't reuse an inode number")
