#!/bin/sh
# Takes a crowded folder from setup to deletion: 1,000 items with 20,000 files, a 1 GB video, and a
# folder that's deeper than the longest path.
set -eu

python3 - <<'PYTHON'
import os

def old_file(path, size):
    with open(path, "w") as file:
        file.truncate(size)
    os.utime(path, (1e9, 1e9))

for item in range(1000):
    os.makedirs(f"hall/{item}")
    for number in range(20):
        old_file(f"hall/{item}/{number}", 100)
old_file("hall/video", 1 << 30)

os.chdir("hall")
for _ in range(1500):
    os.mkdir("deep")
    os.chdir("deep")
old_file("bottom", 100)
PYTHON

"$PROGRAM" setup hall
[ "$("$PROGRAM" tidy hall | grep -c '^Moved')" = 1002 ]
[ "$("$PROGRAM" notice hall | grep -c 'last used September 2001')" = 1002 ]

# Date the notice long ago, and forget the last run, which that would contradict.
python3 - <<'PYTHON'
import json

with open("hall/.leaving-soon/records.json") as file:
    records = json.load(file)
del records["last_run"]
for record in records["waiting"].values():
    record["stage"]["listed"].update(issued="2020-01-01T00:00:00Z", ends="2020-02-01T00:00:00Z")
with open("hall/.leaving-soon/records.json", "w") as file:
    json.dump(records, file)
PYTHON

[ "$("$PROGRAM" tidy hall | grep -c '^Deleted')" = 1002 ]
[ "$(ls hall)" = 'Leaving Soon' ]
[ -z "$(ls -A hall/.leaving-soon/deleting)" ]
