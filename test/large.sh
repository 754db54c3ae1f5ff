#!/bin/sh
# Takes a crowded folder from setup to deletion: 1,000 items with 20,000 files, a 1 GB video, and a
# folder that's deeper than the longest path.
set -eu

python3 - <<'PYTHON'
import os

def old_file(path, size):
    with open(path, "w") as file:
        file.truncate(size)
    os.utime(path, (1e9, 1e9))

for item in range(1000):
    os.makedirs(f"hall/{item}")
    for number in range(20):
        old_file(f"hall/{item}/{number}", 100)
old_file("hall/video", 1 << 30)

os.chdir("hall")
for _ in range(1500):
    os.mkdir("deep")
    os.chdir("deep")
old_file("bottom", 100)
PYTHON

"$PROGRAM" setup hall
[ "$("$PROGRAM" tidy hall | grep -c '^Moved')" = 1002 ]
[ "$("$PROGRAM" notice hall | grep -c 'last used September 2001')" = 1002 ]

python3 "$(dirname "$0")/backdate_notice.py"
[ "$("$PROGRAM" tidy hall | grep -c '^Deleted')" = 1002 ]
[ "$(ls hall)" = 'Leaving Soon' ]
[ -z "$(ls -A hall/.leaving-soon/deleting)" ]
