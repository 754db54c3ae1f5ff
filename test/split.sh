#!/bin/sh
# Takes a split folder of 5,000 things, with a name that isn't UTF-8, from its split to its join.
set -eu

name=$(printf 'caf\351')
mkdir -p "hall/$name"
chmod 2770 "hall/$name"
(cd "hall/$name" && touch -d 2020-05-04 $(seq 5000))

count() { "$PROGRAM" "$1" hall | grep -ac "$2"; }

"$PROGRAM" setup hall
"$PROGRAM" split hall "$name/"
[ "$(count tidy '^Moved')" = 5000 ]
[ "$(stat -c %a "hall/Leaving Soon/$name")" = 2770 ]
[ "$(count notice 'last used May 2020')" = 5000 ]

day=$(date -d '300 days' +%F)
[ "$("$PROGRAM" notice hall --last-day "$day" | grep -ac 'last used May 2020')" = 5000 ]
[ "$(count status "to be deleted after $(LC_ALL=C date -d "$day" '+%A %-d %B %Y')")" = 5000 ]

# Date the notice long ago, and forget the last run, which that would contradict.
python3 - <<'PYTHON'
import json

with open("hall/.leaving-soon/records.json", encoding="utf-8") as file:
    records = json.load(file)
del records["last_run"]
for record in records["waiting"].values():
    record["stage"]["listed"].update(issued="2020-01-01T00:00:00Z", ends="2020-02-01T00:00:00Z")
with open("hall/.leaving-soon/records.json", "w") as file:
    json.dump(records, file)
PYTHON

mv "hall/$name" hall/Posters
echo wanted >> "hall/Leaving Soon/$name/7"
touch "hall/Leaving Soon/$name/Thumbs.db"
[ "$(count tidy '^Deleted')" = 4999 ]
[ "$(ls hall/Posters)" = 7 ]
[ "$(ls -A 'hall/Leaving Soon')" = 'About Leaving Soon.txt' ]
[ -z "$(ls -A hall/.leaving-soon/checking)" ]

"$PROGRAM" join hall Posters
[ "$(count status '^  Posters: .*(earned 360 days)')" = 1 ]

# A holder that someone made first loses the ACL by which they could read it.
mkdir -p second/Accounts
touch -d 2020-05-04 second/Accounts/wages
chmod 750 second/Accounts
"$PROGRAM" setup second
"$PROGRAM" split second Accounts
mkdir -p "second/Leaving Soon/Accounts/.keep"
python3 - <<'PYTHON'
import errno, os, struct, subprocess

holder, acl = "second/Leaving Soon/Accounts", "system.posix_acl_access"
entries = [(1, 7, -1), (2, 5, 1234), (4, 5, -1), (16, 5, -1), (32, 0, -1)]
try:
    os.setxattr(holder, acl, b"\2\0\0\0" + b"".join(struct.pack("<HHi", *e) for e in entries))
except OSError as error:
    assert error.errno in (errno.ENOTSUP, errno.EINVAL)  # This disk can't keep that ACL.
subprocess.run([os.environ["PROGRAM"], "tidy", "second"], check=True)
assert os.path.exists(f"{holder}/wages") and acl not in os.listxattr(holder)
assert os.stat(holder).st_mode & 0o757 == 0o750
PYTHON
