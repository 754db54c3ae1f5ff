#!/bin/sh
# Takes a split folder of 5,000 things, with a name that isn't UTF-8, from its split to its join.
set -eu

name=$(printf 'caf\351')
mkdir -p "hall/$name"
chmod 2770 "hall/$name"
(cd "hall/$name" && touch -d 2020-05-04 $(seq 5000))

count() { "$PROGRAM" "$1" hall | grep -ac "$2"; }

"$PROGRAM" setup hall
"$PROGRAM" split hall "$name/"
[ "$(count tidy '^Moved')" = 5000 ]
[ "$(stat -c %a "hall/Leaving Soon/$name")" = 2770 ]
[ "$(count notice 'last used May 2020')" = 5000 ]

day=$(date -d '300 days' +%F)
[ "$("$PROGRAM" notice hall --last-day "$day" | grep -ac 'last used May 2020')" = 5000 ]
[ "$(count status "to be deleted after $(LC_ALL=C date -d "$day" '+%A %-d %B %Y')")" = 5000 ]

python3 "$(dirname "$0")/backdate_notice.py"
mv "hall/$name" hall/Posters
echo wanted >> "hall/Leaving Soon/$name/7"
touch "hall/Leaving Soon/$name/Thumbs.db"
[ "$(count tidy '^Deleted')" = 4999 ]
[ "$(ls hall/Posters)" = 7 ]
[ "$(ls -A 'hall/Leaving Soon')" = 'About Leaving Soon.txt' ]
[ -z "$(ls -A hall/.leaving-soon/checking)" ]

"$PROGRAM" join hall Posters
[ "$(count status '^  Posters: .*(earned 360 days)')" = 1 ]
