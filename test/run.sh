#!/bin/sh
# Runs the built program, $PROGRAM, on a real disk. It starts in an empty folder.
set -eu
export TZ=UTC

fail() { echo "$*"; exit 1; }

# Runs a command on the shared folder, and checks that it prints the given text.
expect() {
  text=$1
  shift
  "$PROGRAM" "$@" hall > out
  grep -qF -- "$text" out || fail "$*: expected '$text', but got: $(cat out)"
}

# Moves every time in the records back by some days, as if the clock had gone forward.
age_records() {
  python3 - "$1" <<'PYTHON'
import datetime, pathlib, re, sys
path = pathlib.Path("hall/.leaving-soon/records.json")
days = datetime.timedelta(days=int(sys.argv[1]))
earlier = lambda found: str(datetime.date.fromisoformat(found[0]) - days)
path.write_text(re.sub(r"\d{4}-\d\d-\d\d(?=T)", earlier, path.read_text()))
PYTHON
}

reboot_records() { sed -i 's/"boot_id":"/&earlier-/' hall/.leaving-soon/records.json; }

odd_name=$(printf 'caf\351\n\033[2J')
mkdir -p hall/Posters hall/Rota hall/Forms "hall/$odd_name" outside
echo jumble > hall/Posters/jumble.pdf
echo spring > hall/Rota/spring.ods
echo hire > hall/Forms/hire.doc
echo menu > "hall/$odd_name/$odd_name"
echo precious > outside/file
ln -s ../../outside hall/Forms/link
mkfifo hall/Forms/pipe
touch -h -d 2020-05-04 hall/Posters/* hall/Forms/* "hall/$odd_name/$odd_name"

expect 'after 180 days unused' setup
expect 'Posters: last used 4 May 2020, idle' status

# A file that's open for writing isn't moved from under its program.
exec 3>> hall/Posters/jumble.pdf
expect 'Left for now, as a program has it open for writing: Posters' tidy
exec 3>&-
expect 'Moved to Leaving Soon: Posters' tidy

# The system says which folder this is, under any name.
mv 'hall/Leaving Soon/Posters' 'hall/Our posters'
echo more >> 'hall/Our posters/jumble.pdf'
echo quiz > 'hall/Our posters/quiz.pdf'
expect 'may now sit unused for 360 days: Our posters' tidy

# It does so inside another folder too.
mkdir -p hall/Events/Summer
mv 'hall/Our posters' hall/Events/Summer
[ -z "$("$PROGRAM" tidy hall)" ] || fail 'filing was reported'
expect '(earned 360 days)' status

# A new folder can get a removed one's inode, but its creation time tells them apart.
mv hall/Events/Summer .
rmdir hall/Events
mkdir hall/Rota/Events
mv Summer hall/Rota
"$PROGRAM" tidy hall
if [ "$(stat -c %W hall)" != 0 ] && "$PROGRAM" status hall | grep earned; then
  fail 'a new folder was taken for a filed one'
fi

# A notice that goes nowhere starts nothing.
if "$PROGRAM" notice hall > /dev/full 2> err; then fail 'a lost notice went unreported'; fi
expect 'Forms: not on a notice yet' status

mkdir printer
printf '#!/bin/sh\ncat > "%s/paper"\n' "$PWD" > printer/lp
chmod +x printer/lp
PATH="$PWD/printer:$PATH" "$PROGRAM" notice --print hall
grep -qF '  Forms (last used May 2020)' paper || fail "the printer got: $(cat paper)"
if grep -q "$(printf '\033')" paper; then fail 'a name steered the printer'; fi

# A run that's killed once lp has the page leaves the day that was on it.
mkdir -p killer second/Forms
touch -d 2020-05-04 second/Forms/hire.doc
printf '#!/bin/sh\ncat > "%s/paper"\nkill -KILL $PPID\n' "$PWD" > killer/lp
chmod +x killer/lp
for command in setup tidy notice; do "$PROGRAM" $command second > out; done
day=$(date -d '90 days' +%F)
if PATH="$PWD/killer:$PATH" "$PROGRAM" notice second --print --last-day "$day"; then
  fail 'the notice was not cut short'
fi
promise="deleted after $(LC_ALL=C date -d "$day" '+%A %-d %B %Y')"
grep -qF "$promise" paper || fail "the printer got: $(cat paper)"
"$PROGRAM" status second | grep -qF "Forms: to be $promise" || fail 'a printed day was lost'

# Linux knows that 31 days haven't passed since it started.
cp hall/.leaving-soon/records.json before
age_records 31
for when in 'at once' 'after a restart'; do
  if "$PROGRAM" tidy hall 2> err; then fail "a jump of the clock went unnoticed $when"; fi
  grep -qF 'put forward' err || fail "$(cat err)"
  reboot_records
done

# This time the computer was off, for a week at a time.
cp before hall/.leaving-soon/records.json
for _ in 1 2 3 4 5; do
  expect 'To be deleted after' notice
  age_records 7
  reboot_records
done

exec 3>> 'hall/Leaving Soon/Forms/hire.doc'
expect 'open for writing: Forms' tidy
exec 3>&-
expect 'Deleted: Forms' tidy

[ "$(ls -A 'hall/Leaving Soon')" = 'About Leaving Soon.txt' ] || fail 'something is still waiting'
[ -z "$(ls -A hall/.leaving-soon/deleting)" ] || fail 'something is still in the bin'
[ "$(cat outside/file)" = precious ] || fail 'a link was followed'
[ -f hall/Rota/spring.ods ] && [ -f 'hall/Rota/Summer/Our posters/jumble.pdf' ] ||
  fail 'something was lost'
