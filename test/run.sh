#!/bin/sh
# Runs the built program, $PROGRAM, on a real disk. It starts in an empty folder.
set -eu
export TZ=UTC

# Runs a command on the shared folder, and checks that it prints the given text.
expect() {
  text=$1
  shift
  "$PROGRAM" "$@" hall > out
  grep -qF -- "$text" out || { echo "$*: expected '$text', but got: $(cat out)"; exit 1; }
}

mkdir -p hall/Posters hall/Rota
echo jumble > hall/Posters/jumble.pdf
echo spring > hall/Rota/spring.ods
touch -d 2020-05-04 hall/Posters/jumble.pdf

expect 'after 180 days unused' setup
expect 'Posters: last used 4 May 2020, idle' status

# A file that's open for writing isn't moved from under its program.
exec 3>> hall/Posters/jumble.pdf
expect 'Left for now, as a program has it open for writing: Posters' tidy
exec 3>&-
expect 'Moved to Leaving Soon: Posters' tidy

# The system says which folder this is, under any name.
mv 'hall/Leaving Soon/Posters' 'hall/Our posters'
echo more >> 'hall/Our posters/jumble.pdf'
echo quiz > 'hall/Our posters/quiz.pdf'
expect 'may now sit unused for 360 days: Our posters' tidy
