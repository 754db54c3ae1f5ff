# Leaving Soon

Clears a shared folder on Linux by moving idle items into plain view before deleting them.

Each file and folder at the top of the shared folder is judged by its newest meaningful change. An
idle one moves to a folder called `Leaving Soon`. You print a notice for the board, and what's still
there when the notice runs out is deleted for good. Anything that people drag back or edit is kept
twice as long as before, and folders that are used at the same season each year are spared. An item
that's filed inside another folder passes its lifetime and its season on to that folder.

## Running it

Build it with `stet release -o out/leaving-soon`, and put `out` on your PATH. Then, for a shared
folder called `hall`:

    leaving-soon setup hall     # once: idle after 180 days, with 30 days' notice
    leaving-soon status hall    # see what would move, and when everything else will
    leaving-soon tidy hall      # rescue, delete and move whatever is ready for it
    leaving-soon notice hall    # show the notice for the board, which starts its period

- Run `tidy` every night, as from cron, and `notice` when you're ready to pin one up. **Nothing is
  deleted until it has been on a notice.**
- `leaving-soon notice hall --print` sends the notice to the printer with `lp`. Prefer that to a
  pipe, since the period then starts only if `lp` accepts it.
- `leaving-soon notice hall --last-day 2030-03-31` names one clear-out day, up to 365 days ahead,
  for everything on that notice, with or without `--print`. Later newcomers get the usual period.
  **It never cuts a notice short:** an item that needs longer for its full period, or has been given
  a later day, is listed under its own day, and you're warned of that.
- `leaving-soon setup hall --idle-days 365 --notice-days 42` changes the periods.
- If the clock looks wrong, `tidy`, `notice`, `split` and `join` refuse to run. Put it right, or if
  it is right, run `leaving-soon setup hall --trust-clock` and print a new notice. A restart doesn't
  clear a jump.
- If the computer was off for more than 8 days, or its clock says so, notices run longer by the
  excess. `status` and a reprinted notice give the new dates.
- Always run it as the same user: the login that everyone shares, or root. Its records are in
  `hall/.leaving-soon`. If you remove that and set up again, it starts afresh, with no notices.

It exits with 1 if anything went wrong, even with one item, and with 2 for a wrong command line. If
its output is lost, `tidy`, `setup`, `split` or `join` exits with 101, or 141 for a closed pipe,
which can stop a tidy partway. The next one carries on.

## Busy folders

A folder that's always in use never goes idle, however much clutter it has. Split it, and each file
and folder directly in it is an item of its own, such as `Posters/Quiz`:

    leaving-soon split hall Posters    # judge the things in it one by one
    leaving-soon join hall Posters     # judge it as a whole again

- **What's there at the split goes by its own files' dates, so it may go idle sooner than Posters
  would have.** Splitting moves nothing, so look at `status` before the next tidy.
- If Posters had earned a lifetime, each thing has that, and stays at least as long as Posters would
  have. A thing with a file dated in one of Posters' seasons is spared for that season.
- An idle thing waits at `Leaving Soon/Posters/Quiz`, and is rescued like any other item. That earns
  its neighbours nothing. `Leaving Soon/Posters` is only a holder, and goes once it's empty of all
  but litter. Posters itself never moves.
- A renamed split folder stays split. Filing it inside another folder ends the split.
- `join` gives the folder the best of its things' lives and its own. It refuses while any of them is
  waiting, as `split` does while an item of the folder's name is.

## Limits

- A wrong clock can still take up to 8 days from a notice at each restart.
- Notices last longer on a computer that's seldom tidied and mostly off.
- If `notice --last-day` is cut short, as by Ctrl-C or a power cut, the chosen day may stand, since
  the page may have been printed. Run it again to be sure that everything is on a notice.
- After a tidy is cut short, an item that may have been dragged back counts as rescued. That's the
  only exception to "its own moves never count as use".
- What can't be traced, or is renamed while it can't be opened, gets the ordinary lifetime. That
  includes a single file that's filed, and then saved as a new file before the next tidy.
- On some disks, a power cut can leave a file that was being moved in both places, like a copy.
- A read-only folder isn't moved unless the program runs as root.
- A hidden file or a link that's put in a holder stays there, and so does the holder.
- Mounts are found in `/proc/self/mountinfo`. With no `/proc`, only a folder on another device is
  seen to be one.

## What's proved

The rules for the whole program are at the top of `src/main.stet`. A proof is about one run, and
takes the saved records and each look at the disk as it finds them.

- **Not before its time.** An item is sent for deletion only if the saved records have a notice for
  it, and the computer's clock has shown a time past both its full period and its end date. That
  time also has to fit the last run's, by the rule in NOTES.md. Reading how long Linux has been
  running, and saving the fact that the clock has jumped, are only tested.
- **Unseen time.** That period is longer by the days saved with the notice, and by the fewest whole
  days that leave at most 8 unseen since the last run. Whatever moves the records on to a new run
  adds just those days to every notice that it keeps. That the last day moves by exactly as many on
  the local calendar, and what `status` shows, are only tested.
- **Notices.** Each notice that's saved was there already, for an item with the same name and
  hashes, and ends no sooner than it did, or has the chosen period, counted from a time that was
  read after the page was printed. That page was made from a line for the item, and the notice ends
  at the time in that line, or later only if its full period needs that. Trusting the clock
  withdraws every notice. The page's wording, its local dates, that `status` gives the same ones,
  and telling whether it was printed, are only tested.
- **A chosen last day.** The rules above hold for it too. Before its page is printed, and again
  after, the records are saved with the end of that day as the earliest that anything on the page
  can go. Nothing is rescued or used, beyond what any notice finds when it looks at the waiting
  area. A day that's refused saves and prints nothing. Which days are refused, when a day ends, that
  no item gets a later day than it needs, and that the old dates are back if printing fails, are
  only tested.
- **Edits.** An item is sent for deletion only if a last look, in the private folder that it has
  been moved to, gives the hashes in its saved record. That those hashes notice an edit is only
  tested. A program that's already inside the item can still write to it after that look, so
  erasing it is tried before the tidy goes on.
- **One way to delete.** Apart from litter in a holder, files are removed only from the bin, only an
  item that has passed those checks is moved there, and no move replaces anything. The only files
  that are written are the records and the sign. Nothing is erased from the bin unless a fresh look
  at the mounts finds none at or in it. This is about the folders that each call is given. That an
  item's name leads no deeper than a thing in a split folder, that no link is followed, and finding
  the mounts, are only tested.
- **Holders.** Removing a holder removes only files with litter's names, directly in it, and then
  the folder if it's empty. Which names are litter's, and which folders are holders, are only
  tested.
- **An item keeps its life,** which is its last use, the lifetime that it has earned, the date that
  it's spared until and the months when it was used. What a tidy saves has the life of each item
  that it surveyed in the shared folder, under its old name or a new one, and bringing the records
  up to date keeps those of items there that can't be surveyed. `setup` and `notice` keep every
  life. An item is known by its name, or by the identity that the disk gives it unless it has taken
  the place of one with the same hash. That an identity survives a move, and that `setup` starts
  empty records only if there are none, are only tested.
- **Splitting and joining.** If a folder had earned a lifetime, the step that splits it gives each
  thing that lifetime and at least as long to stay. Otherwise a thing's new record has its newest
  file's date, if that's between 1970 and now. Either way that record is spared for each season in
  the folder's months in which it has a file. A join saves the folder with the life of each thing
  that it found there, and the step that joins it keeps its own too, so no thing's idle day comes
  sooner, whatever the periods become. Both commands keep every other item's life, and a renamed
  split folder's things keep theirs. The refusals, which life a split starts from, a season that
  filing has hidden, finding a renamed or filed split folder, that renaming it is no use of its
  things, and that filing it passes on its own life and those of things that can't be traced, are
  only tested.
- **Filing.** A folder in which a tidy finds an item that has left its place at the top is saved
  with all of that item's life as well as its own, so neither goes idle sooner. Finding it there,
  remembering it while part of the shared folder can't be read, and that nothing doubles and a copy
  passes nothing on, are only tested.
- **Rescues.** An item that a tidy finds dragged back, under any name, is saved with all of its life
  and at least twice its lifetime, up to a century, provided that nothing has taken its place in the
  waiting area. That never brings forward the day when it goes idle, whatever the periods become.
  Bringing the records up to date gives the same reward to an edited item that's back, and to a
  folder that holds part of a rescued one, though if there are several the proof covers just one.
  The step that forgets a rescued item does so only if it, part of it or something of its name is in
  the shared folder, if it has been matched with a namesake in another folder, or if everything was
  looked through and it's nowhere. That an edited item is put back, that a copy is rewarded,
  matching namesakes, that a part can be recognized after an edit, and that a rescue is noticed
  after a tidy was cut short, are only tested.
- **Use.** Bringing the records up to date gives each surveyed item a last use no earlier than its
  newest file, unless that's dated in the future, and each month so far in which its files are
  dated. It marks the current month too if the item's hash has changed, or if it's known by its
  identity and has turned up under a new name or been dragged back to a free one. Reading the files'
  dates is only tested.
- **Its own moves aren't use.** Recording a move leaves a life as it was, and so does a look at an
  item whose name and hash are unchanged, unless it holds something that was rescued or filed, is
  back after a tidy couldn't find it, or its files have dates that the life lacks. Those dates bring
  its last use no later than its newest file. This goes for each thing in a split folder too. That
  neither a move nor what happens to its neighbours changes its hash is only tested.
- **Seasons.** Whenever months of use are added to a life, each season in them, as NOTES.md defines
  it, spares the item to the end of the 13th month after. Working out the months from the files'
  dates is only tested.
- **Only an idle item is moved.** Its lifetime and any date that it's spared until have passed by
  the computer's clock, the move is in the saved records, and a last look after that save gives the
  hash in those records. One that's edited between that look and the move is rescued, which is only
  tested.

## What's checked as it runs

It stops rather than record a move over another item's record. It refuses records in which a notice
ends before its period does.

## What's only tested

All the rest, including that anything is moved or deleted at all, and that the records read back as
they were written. The real program runs on a simulated computer against a plain model, with a kill,
a power cut or a disk error at its file operations, with two runs at once, and with a person who
rescues an item at each point of a tidy. The scripts in `test/` use a real disk, but a stand-in for
`lp`.

**A real mount in an item is untried,** since none could be made where this was written. The tests
of bind mounts only put a line in a simulated `/proc/self/mountinfo`.

On a test machine, with 5,000 items and 200,000 files, a tidy with nothing to do took under a
second, and one that moved or deleted them all took 9 to 19, in under 60 MB of memory. With the same
as things in a split folder, a quiet tidy was as quick, and `split` or `join` took under 2 seconds.
