# Leaving Soon

Clears a shared folder on Linux by moving idle items into plain view before deleting them.

Each file and folder at the top of the shared folder is judged by its newest meaningful change. An
idle one moves to a folder called `Leaving Soon`. You print a notice for the board, and what's still
there when the notice runs out is deleted for good. Anything that people drag back or edit is kept
twice as long as before, and folders that are used at the same season each year are spared. An item
that's filed inside another folder passes its lifetime and its season on to that folder. Use at that
season renews it each year, whatever other use comes between.

## Running it

Build it with `stet release -o out/leaving-soon`, and put `out` on your PATH. Then, for a shared
folder called `hall`:

    leaving-soon setup hall     # once: idle after 180 days, with 30 days' notice
    leaving-soon status hall    # see what would move, and when everything else will
    leaving-soon tidy hall      # rescue, delete and move whatever is ready for it
    leaving-soon notice hall    # show the notice for the board, which starts its period

- Run `tidy` every night, as from cron, and `notice` when you're ready to pin one up. **Nothing is
  deleted until it has been on a notice.**
- `leaving-soon notice hall --print` sends the notice to the printer with `lp`. Prefer that to a
  pipe, since the period then starts only if `lp` accepts it.
- `leaving-soon notice hall --last-day 2030-03-31` names one clear-out day, up to 365 days ahead,
  for everything on that notice, with or without `--print`. Later newcomers get the usual period.
  **It never cuts a notice short:** an item that needs longer for its full period, or has been given
  a later day, is listed under its own day, and you're warned of that.
- `leaving-soon setup hall --idle-days 365 --notice-days 42` changes the periods.
- If the clock looks wrong, `tidy`, `notice`, `split` and `join` refuse to run. Put it right, or if
  it is right, run `leaving-soon setup hall --trust-clock` and print a new notice. A restart doesn't
  clear a jump.
- If the computer was off for more than 8 days, or its clock says so, notices run longer by the
  excess. `status` and a reprinted notice give the new dates.
- Always run it as the same user: the login that everyone shares, or root. Its records are in
  `hall/.leaving-soon`. If you remove that and set up again, it starts afresh, with no notices.
- Every command refuses if anyone else can change those records, as after `chmod -R 777 hall`. If
  you're sure that nobody has, run `chmod 700 hall/.leaving-soon`. Otherwise start afresh.

It exits with 1 if anything went wrong, even with one item, and with 2 for a wrong command line. If
its output is lost, `tidy`, `setup`, `split` or `join` exits with 101, or 141 for a closed pipe,
which can stop a tidy partway. The next one carries on.

## Busy folders

A folder that's always in use never goes idle, however much clutter it has. Split it, and each file
and folder directly in it is an item of its own, such as `Posters/Quiz`:

    leaving-soon split hall Posters    # judge the things in it one by one
    leaving-soon join hall Posters     # judge it as a whole again

- **What's there at the split goes by its own files' dates, so it may go idle sooner than Posters
  would have.** Splitting moves nothing, so look at `status` before the next tidy.
- If Posters had earned a lifetime, each thing has that, and stays at least as long as Posters would
  have. If Posters was used in December 2028 and December 2029, a thing with a file from December
  2029 is spared for that season, but one with only older files isn't.
- An idle thing waits at `Leaving Soon/Posters/Quiz`, and is rescued like any other item. That earns
  its neighbours nothing. `Leaving Soon/Posters` is only a holder, and goes once it's empty of all
  but litter. Posters itself never moves.
- Each tidy makes a holder as private as its split folder, and moves nothing into it if it can't.
- A renamed split folder stays split. Filing it inside another folder ends the split.
- `join` gives the folder the best of its things' lives and its own. It refuses while any of them is
  waiting, as `split` does while an item of the folder's name is.

## Limits

- Finding a first season takes use in two months about a year apart, with two whole months' rest
  between. A seasonal folder that goes into steady use stays seasonal.
- A wrong clock can still take up to 8 days from a notice at each restart.
- Notices last longer on a computer that's seldom tidied and mostly off.
- If `notice --last-day` is cut short, as by Ctrl-C or a power cut, the chosen day may stand, since
  the page may have been printed. Run it again to be sure that everything is on a notice.
- After a tidy is cut short, an item that may have been dragged back counts as rescued. That's the
  only exception to "its own moves never count as use".
- What can't be traced, or is renamed while it can't be opened, gets the ordinary lifetime. That
  includes a single file that's renamed or filed, and then saved as a new file before the next tidy.
- After copying the hall to a new disk, or restoring it, run a tidy before anything is rescued.
- It can't be used on a disk that lets everyone change everything, as some memory sticks do.
- On some disks, a power cut can leave a file that was being moved in both places, like a copy.
- A read-only folder isn't moved unless the program runs as root.
- A hidden file or a link that's put in a holder stays there, and so does the holder.
- Mounts are found in `/proc/self/mountinfo`. With no `/proc`, only a folder on another device is
  seen to be one.

These can lose a file, though only after it has been on a notice.

- An annual folder isn't spared in its first year, or after it misses one. Opening or printing it
  isn't use. A split doesn't spare the old files that a season reuses unchanged.
- Merging a folder into another passes no life on. A rescue into a folder that can't be read just
  then earns nothing, if some other file has the item's name.
- What a wrong clock has moved stays in `Leaving Soon` when the clock is put right.
- These rescue nothing: dragging an item out and in again between tidies, saving a file whose name
  starts with `~$` or `._`, and changing an extended attribute. An edit that keeps a file's size and
  date doesn't stop it being moved.
- People may have little chance to rescue an item. A notice can run out on a computer that's nearly
  always off, and if `lp` dies after taking the page, the chosen day is taken back. `Leaving Soon`
  keeps the permissions that the hall had at setup, and its sign follows the umask.
- A folder that can only be partly deleted is reported as deleted, and the rest is out of sight.

These can expose one:

- If a split folder's group isn't the hall's, the wrong people may be able to change its holder, and
  so delete from it, or the right ones unable to drag things out.
- A private thing is put back at the top if its split folder has been filed or removed. If it or its
  holder is renamed, it can be put back in another split folder.
- The notice names the things in a private split folder.

## What's proved

An item's *life* is its last use, the lifetime that it has earned, the date that it's spared until,
its seasons and the months when it was used. Its *fingerprint* is a hash of its files' names, sizes
and dates.

Each proof is about one run, and takes the saved records and what the program sees on the disk as
true. The main claims are at the top of `src/main.stet`. Several rules share these gaps:

- **Seeing the disk is only tested.** That includes reading files' dates, finding mounts, following
  no links, and that an edit changes the fingerprint while a move or a neighbour's use doesn't.
  Changes to litter, which includes any file whose name starts with `~$` or `._`, are ignored.
- **Recognizing an item is only tested.** The proofs follow it by its name, or by the identity that
  the disk gives it. **A file that's renamed or filed, and saved as a new file before the next tidy,
  has neither, and loses its life.** Many editors save that way. An item that replaces one with the
  same name and fingerprint is taken for that one. Following a waiting item through a copy of the
  hall, and telling its parts from new things, are only tested too.
- **Time is what the computer's clock says.** Reading how long Linux has been running, remembering a
  jump, and turning times into local dates are only tested. So is all that `status` shows.

### Deleting
- **Not before its time.** An item is deleted only if the records have a notice for it, both its
  full period and its end date have passed, and the clock doesn't look wrong, as NOTES.md defines
  that.
- **Time switched off.** At most 8 unseen days between two runs count towards a notice's period. The
  rest is added to it, rounded up to whole days. That its last day moves by exactly as many is only
  tested.
- **Not if it's edited.** An item is deleted only if a last look, in a private folder, finds the
  fingerprint and contents that were recorded. A program that's already inside it can still save
  after that look, and the save is lost. To keep that time short, erasing it is tried at once.
- **Nothing else goes.** Files are erased only from the program's bin, which only an item that has
  passed those checks can enter, and not while a mount is found at or in it. The one exception is
  litter directly in a holder that's being removed. No move replaces anything, and only the records
  and the sign in `Leaving Soon` are written. Which names are litter, which folders are holders, and
  that an item's name leads to nothing but that item, are only tested.

### Notices
- **A period starts only after printing.** A new notice has the full period that was set, counted
  from after its page was printed. It ends at the time that was worked out for that page, or later
  only if its full period needs that. The page's wording, and telling whether it was printed, are
  only tested.
- **A notice's end never moves earlier,** and it never passes to an item with another name,
  fingerprint or contents. The step that trusts the clock withdraws every notice. That
  `--trust-clock` takes that step is only tested.
- **A chosen last day is kept.** Before its page is printed, the day is saved as the earliest that
  anything on the page can go, and that still holds once it's printed. Choosing it rescues nothing
  and is no use of anything. A day that's refused saves and prints nothing. Which days are refused,
  that no item gets a later day than it needs, and that the old dates are back if printing fails,
  are only tested.

### Lives
- **Only an idle item is moved.** Its lifetime and any date that it's spared until have passed, the
  move is saved in the records first, and a last look finds its fingerprint unchanged. That an edit
  between that look and the move rescues it is only tested.
- **An item keeps its life.** A tidy saves the life of each item that it recognizes in the shared
  folder. `setup` and `notice` keep every life, and `split` and `join` keep those outside their
  folder. That `setup` starts empty records only if there are none is only tested.
- **A rescue doubles the lifetime,** up to a century, and never brings forward the day when the item
  goes idle, whatever the periods become. That's proved for an item that's dragged back under any
  name, if nothing has taken its place in `Leaving Soon`. That an edited item is put back, that a
  copy is rewarded, and that a rescue is noticed after a tidy was cut short, are only tested.
- **Filing passes a life on.** A folder in which a tidy finds a filed item is saved with that item's
  life as well as its own, so neither's present idle day comes sooner. Finding it there, and that
  nothing doubles and a copy passes nothing on, are only tested.
- **Joining does too.** The folder is saved with the life of each thing that was found in it, so no
  thing's present idle day comes sooner, whatever the periods become.
- **A season spares an item** to the end of the 13th month after it, **and use 11 to 13 months after
  it renews it,** whatever use came between. A life that's kept, rewarded, filed or joined keeps all
  its seasons. A first season takes two whole months' rest, so an annual folder isn't spared in its
  first year, or if other use fills in that rest before its second. That a tidy finds the renewals
  which an earlier version missed is only tested.

### Privacy
- **No command goes on until its check of the records has passed.** That the check finds every way
  in which someone else could change them is only tested.
- **An idle thing moves only into a holder that has been given permissions from the folder that it's
  in.** That the disk hasn't left it a more open mode than was asked for, or a stranger as its
  owner, is checked on every call. Which permissions it gets, that a tidy renews every holder's, and
  that a thing stays private when it comes back from its last check, are only tested.

### Proved only for one step
These hold for the step that works out the new records. That the right records go into it, and that
its answer is what's saved, are only tested.

- **Use counts.** An item's last use is no earlier than its newest file, unless that's dated in the
  future. Its months of use include those of its files so far, and the month in which it's found
  changed, renamed or dragged back.
- **Its own moves aren't use.** Recording a move leaves a life as it was. So does a look at an item
  or a thing whose name and fingerprint are unchanged, unless it holds something rescued or filed,
  or is back after going missing. If its files have dates that its life lacks, those are added.
- **Other rescues are rewarded too:** an edited item that's back, and a folder that holds part of a
  rescued one. If it holds parts of several, the proof covers just one. A rescued item is forgotten
  only once it, part of it or something of its name has been found, or everything has been looked
  through and it's nowhere.
- **Lives are kept** for items that can't be looked through, for the things in a renamed split
  folder, and for a joined folder from before its split.
- **A split shares out the folder's life.** If the folder had earned a lifetime, each thing has that
  lifetime and at least as long to stay. Otherwise it goes by its newest file, if that's dated
  between 1970 and now. A thing is spared for one of the folder's seasons if it has a file dated in
  the later of the season's two months. One with only older files may be idle at once.

Everything else about split folders is only tested, including the refusals, finding one that has
been renamed or filed, and what filing it passes on.

## What's checked as it runs

It stops rather than record a move over another item's record. It refuses records in which a notice
ends before its period does.

## What's only tested

All the rest, including that anything is moved or deleted at all, and that the records read back as
they were written. The real program runs on a simulated computer against a plain model, with a kill,
a power cut or a disk error at its file operations, with two runs at once, and with a person who
rescues an item at each point of a tidy. The scripts in `test/` use a real disk, but a stand-in for
`lp`. No test runs as a second user, so privacy is judged by owners and modes.

**A real mount in an item is untried,** since none could be made where this was written. The tests
of bind mounts only put a line in a simulated `/proc/self/mountinfo`.

On a test machine, with 5,000 items and 200,000 files, a tidy with nothing to do took under a
second, and one that moved or deleted them all took 9 to 19, in under 75 MB of memory. With the same
as things in a split folder, a quiet tidy was as quick, and `split` or `join` took under 2 seconds.
