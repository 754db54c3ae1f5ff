# Leaving Soon

Leaving Soon clears a shared folder on Linux, such as a village hall's, without taking anyone by
surprise. It moves each file or folder that nobody has used for a long time into a folder called
`Leaving Soon`. You print a notice for the board, and whatever is still there when the notice runs
out is deleted for good. Anything that people drag back or edit is kept twice as long as before, and
a folder that's used at the same season each year is spared.

## An example

Build the program, and put it on your PATH:

    stet release -o out/leaving-soon
    export PATH="$PWD/out:$PATH"

Then run these commands in an empty folder. The dates that you see will count from today, and not
from 10 January 2030, and the notice will give your own folder's path.

```console
$ mkdir -p hall/Posters
$ touch -d 2020-05-04 hall/Posters/jumble.pdf
$ leaving-soon setup hall
Items move to Leaving Soon after 180 days unused, and a notice lasts 30 days.
$ leaving-soon tidy hall
Moved to Leaving Soon: Posters
$ leaving-soon notice hall
LEAVING SOON
Notice of 10 January 2030

Nobody has used these for a long time, so they have been moved to
/srv/hall/Leaving Soon

TO KEEP ONE, drag it back out of Leaving Soon, or edit it where it is.
It will then be left alone for twice as long as before.

To be deleted after Saturday 9 February 2030:
  Posters (last used May 2020)
$ mv "hall/Leaving Soon/Posters" hall
$ leaving-soon tidy hall
Rescued, and may now sit unused for 360 days: Posters
$ leaving-soon status hall
In the shared folder:
  Posters: last used 10 January 2030, stays until 5 January 2031 (earned 360 days)
In Leaving Soon: nothing
```

If nobody had moved Posters back, the first tidy after 9 February would have deleted it.

## Running it

Run `tidy` every night, as from cron, and `notice` when you're ready to pin one up. **Nothing is
deleted until it has been on a notice.** `status` shows where each item stands.

- `setup hall --idle-days 365 --notice-days 42` changes the periods.
- `notice hall --print` sends the notice to `lp`, and starts its period only if `lp` accepts it.
- `notice hall --last-day 2030-03-31` gives that notice one clear-out day, up to 365 days ahead. An
  item that needs longer, or already has a later day, is listed under its own, and you're warned.
- `split hall Posters` judges each *thing* directly in a busy folder by itself, and `join hall
  Posters` undoes that. An idle thing waits in a *holder*, such as `Leaving Soon/Posters`. **Things
  may go idle sooner than their folder would have,** so look at `status` before the next tidy.

Always run it as the same user, either the login that everyone shares or root. Its records are in
`hall/.leaving-soon`, and it refuses to run if anyone else can change them. If you're sure that
nobody has, run `chmod 700` on that folder. Otherwise remove it and set up again, with no notices.

If the clock looks wrong, `tidy`, `notice`, `split` and `join` refuse to run. Put it right, or if it
is right, run `setup hall --trust-clock` and print a new notice.

It exits with 1 if anything went wrong, even with one item, and with 2 for a wrong command line.
[NOTES.md](NOTES.md) has the detailed rules.

## Limits

These can lose a file, though only after it has been on a notice:

- An annual folder isn't spared in its first year, or after it misses one. Opening or printing it
  isn't use. A split doesn't spare the old files that a season reuses unchanged.
- An item that can't be traced gets the ordinary lifetime. That happens if it's renamed while it
  can't be opened, or if a file is renamed or filed, and then saved as a new file before the next
  tidy, as many editors do. After copying or restoring the hall, run a tidy before any rescue.
- Merging a folder into another passes no life on. A rescue into a folder that can't be read just
  then earns nothing, if some other file has the item's name.
- A wrong clock can take up to 8 days from a notice at each restart, and what it has moved stays in
  `Leaving Soon` when it's put right.
- Dragging an item out and in again between tidies doesn't rescue it. Nor does saving a file whose
  name starts with `~$` or `._`, or changing an extended attribute. An edit that keeps a file's size
  and date doesn't stop it being moved.
- A program that's already inside an item can save there just after its last check, and that save is
  lost.
- People may have little chance to rescue an item. A notice can run out on a computer that's nearly
  always off, and if `lp` dies after taking the page, the chosen day is taken back. `Leaving Soon`
  keeps the permissions that the hall had at setup, and its sign follows the umask.
- A folder that can only be partly deleted is reported as deleted, and the rest is out of sight.

These can expose one:

- Someone who can change the hall can give a private split folder a hidden name, and put up a
  look-alike. The next tidy then opens its holder to them. A sticky bit on the hall stops that.
- If a split folder's group isn't the hall's, the wrong people may be able to change its holder, and
  so delete from it, or the right ones unable to drag things out.
- A private thing is put back at the top if its split folder has been filed or removed. If it or its
  holder is renamed, it can be put back in another split folder.
- The notice names the things in a private split folder.

These may only surprise you:

- A rescue can also reward an item that shares a hard link with it.
- `status` can say "moves at the next tidy" of an item that has to stay, as when its namesake is
  waiting.
- A seasonal folder that goes into steady use stays seasonal.
- Notices last longer on a computer that's seldom tidied and mostly off.
- If `notice --last-day` is cut short, the chosen day may stand, so run it again. After a tidy is
  cut short, an item that may have been dragged back counts as rescued.
- On some disks, a power cut can leave a file that was being moved in both places.
- A read-only folder isn't moved unless the program runs as root.
- A hidden file or a link that's put in a holder stays there, and so does the holder.
- It can't be used on a disk that lets everyone change everything, as some memory sticks do.
- With no `/proc`, only a folder on another device is seen to be a mount.

## What's proved

Each proof is about one run, and takes the saved records, the clock and what the program sees on the
disk as true. The main claims are at the top of `src/main.stet`. An item's *life* is its last use,
its earned lifetime, the date that it's spared until, its seasons and its months of use. Its *stamp*
is a hash of its files' names, sizes and dates.

- **Nothing is deleted early.** An item needs a notice whose full period and end date have both
  passed, and a clock that doesn't look wrong. At most 8 unseen days between two runs count
  towards that period.
- **Nothing is deleted without a last check,** which has to find the stamp and contents that were
  recorded, and no item is erased while a mount is found in it.
- **Nothing else is erased,** except litter in a holder that's being removed. No move replaces
  anything, and no file is written but the records and the sign in `Leaving Soon`.
- **A notice's full period starts only after it's printed.** It ends at the time that was worked out
  for the page, or later only if the period needs that. That end never moves earlier, and the notice
  never passes to an item with another name, stamp or contents.
- **A chosen day is saved before it's printed,** and stays once it is. Choosing it uses and rescues
  nothing, and a day that's refused saves and prints nothing.
- **Only an idle item is moved,** once the move is saved and a last look finds its stamp unchanged.
- **An item keeps its life** when a tidy recognizes it in the shared folder. `setup` and `notice`
  keep every life, and `split` and `join` keep those outside their folder. A folder gets the life of
  each item that a tidy finds filed in it, and of each thing that's found in it at a join.
- **Dragging an item back doubles its lifetime,** up to a century, and never brings forward the day
  when it goes idle. That's proved under any name, if nothing has taken its place in `Leaving Soon`.
- **A season spares an item** to the end of the 13th month after it, and use 11 to 13 months after
  it renews it.
- **No command goes on until its check of who can change the records has passed,** and a thing moves
  only into a holder that has been given permissions from its folder.

These are proved only of the step that works out the new records, and not of what it's given or what
is then saved:

- An item's last use is no earlier than its newest file, unless that's dated in the future, and a
  change, a rename or a rescue counts as use in its month.
- Recording a move leaves a life as it was. So does a look at an unchanged item, unless it holds
  something rescued or filed, is back after going missing, or has dates that its life lacks.
- An edited item that's back is rewarded, and a folder that holds parts of rescued items is rewarded
  for at least one. A rescued item is remembered until it, part of it or its name is found, or
  everything has been looked through.
- Lives are kept for items that can't be looked through, for the things in a renamed split folder,
  and for a joined folder from before its split. A split shares out an earned lifetime, and gives a
  season to each thing that has a file from its later month.
- Trusting the clock withdraws every notice.

Three things are checked as it runs. It never records a move over another item's record, it refuses
records in which a notice ends before its period, and it refuses a holder that the disk has left
with a more open mode or a stranger as its owner.

## What's only tested

Everything else is only tested, including that anything is moved or deleted at all. In particular:

- Seeing the disk is only tested. That includes reading dates, finding mounts, following no links,
  telling litter and holders, that a name leads only to its item, and that an edit changes a stamp
  while a move or a neighbour's use doesn't.
- So is recognizing an item that's renamed, filed, copied or restored, and putting back one that has
  been edited.
- So are reading the time and turning it into local dates, the wording of the notice, telling
  whether it was printed, taking back a day that wasn't, and all that `status` shows.
- So are reading the records back, that `setup` starts empty ones only if there are none, finding
  who else can change them, which permissions a holder gets, and the rest of what split folders do.

The tests run the real program on a simulated computer, against a plain model. They add kills, power
cuts, disk errors, overlapping runs, and a person who acts at each point of a tidy. The scripts in
`test/` use a real disk, and one runs the example above. **A real mount, a real printer and a second
user are untried.**

With 5,000 items and 200,000 files, a tidy with nothing to do took under a second on a test machine.
One that moved them all took about 25 seconds, in under 80 MB of memory.
