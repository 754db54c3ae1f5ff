# Leaving Soon

Clears a shared folder on Linux by moving idle items into plain view before deleting them.

Each file and folder at the top of the shared folder is judged by its newest meaningful change. An
idle one moves to a folder called `Leaving Soon`. You print a notice for the board, and what's still
there when the notice runs out is deleted for good. Anything that people drag back or edit is kept
twice as long as before, and folders that are used at the same season each year are spared.

## Running it

Build it with `stet release -o out/leaving-soon`, and put `out` on your PATH. Then, for a shared
folder called `hall`:

    leaving-soon setup hall     # once: idle after 180 days, with 30 days' notice
    leaving-soon status hall    # see what would move, and when everything else will
    leaving-soon tidy hall      # rescue, delete and move whatever is ready for it
    leaving-soon notice hall    # show the notice for the board, which starts its period

- Run `tidy` every night, as from cron, and `notice` when you're ready to pin one up. **Nothing is
  deleted until it has been on a notice.**
- `leaving-soon notice hall --print` sends the notice to the printer with `lp`. Prefer that to a
  pipe, since the period then starts only if `lp` accepts it.
- `leaving-soon setup hall --idle-days 365 --notice-days 42` changes the periods.
- If the clock looks wrong, `tidy` and `notice` refuse to run. Put it right, or if it is right, run
  `leaving-soon setup hall --trust-clock` and print a new notice.
- Always run it as the same user: the login that everyone shares, or root. Its records are in
  `hall/.leaving-soon`. If you remove that and set up again, it starts afresh, with no notices.

It exits with 1 if anything went wrong, even with one item, and with 2 for a wrong command line.

## What's proved

- An item is sent for deletion only if its record has a notice whose full period and end date have
  both passed, by the computer's clock. A notice's period is counted from a time read after it was
  printed. No command has another way to delete an item or to start a period.
- It's sent only if a last look, taken after it has been moved aside, gives the same hashes as its
  record. That those hashes notice an edit, and that nobody can reach it there, are only tested.
- Rewarding a rescue at least doubles the lifetime, up to a century, and never brings forward the day
  when the item goes idle, whatever the periods are changed to. Working out what was rescued, and
  where it went, is only tested.
- Recording a move, or a look at an item whose hash is unchanged, leaves its life as it was. That a
  move doesn't change the hash is only tested.
- Once a season is found, the item is spared until the next one is over. Finding the season, and the
  date when the next is over, are only tested.

## What's only tested

All the rest, including the notice's wording and dates, and the checks on the clock. The real
program runs on a simulated computer against a plain model, with a kill, a power cut or a disk error
at its file operations, with two runs at once, and with a person who rescues an item at each point of
a tidy. The scripts in `test/` use a real disk, but a stand-in for `lp`.

On a test machine, with 5,000 items and 200,000 files, a tidy with nothing to do took 2 seconds, and
one that moved or deleted them all took 15 to 21, in 20 MB of memory.
