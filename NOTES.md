# Notes

## Rules that must always hold
An *item* is a file or a folder at the top of the shared folder, or a *thing* in a split folder.

1. No item is deleted before its own full notice period has passed, counted from when its notice was
   issued, nor before the end of the day that the notice gave.
2. If I edit something that's waiting, or drag it back, it isn't deleted.
3. Rescuing something never shortens its life, and filing or joining never brings forward the day
   when anything goes idle.
4. The program's own moves never count as use, and choosing a last day neither uses nor rescues
   anything. Using, moving, rescuing or deleting one thing doesn't count as use of its neighbours.
   The only exception is that after a tidy is cut short, an item that may have been dragged back
   counts as rescued.
5. A folder that we use at the same season each year is still there when the season comes round,
   whatever other use comes between.
6. Nothing else is ever lost or overwritten, even if the power fails or two runs overlap. Nothing
   goes with a holder but litter, and nothing outside the shared folder is touched.
7. However far the clock gains across a restart, at most 8 unseen days count towards a notice, and
   no notice's date ever moves earlier.
8. Just after a notice is printed, status gives each item on it the day that the page gave.
9. The program never acts on records that another user can change.
10. A tidy never moves a thing into a holder where someone can read it who couldn't before.

## Other rules
### Use
- An item is judged as a whole, so an old subfolder of a folder that's in use stays, unless that
  folder is split.
- Saving, adding, removing or renaming anything in an item is use, and so is renaming or rescuing
  the item. Changing its permissions isn't, and nor is litter such as `Thumbs.db`, `.DS_Store` and
  office lock files.
- The first tidy goes by the files' own dates, and takes one in the future as today. If it can't
  look through an item, so does the first that can. After that, a change or a new item is dated by
  the tidy that notices it. But a new item's seasons go by its files' dates alone.
- A date that was in the future counts as use when it comes, since the clock may have been behind.
- A renamed item keeps its life. If it takes another's name, it has the better of the two. Moving it
  between the top and a split folder, or between two of them, is renaming it.
- On a disk that keeps no creation times, something new can be taken for an item or a split folder
  that has been removed, and so get its life, or give it to the folder that it's in.

### Seasons
- An item gets its first season if it was used in two months that are 11 to 13 months apart, with
  two whole months' rest somewhere between. The season is the later of the two.
- Any of its seasons can be renewed, whether its own or passed on, and files' dates count for that.
- A renewal that an earlier version missed counts once the records are next read, but it brings back
  no waiting item, and moves no date that's on a notice.

### Filing
- When an item that isn't waiting is moved into a folder, new or old, at any depth, the top folder
  keeps the best of its own life and that item's. That includes any use of the item since the last
  tidy, before or after the move.
- It isn't a rescue, so nothing doubles and nothing is reported. A copy passes nothing on.
- Only a whole item has a life to pass on. So once a tidy has seen Fete filed in Events, its life
  belongs to Events, and doesn't follow it if it's moved on.

### Splitting and joining
- What's never judged at the top isn't judged in a split folder. That folder itself never moves.
- What's there at the split goes by its own files' dates. But if the folder had earned a lifetime,
  each thing has that lifetime, the folder's last use and the date that it was spared until.
- A thing with a file dated in one of the folder's seasons has that season, even if the months of
  something that was filed there have since filled in the rest.
- A renamed split folder stays split, and that doesn't count as use of its things.
- A split folder that's removed and made again between two tidies stays split only if the new one
  looks like a restored copy: it has a thing with the name of one of the old one's, or neither has
  any things, and the old one isn't found anywhere.
- Filing a split folder ends the split, and passes on its own life and all its things' lives.
- Both commands count whatever has happened to that folder since the last tidy, though no tidy then
  reports a rescue that they've rewarded. They leave every other item to the next tidy.
- Both refuse anything but the name of one real folder at the top that's judged, and a folder that
  can't be looked through. `split` refuses while an item of that name is waiting, and `join` while
  anything in a holder would go back into the folder.
- Otherwise, repeating either changes nothing, and nor does joining a folder that isn't split.

### Holders
- A holder has its split folder's name. It's never an item, and a tidy removes it once it has
  nothing but litter.
- A holder has its split folder's owner and permissions, but whoever can both read that folder and
  change the shared folder can drag things out of it. If the program's user can't give folders away,
  it owns the holder instead.
- Each tidy gives every holder those again, and does so once more just before a thing moves in. If
  it can't, nothing moves in, and it reports that and exits with 1. A holder keeps what it has if
  it's unreadable or a mount, or its split folder has been filed or removed.
- A holder is for two split folders if one takes the name of another whose things are still waiting.
  It then has the permissions of the more private, so the other's things may be out of people's
  reach. A thing that would need it opened up stays at home until the earlier things have gone, and
  each tidy reports that and exits with 1.
- A private thing whose holder is removed or replaced during its last check is rescued in a private
  folder of its own, called `HOLDER (rescued)`.
- What's edited or put in a holder goes back into the split folder, under that folder's present
  name, or to the top once that's filed or removed. The notices of its other things run on.
- Dragging out or renaming a holder rescues everything in it.

### Left alone
- Hidden names, links, pipes and `lost+found` at the top are never judged.
- An item isn't moved or deleted if part of it can't be read, or it has another disk or another
  `.leaving-soon` in it. Any mount at or in it counts as another disk, even of a single file. Such
  an item gets any reward once it can be looked through.
- Nor is an item moved or deleted while a program has one of its files open for writing. Linux only
  tells that to root or the file's owner.
- Each tidy reports a read-only folder that it can't move.
- An idle item stays where it is while something else in `Leaving Soon` has its name or, unless
  that's a holder, the name that its holder needs.

### Rescues
- Only what was rescued lives longer. An item that's dragged into another folder earns the longer
  life for that folder. Dragging out one file rescues both it and the folder that it came from.
- An edited or renamed item goes back at the next tidy, as `NAME (rescued)` if its name is taken,
  and so does whatever people put in `Leaving Soon` themselves. An edit that keeps a file's size and
  date is found only when the item would have been deleted.
- A rescued item stays at least until its notice would have ended, and needs a new notice next time.
- A copy earns the longer life only under its original's name, in the folder that this came from.
  The original goes on waiting. The copy earns it even if the first tidy to see it deletes the
  original.
- A changed folder that has a file with the name of a rescued item from the top is taken to hold
  that item. Otherwise a name is sought elsewhere only if nothing else shows where its item went.
- Something new that's given the inode number of part of a waiting item isn't taken for it, if the
  disk keeps creation times and a tidy has run to its end since that item moved or was copied. A
  link goes by its date instead.
- After a tidy is cut short, an item that it was to move counts as dragged back if its change time
  is new, even if it was only browsed, had its permissions changed, or a power cut undid its move.
- An item that's taken out of the shared folder altogether is forgotten at the next tidy that can
  look through everything. If it returns after that, it's new.
- Besides what README.md lists, these can't be traced, and so get the ordinary lifetime:
  - a file that's taken out of a waiting folder, and saved as a new file before the next tidy
  - something rescued that's renamed, edited and put in another folder
  - a file that's filed while it can't be opened

### Notices and deleting
- A notice ends at local midnight, or just after if slow printing or summer time would leave its
  period short. Printing it again with no chosen day, or changing the periods, itself moves no date
  and brings back no waiting item. In another time zone, it gives the last whole day there.
- If printing takes so long that a whole further day is needed for the full period, as when the
  computer sleeps meanwhile, rule 1 outranks rule 8, and `status` gives the later day.
- `status` gives the day of an item that's on a notice even while it has to be left alone.
- What can't be fully deleted stays in `.leaving-soon/deleting`, and each tidy tries again.

### A chosen last day
- It has to be from today to 365 days after, by the local calendar. A clock that looks wrong is
  reported before a day that's refused.
- Each item on that notice, new or listed before, gets it unless a plain notice would give a later
  one. So a day that was chosen by mistake can't be brought forward. An item that was listed before
  doesn't start its period again, and later newcomers get the usual period.
- If that notice is cut short, or printing fails and the old dates can't be saved again, the items
  that were on a notice have the chosen day, and the others get none sooner on their next one.

### The clock
- The clock looks wrong if it's behind the last run, has been put forward by over an hour without a
  restart, or shows a year or more since the last run across a restart.
- Once any run has been refused for a clock that was put forward, a restart doesn't clear that. It
  takes `--trust-clock`, unless the clock is put right and a run is accepted before the restart.
- Across a restart between two accepted runs, the unseen time is the clock's gap, less the time that
  Linux has now been running. What's over 8 days, rounded up to whole days, moves the last day of
  every notice that much later, even one whose day has passed. If Linux gives no boot ID, there's
  taken to have been a restart.
- The first accepted run to meet a gap saves the later dates before it prints anything, and only
  `tidy` says so. `status` shows them sooner, unless the clock looks wrong.
- `setup` is an accepted run if the clock looks right, and otherwise changes only the periods. With
  `--trust-clock` it withdraws the notices at their saved dates, and lengthens none. A `split` or a
  `join` is one if it changes anything.

### Runs and records
- A run waits for any other run on the same folder to end.
- If its output is lost, `tidy`, `setup`, `split` or `join` exits with 101, or 141 for a closed
  pipe. That can stop a tidy partway, and the next one carries on.
- Another user can change the records if `.leaving-soon`, or anything that others can reach through
  it, is theirs or lets its group or everyone write. So once it has mode 700, the modes of what's in
  it don't matter, unless `records.json` has a hard link. That file always has to be the user's own.
