# Notes

## Rules that must always hold
An *item* is a file or a folder at the top of the shared folder, or a *thing* in a split folder.

1. No item is deleted before its own full notice period has passed, counted from when its notice was
   issued, nor before the end of the day that the notice gave.
2. If I edit something that's waiting, or drag it back, it isn't deleted.
3. Rescuing something never shortens its life, and filing or joining never brings forward the day
   when anything goes idle.
4. The program's own moves never count as use, and choosing a last day neither uses nor rescues
   anything. Using, moving, rescuing or deleting one thing is no use of its neighbours. The only
   exception is that after a tidy is cut short, an item that may have been dragged back counts as
   rescued.
5. A folder that we use at the same season each year is still there when the season comes round,
   whatever other use comes between.
6. Nothing else is ever lost or overwritten, even if the power fails or two runs overlap. Nothing
   goes with a holder but litter, and nothing outside the shared folder is touched.
7. However far the clock gains across a restart, at most 8 unseen days count towards a notice, and
   no notice's date ever moves earlier.
8. Just after a notice is printed, status gives each item on it the day that the page gave.
9. The program never acts on records that another user can change.
10. A tidy never moves a thing into a holder where someone can read it who couldn't before.

## Other rules
### Use
- Each file and folder at the top of the shared folder is judged as a whole, so an old subfolder of
  a folder that's in use stays, unless that folder is split.
- Saving, adding, removing or renaming anything in an item is use, and so is renaming or rescuing
  the item. Reading it or changing its permissions isn't, and nor is litter such as `Thumbs.db`,
  `.DS_Store` and office lock files.
- The first tidy goes by the files' own dates, and takes one in the future as today. If it can't
  look through an item, so does the first that can. After that, a change or a new item is dated by
  the tidy that notices it. But a new item's seasons go by its files' dates alone.
- A date that was in the future counts as use when it comes, since the clock may have been behind.
- A renamed item keeps its lifetime and its seasons, if it can be traced. If it takes another's
  name, it has the better of the two. On a disk that keeps no creation times, something new can be
  taken for an item that has been removed, and so get its life, or give it to the folder that it's
  in.
- An item gets its first season if it was used in two months that are 11 to 13 months apart, with
  two whole months' rest somewhere between. It's spared to the end of the 13th month after the later
  one. One use isn't a pattern, so an annual folder isn't spared in its first year.
- Use 11 to 13 months after the later month of any of its seasons, its own or passed on, renews that
  season, whatever use came between. Files' dates count for that too.
- A renewal that an earlier version missed counts once the records are next read, but it brings back
  no waiting item, and moves no date that's on a notice.

### Filing
- When an item that isn't waiting is moved into a folder, new or old, at any depth, the top folder
  keeps the best of its own life and that item's: earned lifetime, date spared until, seasons and
  months of use. That includes any use of the item since the last tidy, before or after the move.
- It isn't a rescue, so nothing doubles and nothing is reported. A copy passes nothing on.
- Only a whole item has a life to pass on, and a thing in a split folder is one. So once a tidy has
  seen Fete filed in Events, its life belongs to Events, and doesn't follow it if it's moved on.

### Splitting and joining
- Each file and folder directly in a split folder is a *thing*, which is an item under all the other
  rules. What's never judged at the top isn't judged there. The split folder itself never moves.
- What's there at the split goes by its own files' dates. But if the folder had earned a lifetime,
  each thing has that lifetime, the folder's last use and the date that it was spared until.
- A thing with a file dated in the later month of one of the folder's seasons has that season, even
  if the months of something that was filed there have since filled in the rest.
- An item that's moved between the top and a split folder, or between two of them, is renamed.
- A renamed split folder stays split, and that's no use of its things. On a disk that keeps no
  creation times, a new folder can be taken for a split one that has been removed since the last
  tidy.
- A split folder that's removed and made again between two tidies stays split only if the new one
  looks like a restored copy: it has a thing with the name of one of the old one's, or neither has
  any things, and the old one isn't found anywhere.
- Filing a split folder ends the split, and passes on its own life and all its things' lives.
- A joined folder has the best of its things' lives and its own from before the split.
- Both commands count whatever has happened to that folder since the last tidy, though no tidy then
  reports a rescue that they've rewarded. They leave every other item to the next tidy.
- Both refuse anything but the name of one real folder at the top that's judged, a folder that can't
  be looked through, and a clock that looks wrong. `split` refuses while an item of that name is
  waiting, and `join` while anything in a holder would go back into the folder.
- One that's refused for a clock that was put forward notes the jump, as `tidy` would.
- Otherwise, repeating either changes nothing, and nor does joining a folder that isn't split.

### Holders
- An idle thing waits in a *holder*, a folder in `Leaving Soon` with its split folder's name. It
  stays at home while something else there has that name, as an item does while a holder has its.
- A holder has its split folder's owner and permissions, but whoever can both read that folder and
  change the shared folder can drag things out of it. If the program's user can't give folders away,
  it owns the holder instead.
- Each tidy gives every holder those again, and does so once more just before a thing moves in. If
  it can't, nothing moves in, and it reports that and exits with 1. A holder keeps what it has if
  it's unreadable or a mount, or its split folder has been filed or removed.
- A holder is for two split folders if one takes the name of another whose things are still waiting.
  It then has the permissions of the more private, so the other's things may be out of people's
  reach. A thing that would need it opened up stays at home until the earlier things have gone, and
  each tidy reports that and exits with 1.
- A private thing whose holder is removed or replaced during its last check is rescued in a private
  folder of its own, called `HOLDER (rescued)`.
- A holder is never an item, and a tidy removes it once it has nothing but litter.
- What's edited or put in a holder goes back into the split folder, under that folder's present
  name. Once the folder is filed or removed, it goes back to the top. Notices run on either way.
- A hidden file or a link that's put in a holder is never judged, so it stays, and the holder too.
- Dragging out or renaming a holder rescues everything in it.
- Items of one name in different folders are unrelated, so a copy of a thing earns the longer life
  only in the folder that it came from. A rescued thing is sought by its name elsewhere only if
  nothing else shows where it went.

### What can't be traced
These get the ordinary lifetime:
- A file that's renamed, filed or taken out of a waiting folder, and saved as a new file before the
  next tidy.
- Something rescued that's both renamed and edited, if it was also saved as a new file or put in
  another folder.
- Something that's dragged out into a folder, or out of a waiting one, after the hall has been
  copied and before a tidy has seen the copy.
- An item that isn't waiting, and is renamed while it can't be opened, or a file that's filed then.

### The records
- Every command refuses if `.leaving-soon`, or anything that others can reach through it, belongs to
  another user or lets its group or everyone write. So once it has mode 700, the modes of what's in
  it don't matter, unless `records.json` has a hard link. That file always has to be the user's own.

### Left alone
- Hidden names, links, pipes and `lost+found` at the top are never judged.
- An item isn't moved or deleted if part of it can't be read, or it has another disk or another
  `.leaving-soon` in it. Any mount at or in it counts as another disk, even of a single file.
- Such an item keeps its life, and gets any reward once it can be looked through.
- Nor is an item moved or deleted while a program has one of its files open for writing. Linux only
  tells that to root or the file's owner.
- A read-only folder isn't moved unless the program runs as root, and each tidy reports it.
- An idle item stays where it is while another of its name is waiting.

### Rescues
- Only what was rescued lives longer. A rescue teaches nothing about other items.
- After a tidy is cut short, an item that it was to move counts as dragged back if its change time
  is new, even if it was only browsed, had its permissions changed, or a power cut undid its move.
- An item that's dragged into another folder earns the longer life for that folder. Dragging out one
  file rescues both the file and the folder that it came from.
- Something new that's given the inode number of part of a waiting item isn't taken for it, if the
  disk keeps creation times and a tidy has run to its end since that item moved or was copied. A
  link goes by its date instead.
- A changed folder that has a file with a rescued item's name is taken to hold that item.
- A copy with the same name earns the longer life, and the original goes on waiting. It does so
  even if the first tidy to see it is the one that deletes the original.
- An item that's taken out of the shared folder altogether is forgotten at the next tidy that can
  look through everything. If it returns after that, it's new.
- An edited or renamed item goes back at the next tidy, as `NAME (rescued)` if its name is taken. An
  edit that keeps a file's size and date is found only when the item would have been deleted.
- Whatever people put in `Leaving Soon` themselves goes back to the shared folder.
- A rescued item stays at least until its notice would have ended, and needs a new notice next time.

### Notices and deleting
- A notice is issued when the `notice` command has finished printing it. `tidy` never issues one.
- A notice ends at local midnight, or just after if slow printing or summer time would leave its
  period short. Printing it again with no chosen day, or changing the periods, itself moves no date
  and brings back no waiting item. In another time zone, it gives the last whole day there.
- `notice --last-day` gives the chosen day to each item on that notice, new or listed before, unless
  a plain notice would give it a later one. An item that was listed before doesn't start its period
  again. The choice is for that printing alone, and from then on it's a notice like any other.
- An item whose full period would be cut short by a chosen day, or that has been given a later day
  already, is listed under the day that a plain notice would give it. The command succeeds, with a
  warning. So a day that was chosen by mistake can't be brought forward.
- If a notice with a chosen day is cut short, its page may be on the board, so that day stands.
  Items that were on a notice have it, and the others get none sooner on their next one. The same
  goes if printing fails and the old dates can't be saved again.
- A chosen day has to be from today to 365 days after, by the local calendar. Any other is refused
  and changes nothing, though a clock that looks wrong is reported first, as for a plain notice.
- If printing takes so long that a whole further day is needed for the full period, as when the
  computer sleeps meanwhile, rule 1 outranks rule 8, and `status` gives the later day.
- `status` gives the day of an item that's on a notice even while it has to be left alone.
- Across a restart between two accepted runs, the unseen time is the clock's gap, less the time that
  Linux has now been running. What's over 8 days, rounded up to whole days, moves the last day of
  every notice that much later, even one whose day has passed. If Linux gives no boot ID, there's
  taken to have been a restart.
- `setup` is an accepted run if the clock looks right, and otherwise changes only the periods. With
  `--trust-clock` it withdraws the notices at their saved dates, and lengthens none. A `split` or a
  `join` is one if it changes anything.
- The first accepted run to meet a gap saves the later dates before it prints anything, and only
  `tidy` says so. `status` shows them sooner, unless the clock looks wrong.
- The clock looks wrong if it's behind the last run, has been put forward by over an hour without a
  restart, or shows a year or more since the last run across a restart.
- Once a run has been refused for a clock that was put forward, a restart doesn't clear that. It
  takes `--trust-clock`, unless the clock is put right and a run is accepted before the restart.
- An item has a last check out of sight. A program that was already inside it can still save there,
  and what it saves between that check and the deletion, which follows at once, is deleted with it.
- What can't be fully deleted stays in `.leaving-soon/deleting`, and each tidy tries again. None of
  it is erased while there's a mount at or in it.
- A run waits for any other run on the same folder to end.
