# Reviews

## 8 January 2027, at f6b616a

I ran the built program on a real disk, with a shifted clock and London time. Dates below are at
noon, with the default periods.

**Tried, with nothing wrong:** malformed and borderline last days, summer time at midnight, other
zones, a restart, lost output, and signals while `lp` has the page. Odd and 255-byte names,
impossible file dates, folders 1,500 deep, damaged records, a hall that's copied or reached by a
link, and output saved into the hall. Overlapping tidies that are killed, and files that change
during one. 400 random histories of edits, moves, splits, joins and notices, checked for early
deletion, shortened lives and rule 12. Moving 20,000 things took 77 seconds, and listing, rescuing,
filing, splitting or joining them under 10. Deleting 5,000 from 100 split folders took 39.

**Not tried:** a user other than root, real mounts, a power cut and a real printer.

### Bugs
1. **Filing makes an annual folder miss its next season, and it's deleted.**
   - Input: `Fete` has files dated 10 June 2028 and 10 June 2029. `Rota` has one dated the 5th of
     each month from July 2029 to April 2030. On 10 April 2030, set up, tidy, move Fete into Rota
     and tidy. On 10 June, save a file in `Rota/Fete` and tidy. On 10 December, tidy and print a
     notice. On 11 January 2031, tidy.
   - Right: Fete is still there in June 2031, by rules 5 and 8. It was used three Junes running, and
     at no other time. If it isn't filed, it "stays until 1 August 2031 (used around June each
     year)".
   - Seen: on 10 June, `Rota: last used 10 June 2030, stays until 7 December 2030`. In January,
     `Deleted: Rota`, with Fete in it.
   - Moving Rota into Fete in April ends in `Deleted: Fete`, though making that move on 10 June
     keeps it until August 2031. If both are things in a split `Events` that's joined in April, it
     ends in `Deleted: Events`.
2. **A file that's renamed and then edited loses its season and its lifetime, and is deleted.**
   - Input: `Fete.odt` is dated 10 June 2028. On 10 June 2029, set up, tidy, drag it back and tidy,
     so that it has 360 days and a June season. On 10 June 2030, rename it `Fete 2030.odt`, save it
     as many editors do, by writing a new file and renaming that over it, and tidy. On 10 December,
     tidy and print a notice. On 11 January 2031, tidy.
   - Right: it stays until 1 August 2031, as it does if it's saved in place. NOTES.md says that "a
     renamed item keeps its lifetime and its seasons". This one wasn't waiting, filed or unreadable,
     so it isn't among "What can't be traced". If it can't be mended, the owner should be told so.
   - Seen: `stays until 7 December 2030`, with no warning, and then `Deleted: Fete 2030.odt`.
3. **A rescue rewards a neighbour that shares a hard link,** as a duplicate finder leaves them.
   - Input: `P/A/logo` is dated May 2020, `P/B/logo` is a hard link to it, and `P/B/x` is dated
     1 December 2029. On 10 January 2030, set up, split P and tidy, which moves `P/A`. On
     20 January, drag it back and tidy.
   - Right: `P/B` still stays until 30 May 2030, since "only what was rescued lives longer".
   - Seen: `Rescued, and may now sit unused for 360 days: P/B`, which stays until 26 November.
     Deleting a waiting folder by hand also "rescues" one that shares a link with it.
4. **`status` promises a move that `tidy` doesn't make.**
   - Input: `A/a` is dated May 2020. On 10 January 2030, set up, tidy, copy `Leaving Soon/A` to the
     top and tidy. Print no notice. On 1 February 2031, run `status` and `tidy`.
   - Right: `status` doesn't say that A moves, since it stays while another of its name is waiting.
   - Seen: `A: last used 10 January 2030, idle, moves at the next tidy`. The tidy does nothing.

### For the owner to decide
I saw each of these. They look deliberate or are named as gaps, but could hurt someone.
- **A wrong clock moves folders that are in use, and putting it right doesn't bring them back.**
  After a restart that gained ten months, a tidy moved `Bookings`, saved the day before. With the
  date corrected and trusted, the next notice listed it, and it was deleted 34 days after that save.
- **An annual folder has no protection in its first year.** One last saved in June 2029 was deleted
  in February 2030. Opening or printing a folder each year isn't use, either.
- **One busy year ends a season.** A folder used each June from 2027 to 2030, and every other month
  in the last of those years, stays only until December 2030.
- **A split exposes the files that a season reuses unchanged.** `Xmas` had files from December 2025,
  2028 and 2029. Once it was split, all but the last were idle at once. So was a folder of old files
  that had arrived that day, and been filed before the split.
- **Filing by merging passes nothing on.** When a rescued `Posters` was merged into an existing
  `Events/Posters`, as file managers offer to do, its 360 days were lost. So were those of a file
  that was moved between split folders and saved as a new file before the next tidy.
- **An item that's dragged out and in again between tidies is deleted on its old notice,** though
  `status` showed it as rescued in between. Rule 2 could be read as forbidding that.
- **Saving a file with a name like litter's rescues nothing.** A waiting folder was deleted with a
  new `~$100 raffle.doc` in it. NOTES.md doesn't say that any name starting `~$` or `._` is litter.
- **An edit that keeps a file's size and date isn't use** in the shared folder, so its folder moved.
- **If `lp` dies after taking the page, the chosen day is taken back.** The page said 30 June and
  `status` 7 February. The command does exit with 1.
- **A last day that's too late can't be undone,** even with `--trust-clock`.
- **A notice can run out on a computer that's nearly always off.** Four starts, 8 days apart and a
  minute long, were enough. Four wrong clocks would look the same.

## 8 January 2027, second review, at 0fa2553

The code hasn't changed, so the four bugs above stand. I ran the built program in the same way, and
looked mostly at owners and permissions, and at a hall that has been copied to a new place. The
program runs as root unless I say otherwise. I couldn't change user, so a *stranger* is root with no
capabilities, among files that belong to other users. So is the program when it's *unprivileged*.

**Tried, with nothing wrong:** unprivileged runs on read-only and unreadable folders. A path of over
6,000 bytes, names that could decode alike, odd `TZ` values and odd paths for the hall. Leased
files, and 150 tidies of a folder whose files were being opened all the time. A notice whose records
can't be saved. 600 random histories on ext4 and tmpfs, in which items, holders and split folders
were moved anywhere, including into `Leaving Soon`. They were checked for lost files, lost lives and
rewards, crashes, and items that never go. With 200,000 files in 100 split folders, `status` and the
first tidy of a fresh copy of the hall each took about 45 seconds, and the next tidy under one.

**Not tried:** a real second user, ACLs, mounts, a full disk, a power cut and a real printer.

### Bugs
5. **A tidy moves private files to where anyone can read them.**
   - Input: the hall has mode 777. `Acc` belongs to another user, with mode 755. `Acc/old` is dated
     May 2020, and `Acc/wages` 1 August 2029. On 10 January 2030, set up, split Acc and tidy. Then
     `chmod 700 Acc`. On 1 February, tidy.
   - Right: a stranger still can't read `wages`. NOTES.md says that "a holder has its split folder's
     permissions".
   - Seen: `Moved to Leaving Soon: Acc/wages`, into a holder with mode 777. The stranger read it.
   - A stranger can also do this to a folder that was always 700, by making `Leaving Soon/Acc` with
     a `.keep` in it before the tidy. Acc's idle things were moved into the stranger's folder.
6. **Anyone who can change the hall can have a private folder deleted, with no notice.**
   - Input: the hall is root's, with mode 777. `Acc` is another user's, with mode 700, and a
     stranger can't remove it. On 10 January 2030, save `Acc/wages`, set up and tidy. Rename
     `.leaving-soon` to `.old`, and `Leaving Soon` to `.leaving-soon`. Put
     `{"policy":{"idle_days":1}}` there as `records.json`. On 12 January, tidy. Replace the records
     with a copy in which Acc's stage is
     `{"listed":{"issued":"2029-01-01T00:00:00Z","days":1,"ends":"2029-01-03T00:00:00Z"}}`. On 13
     January, tidy. I took these steps as root, but the modes let anyone take them.
   - Right: Acc stays, by rule 1. Records that anyone could have written are refused, as another
     user's are.
   - Seen: `Deleted: Acc`, three days after it was saved. After `chmod -R 777 hall`, too, a folder
     that was put in `.leaving-soon/deleting` was erased without a word.
7. **Once the hall has been copied, a rescue into a folder loses the item's life, and it's deleted.**
   - Input: `Posters/a.pdf` is dated May 2020. On 10 January 2029, set up, tidy, drag it back and
     tidy, so that it has 360 days. On 10 January 2030, tidy, which moves it. Replace the hall with
     a `cp -a` of itself, as for a new disk or a restored backup, and tidy on 11 January. On 20
     April, drag Posters into a new folder, `Keep`, and tidy. On 20 October, tidy and print a
     notice. On 21 November, tidy.
   - Right: Keep has 720 days, and stays until 9 April 2032, as it does with no copy. "An item
     that's dragged into another folder earns the longer life for that folder", and rule 3 forbids
     less than the 360 that it had. A tidy had seen it since the copy, and it wasn't renamed or
     edited.
   - Seen: no rescue, `stays until 17 October 2030`, and then `Deleted: Keep`.
   - Nor, after such a copy, does a file that's dragged out of a waiting folder earn anything.
8. **If a split folder's group isn't the hall's, the wrong people can change its holder.**
   - Input: the hall has mode 775, and a group that the stranger is in. `P` has mode 755, and
     another user and group. `P/r.ods` is dated May 2020. Set up, split P and tidy. As the stranger,
     drag `Leaving Soon/P/r.ods` to the top.
   - Right: it moves. NOTES.md says that "whoever can both read that folder and change the shared
     folder can drag things out of it", and the notice tells them to.
   - Seen: `Permission denied`, though the stranger can read it, and drag out an ordinary item.
   - With the groups the other way round, a stranger who could change neither P nor the hall deleted
     `r.ods` from the holder, and put a file there that the next tidy moved into P.
9. **A rescue is forgotten if an unrelated file has its name.**
   - Input: `rota.ods` is dated May 2020, and `Admin/rota.ods` and `Box/x` 10 January 2030. That
     day, set up, tidy, drag `rota.ods` into Box, and make `Box/locked` with mode 000. On 11
     January, tidy unprivileged. Remove `locked`, and tidy on 12 January.
   - Right: Box earns 360 days, as it does if Admin's file has another name. NOTES.md says that it
     "gets any reward once it can be looked through".
   - Seen: no rescue, and `Box: last used 12 January 2030, stays until 11 July 2030`.
10. **A rescued thing goes back into a folder that it didn't come from.**
    - Input: `P/a` is dated May 2020. Set up, split P and tidy. Rename P to `Old`. Make a new `P`
      with `b`, dated May 2020, split it and tidy. Rename `Leaving Soon/P/a` to `a2`, and tidy.
    - Right: `Old/a2`, since it "goes back into the split folder, under that folder's present name".
    - Seen: `Put back in the shared folder: P/a2`.

### For the owner to decide
I saw each of these, too.
- **`Leaving Soon` keeps the permissions that the hall had at setup.** When the hall was opened up
  from 755 to 777 afterwards, a stranger couldn't drag an item back, and it was deleted.
- **A private thing can be put back in public.** A split folder with mode 700 was filed while its
  `wages` was waiting. Once that was edited, it went to the top, where anyone could read it.
- **The notice names the things in a private split folder,** such as `Acc/complaint`.
- **One cancelled year ends a season.** A folder used in June 2028 and June 2029 was deleted in
  September 2030.
- **A folder that can only be partly deleted is reported as deleted, and the rest is hidden.** With
  `chattr +i` on one file, the others were erased, and that one was left in
  `.leaving-soon/deleting`. Each tidy reports it, but `status` doesn't. Unprivileged, another user's
  subfolder did the same.
- **Changing a waiting file's comment, in an extended attribute, doesn't rescue it.**
- **With a umask of 077, only the program's user can read the sign** in `Leaving Soon`.
- **Unprivileged, `status` says "moves at the next tidy" of items that never can:** a read-only
  folder, and one with an unreadable file. This is like bug 4, but each tidy does report them.
