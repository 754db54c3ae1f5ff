# Reviews

## 8 January 2027, at f6b616a

I ran the built program on a real disk, with a shifted clock and London time. Dates below are at
noon, with the default periods.

**Tried, with nothing wrong:** malformed and borderline last days, summer time at midnight, other
zones, a restart, lost output, and signals while `lp` has the page. Odd and 255-byte names,
impossible file dates, folders 1,500 deep, damaged records, a hall that's copied or reached by a
link, and output saved into the hall. Overlapping tidies that are killed, and files that change
during one. 400 random histories of edits, moves, splits, joins and notices, checked for early
deletion, shortened lives and rule 12. Moving 20,000 things took 77 seconds, and listing, rescuing,
filing, splitting or joining them under 10. Deleting 5,000 from 100 split folders took 39.

**Not tried:** a user other than root, real mounts, a power cut and a real printer.

### Bugs
1. **Filing makes an annual folder miss its next season, and it's deleted.**
   - Input: `Fete` has files dated 10 June 2028 and 10 June 2029. `Rota` has one dated the 5th of
     each month from July 2029 to April 2030. On 10 April 2030, set up, tidy, move Fete into Rota
     and tidy. On 10 June, save a file in `Rota/Fete` and tidy. On 10 December, tidy and print a
     notice. On 11 January 2031, tidy.
   - Right: Fete is still there in June 2031, by rules 5 and 8. It was used three Junes running, and
     at no other time. If it isn't filed, it "stays until 1 August 2031 (used around June each
     year)".
   - Seen: on 10 June, `Rota: last used 10 June 2030, stays until 7 December 2030`. In January,
     `Deleted: Rota`, with Fete in it.
   - Moving Rota into Fete in April ends in `Deleted: Fete`, though making that move on 10 June
     keeps it until August 2031. If both are things in a split `Events` that's joined in April, it
     ends in `Deleted: Events`.
2. **A file that's renamed and then edited loses its season and its lifetime, and is deleted.**
   - Input: `Fete.odt` is dated 10 June 2028. On 10 June 2029, set up, tidy, drag it back and tidy,
     so that it has 360 days and a June season. On 10 June 2030, rename it `Fete 2030.odt`, save it
     as many editors do, by writing a new file and renaming that over it, and tidy. On 10 December,
     tidy and print a notice. On 11 January 2031, tidy.
   - Right: it stays until 1 August 2031, as it does if it's saved in place. NOTES.md says that "a
     renamed item keeps its lifetime and its seasons". This one wasn't waiting, filed or unreadable,
     so it isn't among "What can't be traced". If it can't be mended, the owner should be told so.
   - Seen: `stays until 7 December 2030`, with no warning, and then `Deleted: Fete 2030.odt`.
3. **A rescue rewards a neighbour that shares a hard link,** as a duplicate finder leaves them.
   - Input: `P/A/logo` is dated May 2020, `P/B/logo` is a hard link to it, and `P/B/x` is dated
     1 December 2029. On 10 January 2030, set up, split P and tidy, which moves `P/A`. On
     20 January, drag it back and tidy.
   - Right: `P/B` still stays until 30 May 2030, since "only what was rescued lives longer".
   - Seen: `Rescued, and may now sit unused for 360 days: P/B`, which stays until 26 November.
     Deleting a waiting folder by hand also "rescues" one that shares a link with it.
4. **`status` promises a move that `tidy` doesn't make.**
   - Input: `A/a` is dated May 2020. On 10 January 2030, set up, tidy, copy `Leaving Soon/A` to the
     top and tidy. Print no notice. On 1 February 2031, run `status` and `tidy`.
   - Right: `status` doesn't say that A moves, since it stays while another of its name is waiting.
   - Seen: `A: last used 10 January 2030, idle, moves at the next tidy`. The tidy does nothing.

### For the owner to decide
I saw each of these. They look deliberate or are named as gaps, but could hurt someone.
- **A wrong clock moves folders that are in use, and putting it right doesn't bring them back.**
  After a restart that gained ten months, a tidy moved `Bookings`, saved the day before. With the
  date corrected and trusted, the next notice listed it, and it was deleted 34 days after that save.
- **An annual folder has no protection in its first year.** One last saved in June 2029 was deleted
  in February 2030. Opening or printing a folder each year isn't use, either.
- **One busy year ends a season.** A folder used each June from 2027 to 2030, and every other month
  in the last of those years, stays only until December 2030.
- **A split exposes the files that a season reuses unchanged.** `Xmas` had files from December 2025,
  2028 and 2029. Once it was split, all but the last were idle at once. So was a folder of old files
  that had arrived that day, and been filed before the split.
- **Filing by merging passes nothing on.** When a rescued `Posters` was merged into an existing
  `Events/Posters`, as file managers offer to do, its 360 days were lost. So were those of a file
  that was moved between split folders and saved as a new file before the next tidy.
- **An item that's dragged out and in again between tidies is deleted on its old notice,** though
  `status` showed it as rescued in between. Rule 2 could be read as forbidding that.
- **Saving a file with a name like litter's rescues nothing.** A waiting folder was deleted with a
  new `~$100 raffle.doc` in it. NOTES.md doesn't say that any name starting `~$` or `._` is litter.
- **An edit that keeps a file's size and date isn't use** in the shared folder, so its folder moved.
- **If `lp` dies after taking the page, the chosen day is taken back.** The page said 30 June and
  `status` 7 February. The command does exit with 1.
- **A last day that's too late can't be undone,** even with `--trust-clock`.
- **A notice can run out on a computer that's nearly always off.** Four starts, 8 days apart and a
  minute long, were enough. Four wrong clocks would look the same.
