# Notes

## Open questions about the spec
- **When is a notice "issued"?** The program can't see the board. It takes the moment at which the
  `notice` command has finished printing. `tidy` never issues one, so nothing is deleted unless the
  caretaker prints a notice.
- **Which folders are judged?** Each file and folder at the top of the shared folder, as a whole.
  An old subfolder of a folder that's in use stays.
- **What about an annual folder's first year?** One use isn't a pattern, so it isn't spared. It
  waits like any other, and dragging it back carries it past its second season.

## Rules that must always hold
1. Nothing is deleted before its full notice period has passed, counted from when its notice was
   issued, nor before the end of the day that the notice gave.
2. If I edit something that's waiting, or drag it back, it isn't deleted.
3. Rescuing something never shortens its life.
4. The program's own moves never count as use.
5. A folder that we use at the same season each year is still there when the season comes round.
6. Nothing else is ever lost or overwritten, even if the power fails or two runs overlap, and
   nothing outside the shared folder is touched.
