// The one way that anything is deleted.
import ./ledger { Waiting }
import ./names
import ./share { Share }
import ./survey

pub type Outcome = not_due | changed | discarded

// Discards a waiting item if its notice has run out and it's just as it was. The last check is made
// out of sight, where only a program that was already inside it can save a change. Whatever this
// leaves there has to be returned, with `Share.return_from_checking`.
pub fn discard_if_unclaimed(share: Share, name: Str, record: Waiting, now: Moment) -> Outcome {
  // The item was on a notice, and both its full period and its printed date have passed.
  claim before Share.discard(_, gone) {
    gone == name
      and record.stage is :listed(notice)
      and now >= notice.issued + 24h * (notice.days + notice.extra_days)
      and now >= notice.ends
  }

  // Once it was out of sight, and in that place, it had the stamp and contents in its record.
  claim before Share.discard(_, _) {
    Share.move_to_checking(_, name) returned _
      and after Share.move_to_checking(_, _) returned _ {
        last survey.contents(share.checking, names.in_checking(name)) returned record.contents
          and survey.check_closed(share.checking, names.in_checking(name)) returned _
          and last survey.survey(share.checking, names.in_checking(name)) returned seen
          and seen.stamp == record.item.stamp
      }
  }

  // It's erased at once, since such a program could go on saving to it in the bin.
  claim after Share.discard(_, _) returned binned { Share.erase(_, binned) called }

  claim if succeeds and result is not :not_due { record.stage is :listed(_) }
  claim if succeeds and result is :discarded { Share.discard(_, name) returned _ }

  if not record.is_due(now) { return :not_due }
  holder = share.identify_holder_of(name)
  survey.check_closed(share.area, name)
  share.move_to_checking(name)
  path = names.in_checking(name)
  if survey.contents(share.checking, path) != record.contents { return :changed }

  // Whoever has dragged out its holder meanwhile meant to keep it.
  if share.identify_holder_of(name) != holder { return :changed }

  // Reading it all takes a while, and a program that was already inside the folder can still write.
  survey.check_closed(share.checking, path)
  if survey.survey(share.checking, path).stamp != record.item.stamp { return :changed }
  binned = share.discard(name)
  share.erase(binned) catch _ {}  // Emptying the bin tries again, and reports what's still wrong.
  :discarded
}
