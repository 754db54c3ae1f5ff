// The one way that anything is deleted.
import ./ledger { Waiting }
import ./names
import ./share { Share }
import ./survey

pub type Outcome = not_due | changed | discarded

// Discards a waiting item if its notice has run out and it's just as it was. The last check is made
// out of sight, where only a program that was already inside it can save a change. Whatever this
// leaves there has to be returned, with `Share.return_hidden`.
pub fn discard_if_unclaimed(share: Share, name: Str, record: Waiting, now: Moment) -> Outcome {
  // The item was on a notice, and both its full period and its printed date have passed.
  claim before Share.discard(_, gone) {
    gone == name
      and record.stage is :listed(notice)
      and now >= notice.issued + 24h * (notice.days + notice.extra_days)
      and now >= notice.ends
  }

  // After it was hidden, and in that place, it had the same stamp and contents as when it was
  // moved.
  claim before Share.discard(_, _) {
    Share.hide(_, name) returned _
      and after Share.hide(_, _) returned _ {
        last survey.contents(share.hidden, names.when_hidden(name)) returned record.contents
          and survey.check_closed(share.hidden, names.when_hidden(name)) returned _
          and last survey.survey(share.hidden, names.when_hidden(name)) returned seen
          and seen.stamp == record.item.stamp
      }
  }

  // It's erased at once, since such a program could go on saving to it in the bin.
  claim after Share.discard(_, _) returned binned { Share.erase(_, binned) called }

  claim if succeeds and result is not :not_due { record.stage is :listed(_) }
  claim if succeeds and result is :discarded { Share.discard(_, name) returned _ }

  if not record.is_due(now) { return :not_due }
  holder = share.identify_holder_of(name)
  survey.check_closed(share.area, name)
  share.hide(name)
  path = names.when_hidden(name)
  if survey.contents(share.hidden, path) != record.contents { return :changed }

  // Whoever has dragged out its holder meanwhile meant to keep it.
  if share.identify_holder_of(name) != holder { return :changed }

  // Reading it all takes a while, and a program that was already inside the folder can still write.
  survey.check_closed(share.hidden, path)
  if survey.survey(share.hidden, path).stamp != record.item.stamp { return :changed }
  binned = share.discard(name)
  share.erase(binned) catch _ {}  // Emptying the bin tries again, and reports what's still wrong.
  :discarded
}
