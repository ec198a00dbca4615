// The lemmas behind the claims about deadlines in trial.stet.
part of trial

// Whether it's right to count `later` after `earlier`. Two dates may be counted in either order.
spec fn may_follow(earlier: Extension, later: Extension) -> Bool {
  if earlier.calendar_days is not none {
    earlier.id <= later.id
  } else {
    later.calendar_days is none or earlier.id < later.id
  }
}

// One step of `extended_deadline`, which takes `before` to `next_before` and `latest` to `next`.
proof fn count_one_more(
  original: Int,
  counted: [Extension],
  before: Map<Text, Date>,
  latest: Date,
  new: Extension,
  next_before: Map<Text, Date>,
  next: Date,
) {
  require is_extended(original, counted, before, latest)
  require every earlier in counted { may_follow(earlier, new) }
  require every id: Text {
    next_before.get(id)
      == if id == new.id and new.calendar_days is not none and not before.has(id) {
        some(latest)
      } else {
        before.get(id)
      }
  }

  require next.day_number() == max(latest.day_number(), day_given(new, next_before) else original)
  claim is_extended(original, counted + [new], next_before, next)

  prove every earlier in counted {
    day_given(earlier, next_before) == day_given(earlier, before)
  }

  prove every id: Text {
    if next_before.get(id) is some(start) {
      is_latest(original, counted + [new], next_before, id, start)
    }
  }

  prove is_latest(original, counted + [new], next_before, none, next)
}

// It makes no difference in which order the extensions are listed.
pub proof fn same_extensions_fit(
  original: Int,
  ones: [Extension],
  others: [Extension],
  before: Map<Text, Date>,
  deadline: Date,
) {
  require every extension: Extension { ones.has(extension) == others.has(extension) }
  require is_extended(original, ones, before, deadline)
  claim is_extended(original, others, before, deadline)
}

// Only one deadline fits a list of extensions.
pub proof fn has_one_deadline(original: Int, extensions: [Extension], one: Trial, other: Trial) {
  require is_extended(original, extensions, one.deadline_before, one.deadline)
  require is_extended(original, extensions, other.deadline_before, other.deadline)
  claim one.deadline_before == other.deadline_before and one.deadline == other.deadline

  prove every id: Text { one.deadline_before.get(id) == other.deadline_before.get(id) } by {
    has_one_start(original, extensions, one, extensions, other, id)
  }
}

// What calendar days count on from is settled by the grants before them, and so on back to the
// first.
proof fn has_one_start(
  original: Int,
  ones: [Extension],
  one: Trial,
  others: [Extension],
  other: Trial,
  id: Text,
) {
  require every each: Extension {
    if each.id <= id { ones.has(each) == others.has(each) }
  }

  require is_extended(original, ones, one.deadline_before, one.deadline)
  require is_extended(original, others, other.deadline_before, other.deadline)
  claim one.deadline_before.get(id) == other.deadline_before.get(id)
  decreases ones.count(each => each.id < id)

  prove every earlier in ones {
    if earlier.id < id {
      day_given(earlier, one.deadline_before) == day_given(earlier, other.deadline_before)
    }
  } by {
    has_one_start(original, ones, one, others, other, earlier.id)
  }

  prove one.deadline_before.has(id) == other.deadline_before.has(id)

  if one.deadline_before.get(id) is some(start) {
    prove is_latest(original, ones, one.deadline_before, id, start)
    prove is_latest(original, others, other.deadline_before, id, start)
  }
}

// The newest extension's calendar days count on from the deadline that the group had without it.
pub proof fn newest_counts_on(
  original: Int,
  earlier: [Extension],
  was: Trial,
  new: Extension,
  now: Trial,
) {
  require new.calendar_days is not none, every each in earlier { each.id < new.id }
  require is_extended(original, earlier, was.deadline_before, was.deadline)
  require is_extended(original, earlier + [new], now.deadline_before, now.deadline)
  claim now.deadline_before.get(new.id) == was.deadline
  claim day_given(new, now.deadline_before) == now.deadline.day_number()

  prove every each in earlier {
    day_given(each, was.deadline_before) == day_given(each, now.deadline_before)
  } by {
    has_one_start(original, earlier, was, earlier + [new], now, each.id)
  }

  prove now.deadline_before.has(new.id)
}
