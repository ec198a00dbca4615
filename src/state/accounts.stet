// The writes to an account's own row: its sign-up, its days of use and its extensions.
part of state

// No two accounts tie for first, and the next number is above all of theirs.
pub spec fn State.is_numbered_in_order(self) -> Bool {
  every id: Text {
    if @accounts.row(id) is some(account) { account.number <= @accounts.size() }
  }
    and every a: Text {
      every b: Text {
        if @accounts.row(a) is some(one) and @accounts.row(b) is some(other) and a != b {
          one.number != other.number
        }
      }
    }
}

// Returns false if the id is taken.
pub fn State.sign_up(
  edit self,
  id: AccountId,
  domain: Label?,
  payment: Label?,
  terms: Terms,
  today: Date,
) -> Bool {
  claim result == ((old @accounts).row(id) is none)
  claim if result {
    @accounts.row(id)
      == Account { number: (old @accounts).size() + 1, signed_up: today, terms, domain, payment }
  }

  claim if result { @only_account_differs(old self, id) } else { identical(self, old self) }

  if @accounts.has(id) { return false }
  number = @accounts.size() + 1
  @accounts.insert(id, Account { number, signed_up: today, terms, domain, payment })
  true
}

// Returns false if there's no such account.
pub fn State.record_use(edit self, id: Str, day: Date, today: Date) -> Bool {
  claim if (old @accounts).row(id) is some(was) {
    // Only the sign-up's date can get a day refused, and never the state of a trial.
    succeeds == (day == today or was.signed_up <= day < today)
  } else {
    succeeds
  }

  claim if succeeds and (old @accounts).row(id) is some(was) {
    result
      and @only_account_differs(old self, id)
      and @accounts.row(id) is some(now)
      and now == Account { ..was, active_days: now.active_days }
      and now.active_days
        == if was.active_days.has(day) { was.active_days } else { was.active_days + [day] }
  } else {
    (fails or not result) and identical(self, old self)
  }

  var account = @accounts.get(id) else return false
  account.record_use(day, today)
  @accounts.put(id, account)
  true
}

const max_extensions = 100  // for each account

// Returns false if there's no such account, or it has too many extensions.
pub fn State.grant_extension(edit self, id: Str, extension: Extension) -> Bool {
  // The limit is spelled out, so that a slip in `max_extensions` fails the proof.
  claim result == ((old @accounts).row(id) is some(was) and was.extensions.size < 100)
  claim if result { @only_account_differs(old self, id) } else { identical(self, old self) }
  claim if result and (old @accounts).row(id) is some(was) {
    @accounts.row(id) is some(now)
      and now == Account { ..was, extensions: now.extensions }
      and now.extensions == was.extensions + [extension]
  }

  var account = @accounts.get(id) else return false
  if account.extensions.size >= max_extensions { return false }
  account.extensions.push(extension)
  @accounts.put(id, account)
  true
}

// Returns false if there's no such account, or it has no such extension.
pub fn State.withdraw_extension(edit self, id: Str, extension_id: Str) -> Bool {
  claim result
    == ((old @accounts).row(id) is some(was)
      and was.extensions.any(each => each.id == extension_id))
  claim if result { @only_account_differs(old self, id) } else { identical(self, old self) }
  claim if result and (old @accounts).row(id) is some(was) {
    @accounts.row(id) is some(now)
      and now == Account { ..was, extensions: now.extensions }
      and was.extensions.find_where(each => each.id == extension_id) is some(at)
      and now.extensions == was.extensions.without(at)
  }

  var account = @accounts.get(id) else return false
  at = account.extensions.find_where(extension => extension.id == extension_id) else return false
  _ = account.extensions.remove(at)
  @accounts.put(id, account)
  true
}

pub spec fn State.only_account_differs(self, was: State, id: Str) -> Bool {
  @accounts.differs_only_at(was.accounts, id)
    and identical(@public_domains, was.public_domains)
    and identical(@public_payments, was.public_payments)
    and identical(@cuts, was.cuts)
    and identical(@added_labels, was.added_labels)
}
