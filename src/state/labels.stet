// An account's labels. They're stored in two shapes:
// - One that came with the sign-up is a field of the account's row. Cutting it empties that field,
//   and keeps the label in a row of `cuts`.
// - One that was added later has a row of its own in `added_labels`, which holds its cut too.
//
// The first shape dates from when an account had only its sign-up's labels, and stays so that old
// data opens as it is. Added labels don't share it, since an account may have any number, and a
// write would grow with them if they were in one row.
//
// This file joins the two, so that other code can speak of a `Link` without asking when it came.
// Only rules.stet, which checks each table, and the list's search, which reads added labels a few
// at a time, have to tell them apart.
part of state

pub data Cut { label: Label, reason: Reason, by: Text, at: Moment }

// A label that an account was given after its sign-up. `number` is its place among that account's.
pub data AddedLabel { number: Int, added: Date, cut: Cut? = none }

// These two indexes find a label's holders, one for each shape. Neither has a link that's cut.
pub data ByLabel { domain: store.Index<Text>, payment: store.Index<Text> }

ByLabel is store.Indexes<Text, Account> {
  fn add_keys(edit self, _id: Text, account: Account) {
    if account.domain is some(label) { @domain.add(label) }
    if account.payment is some(label) { @payment.add(label) }
  }
}

inline fn ByLabel.of(self, kind: LabelKind) -> store.Index<Text> {
  match kind {
    :domain => @domain
    :payment => @payment
  }
}

pub data ByLink { link: store.Index<(Text, Text)> }

ByLink is store.Indexes<(Text, Text, Text), AddedLabel> {
  fn add_keys(edit self, key: (Text, Text, Text), row: AddedLabel) {
    if row.cut is none { @link.add((key.1, key.2)) }
  }
}

pub fn kind_named(name: Str) -> LabelKind {
  claim result.name == name

  LabelKind.from_name(name) else panic("a label is stored under its kind's name")
}

// What claims say of labels.

// A label is on its account, in the cut of a sign-up's label or among the added ones, and never in
// two of those.
pub spec fn State.has_each_label_once(self) -> Bool {
  every id: Text {
    every kind: LabelKind {
      if @cuts.row((id, kind.name)) is not none {
        @accounts.row(id) is some(account) and account.label(kind) is none
      }
    }
  }
    and every id: Text {
      every link: Link {
        if @added_row(id, link) is not none {
          @accounts.row(id) is not none and not @came_with_sign_up(id, link)
        }
      }
    }
}

// Whether the account was given this label, at its sign-up or since, and it isn't cut.
pub spec fn State.holds(self, id: Str, link: Link) -> Bool {
  (@accounts.row(id) is some(account) and account.label(link.kind) == link.label)
    or @holds_added(id, link)
}

pub spec fn State.holds_added(self, id: Str, link: Link) -> Bool {
  @added_row(id, link) is some(row) and row.cut is none
}

pub spec fn State.added_row(self, id: Str, link: Link) -> AddedLabel? {
  @added_labels.row((id, link.kind.name, link.label))
}

// These two are true whether or not the label is cut.
pub spec fn State.came_with_sign_up(self, id: Str, link: Link) -> Bool {
  (@accounts.row(id) is some(account) and account.label(link.kind) == link.label)
    or (@cuts.row((id, link.kind.name)) is some(cut) and cut.label == link.label)
}

pub spec fn State.was_given(self, id: Str, link: Link) -> Bool {
  @came_with_sign_up(id, link) or @added_row(id, link) is not none
}

// Reading labels.

// The label of this kind that came with the account's sign-up, whether or not it's cut.
pub fn State.sign_up_label(self, id: Str, kind: LabelKind) -> Label? {
  account = try @accounts.get(id)
  account.label(kind) else @label_kept_in_cut(id, kind)
}

fn State.label_kept_in_cut(self, id: Str, kind: LabelKind) -> Label? {
  @cuts.get((id, kind.name))?.label
}

// Returns none unless the account was given this label, and it stands cut.
pub fn State.cut_of(self, id: Str, link: Link) -> Cut? {
  claim if @has_each_label_once() { (result is not none) == @is_cut(id, link) }

  if @cuts.get((id, link.kind.name)) is some(cut) and cut.label == link.label { return cut }
  @added_labels.get((id, link.kind.name, link.label))?.cut
}

pub type Side = before | after

// The `most` ids that sort nearest to `id`, on one side of it.
pub data Near { id: Str, side: Side, most: Size }

// The ids of the accounts that hold this label, in no order. With `near`, it reads only the nearest
// of each shape, so it gives those that were asked for and perhaps a few more.
pub fn State.holders(self, link: Link, near: Near? = none) -> List<Text> {
  claim every id in result { @holds(id, link) }
  claim if near is none {
    every id: Text { result.has(id) == @holds(id, link) }
  }

  own = @accounts.all_with_key(it => it.of(link.kind), link.label)
  added = @added_labels.all_with_key(it => it.link, (link.kind.name, link.label))
  (ids, keys) = match near {
    none => (own.keys(), added.keys())
    some(Near { id, side: :before, most }) => {
      (own.before(id).reversed().limit(most).keys(), added.before(id).reversed().limit(most).keys())
    }
    some(Near { id, side: :after, most }) => {
      (own.after(id).limit(most).keys(), added.after(id).limit(most).keys())
    }
  }

  ids + keys.map(key => key.0)
}

// This is quick however many there are.
pub fn State.holder_count(self, link: Link) -> Int {
  @accounts.count_by(it => it.of(link.kind), link.label)
    + @added_labels.count_by(it => it.link, (link.kind.name, link.label))
}

// The labels that this account holds.
pub fn State.links_of(self, id: Str) -> List<Link> {
  claim every link: Link { result.has(link) == @holds(id, link) }

  account = @accounts.get(id) else panic("a linked account exists")
  var links = List<Link>()
  if account.domain is some(label) { links.push(Link { kind: :domain, label }) }
  if account.payment is some(label) { links.push(Link { kind: :payment, label }) }
  links + @added_links_of(id)
}

fn State.added_links_of(self, id: Str) -> List<Link> {
  claim every link in result { @holds_added(id, link) }
  claim every link: Link {
    if @holds_added(id, link) { result.has(link) }
  }

  rows = @added_labels.all().under(id).to_list()
  var links = List<Link>()
  for done, ((_, name, label), row) in rows {
    invariant every link in links { @holds_added(id, link) }
    invariant every link: Link {
      every (key, earlier) in rows[..done] {
        if key.1 == link.kind.name and key.2 == link.label and earlier.cut is none {
          links.has(link)
        }
      }
    }

    if row.cut is none { links.push(Link { kind: kind_named(name), label }) }
  }

  links
}

// One of an account's labels, whenever it came.
pub data GivenLabel { kind: LabelKind, label: Text, added: Date, cut: Cut? }

// Every label that the account was ever given, in order of arrival.
pub fn State.labels_of(self, id: Str) -> List<GivenLabel> {
  account = @accounts.get(id) else panic("a group's member exists")
  from_sign_up = LabelKind.all.filter_map(kind => {
    label = try @sign_up_label(id, kind)
    GivenLabel { kind, label, added: account.signed_up, cut: @cuts.get((id, kind.name)) }
  })

  var rows = @added_labels.all().under(id).to_list()
  rows.sort_by_int(((_, row)) => row.number)
  from_sign_up + rows.map((((_, kind_name, label), row)) => {
    GivenLabel { kind: kind_named(kind_name), label, added: row.added, cut: row.cut }
  })
}

// Adding labels.

// Returns false if there's no such account.
pub fn State.add_labels(edit self, id: Str, domain: Label?, payment: Label?, today: Date) -> Bool {
  claim result == ((old @accounts).row(id) is not none)
  claim if result { @only_added_labels_differ(old self) } else { identical(self, old self) }

  // Only a label that's sent for the first time gets a row, and no other row changes.
  claim if (old self).has_each_label_once() {
    every who: Text {
      every link: Link {
        if result
            and who == id
            and link.is_among(domain, payment)
            and not (old self).was_given(id, link) {
          @added_row(who, link) is some(row) and row.added == today and row.cut is none
        } else {
          @added_row(who, link) == (old self).added_row(who, link)
        }
      }
    }
  }

  if not @accounts.has(id) { return false }
  if domain is some(label) { @add_label(id, :domain, label, today) }
  if payment is some(label) { @add_label(id, :payment, label, today) }
  true
}

// A label that the account was already given stays as it is, even if it's cut.
fn State.add_label(edit self, id: Str, kind: LabelKind, label: Label, today: Date) {
  if @sign_up_label(id, kind) == label or @added_labels.has((id, kind.name, label)) { return }
  number = @added_labels.count_under(id) + 1
  @added_labels.insert((id, kind.name, label), AddedLabel { number, added: today })
}

pub spec fn State.only_added_labels_differ(self, was: State) -> Bool {
  identical(self, State { ..was, added_labels: @added_labels })
}

// Storing cuts, for cuts.stet.

// Cuts a link, or restores it if `cut` is none. Returns false if there's no such link, or it's cut
// or restored already.
fn State.set_cut(edit self, id: Str, link: Link, cut: Cut?) -> Bool {
  if @sign_up_label(id, link.kind) != link.label { return @set_added_cut(id, link, cut) }
  new = cut else return @restore_sign_up_link(id, link.kind)
  @cut_sign_up_link(id, link.kind, new)
}

fn State.set_added_cut(edit self, id: Str, link: Link, cut: Cut?) -> Bool {
  var row = @added_labels.get((id, link.kind.name, link.label)) else return false
  if (row.cut is none) == (cut is none) { return false }
  row.cut = cut
  @added_labels.put((id, link.kind.name, link.label), row)
  true
}

// Takes a label from an account, which is left just as if it had signed up without it. Returns
// false if there's no such account, or it has no such label.
fn State.cut_sign_up_link(edit self, id: Str, kind: LabelKind, cut: Cut) -> Bool {
  claim result == ((old @accounts).row(id) is some(was) and was.label(kind) == cut.label)
  claim if result and (old @accounts).row(id) is some(was) {
    @accounts.row(id) is some(now)
      and now == match kind {
        :domain => Account { ..was, domain: none }
        :payment => Account { ..was, payment: none }
      }
  }

  claim if result { @cuts.row((id, kind.name)) == cut }
  claim if result {
    @only_sign_up_rows_differ(old self, id, kind)
  } else {
    identical(self, old self)
  }

  var account = @accounts.get(id) else return false
  if account.label(kind) != cut.label { return false }
  @cuts.insert((id, kind.name), cut)
  account.set_label(kind, none)
  @accounts.put(id, account)
  true
}

// Gives an account back a label that was cut. Returns false if there's no such cut.
fn State.restore_sign_up_link(edit self, id: Str, kind: LabelKind) -> Bool {
  claim result == ((old @cuts).row((id, kind.name)) is not none)
  claim if (old @cuts).row((id, kind.name)) is some(cut) {
    (old @accounts).row(id) is some(was)
      and @accounts.row(id) == match kind {
        :domain => Account { ..was, domain: cut.label }
        :payment => Account { ..was, payment: cut.label }
      }
  }

  claim @cuts.row((id, kind.name)) is none
  claim if result {
    @only_sign_up_rows_differ(old self, id, kind)
  } else {
    identical(self, old self)
  }

  cut = @cuts.get((id, kind.name)) else return false
  var account = @accounts.get(id) else panic("an account is never removed")
  if account.label(kind) is not none { panic("a label that was cut isn't on its account") }
  account.set_label(kind, cut.label)
  @accounts.put(id, account)
  @cuts.remove((id, kind.name))
  true
}

// Nothing differs but whether this account's link to this label is cut.
pub spec fn State.only_cut_status_differs(self, was: State, id: Str, link: Link) -> Bool {
  if was.came_with_sign_up(id, link) {
    @only_sign_up_rows_differ(was, id, link.kind)
      and @came_with_sign_up(id, link)
      and lacking(@accounts.row(id), link.kind) == lacking(was.accounts.row(id), link.kind)
  } else {
    @only_added_labels_differ(was)
      and @added_labels.differs_only_at(was.added_labels, (id, link.kind.name, link.label))
      and was.added_row(id, link) is some(old_row)
      and @added_row(id, link) is some(row)
      and row == AddedLabel { ..old_row, cut: row.cut }
  }
}

// Nothing differs but the two rows that can hold the sign-up's label of this kind.
pub spec fn State.only_sign_up_rows_differ(self, was: State, id: Str, kind: LabelKind) -> Bool {
  @accounts.differs_only_at(was.accounts, id)
    and identical(@public_domains, was.public_domains)
    and identical(@public_payments, was.public_payments)
    and @cuts.differs_only_at(was.cuts, (id, kind.name))
    and identical(@added_labels, was.added_labels)
}

pub spec fn lacking(row: Account?, kind: LabelKind) -> Account? {
  account = row else return none
  match kind {
    :domain => Account { ..account, domain: none }
    :payment => Account { ..account, payment: none }
  }
}
