// These tests break each rule in `State.rules` on purpose. The routes never do, so nothing else
// would notice if a rule were weakened.
import ./access { product_role }

const today = Date { year: 2027, month: 3, day: 1 }
const tomorrow = Date { year: 2027, month: 3, day: 2 }
const terms = Terms { active_days: 3, calendar_days: 10 }
const cut = Cut { label: "card", reason: "", by: "sam", at: Moment.epoch() }
const marking = Marking { by: "sam", at: Moment.epoch() }

fn extension(id: Str) -> Extension {
  Extension { id, active_days: 5, deadline: none, reason: "", by: "sam", at: Moment.epoch() }
}

// Returns whether the rules allow this edit to a State in which Ann has used a day and added two
// cards, of which "cash" is cut, Cy has had three extensions and both links cut, and an agency's
// card is public.
fn is_allowed(role: Int, make_edit: fn(edit State)) -> Bool {
  var before = State {}
  for id in ["ann", "cy"] { expect before.sign_up(id, "acme", "card", terms, today) }
  expect before.record_use("ann", today, today)
  expect before.add_labels("ann", none, "amex", today)
  for id in ["1", "2", "3"] { expect before.grant_extension("cy", extension(id)) }
  for kind in LabelKind.all { expect before.cut_link("cy", kind, none, "", cut.by, cut.at) }
  expect before.add_labels("ann", none, "cash", today)
  expect before.cut_link("ann", :payment, "cash", "", cut.by, cut.at)
  before.mark_public(:payment, "agency", marking)
  var after = copy before, tx = saved_state.fake_tx("", Moment.epoch(), role: role)
  make_edit(edit after)
  saved_state.run_rules(before, after, edit tx)
  tx.broken_rule is none
}

fn may_edit_ann(role: Int, make_edit: fn(edit Account)) -> Bool {
  is_allowed(role, state => { _ = state.accounts.update("ann", make_edit) })
}

fn may_edit_cy(role: Int, make_edit: fn(edit Account)) -> Bool {
  is_allowed(role, state => { _ = state.accounts.update("cy", make_edit) })
}

test "a sign-up is never removed or started again" {
  expect is_allowed(sales_role, state => { _ = state.sign_up("bo", none, none, terms, today) })
  expect not is_allowed(sales_role, state => state.accounts.remove("ann"))
  expect not may_edit_ann(sales_role, ann => { ann.signed_up = tomorrow })
  expect not may_edit_ann(sales_role, ann => { ann.number = 2 })
  expect not may_edit_ann(sales_role, ann => { ann.terms = Terms { ..terms, active_days: 4 } })
}

test "a new sign-up comes after all the others" {
  number = each(1..=3)
  bo = Account { number, signed_up: today, terms, domain: none, payment: none }
  expect is_allowed(product_role, state => state.accounts.insert("bo", bo)) == (number == 3)
}

test "a day of use is never forgotten" {
  expect may_edit_ann(sales_role, ann => ann.active_days.push(tomorrow))
  expect not may_edit_ann(sales_role, ann => { ann.active_days = [tomorrow] })
}

test "a label only changes by being cut or restored" {
  kind = each(LabelKind.all)
  expect not may_edit_ann(sales_role, ann => ann.set_label(kind, none))
  expect not may_edit_ann(sales_role, ann => ann.set_label(kind, "other"))
  expect not may_edit_cy(
    sales_role,
    cy => cy.set_label(kind, if kind is :domain { "acme" } else { "card" }),
  )
}

test "a cut is on record until it's restored" {
  expect not is_allowed(sales_role, state => state.cuts.put(("ann", "payment"), cut))
  expect not is_allowed(sales_role, state => state.cuts.put(("nobody", "payment"), cut))
  expect not is_allowed(sales_role, state => state.cuts.put(("cy", "domain"), cut))
  expect not is_allowed(sales_role, state => {
    expect state.restore_link("cy", :domain, none)
    state.cuts.remove(("cy", "payment"))
  })

  expect not may_edit_added(sales_role, "cash", row => { row.cut = Cut { ..cut, by: "sue" } })
}

fn may_edit_added(role: Int, label: Str, make_edit: fn(edit AddedLabel)) -> Bool {
  is_allowed(role, state => {
    expect state.added_labels.update(("ann", "payment", label), make_edit)
  })
}

test "an added label is never lost, moved or dated again" {
  expect not is_allowed(sales_role, state => state.added_labels.remove(("ann", "payment", "amex")))
  expect not may_edit_added(sales_role, "amex", row => { row.number = 9 })
  expect not may_edit_added(sales_role, "amex", row => { row.added = tomorrow })
}

test "an account is given each label only once" {
  row = AddedLabel { number: 9, added: today }
  expect is_allowed(product_role, state => state.added_labels.put(("cy", "domain", "card"), row))
  key: (Text, Text, Text) = each(
    ("ann", "payment", "card"),
    ("cy", "payment", "card"),  // which is cut
    ("nobody", "payment", "card"),
    ("ann", "phone", "card"),
  )

  expect not is_allowed(sales_role, state => state.added_labels.put(key, row))
}

test "an extension stands until it's withdrawn" {
  expect not may_edit_cy(sales_role, cy => cy.extensions.truncate(1))
  expect not may_edit_cy(sales_role, cy => { cy.extensions[1].active_days = 4 })
  expect not is_allowed(sales_role, state => {
    expect state.restore_link("cy", :domain, none)
    expect state.withdraw_extension("cy", "1")
  })
}

test "only sales can say which domains are public" {
  expect is_allowed(sales_role, state => state.public_domains.put("mail", marking))
  expect not is_allowed(product_role, state => state.public_domains.put("mail", marking))
}

test "only sales can say which payment methods are public" {
  role = each(product_role, sales_role)
  expect is_allowed(role, state => state.mark_public(:payment, "card", marking))
    == (role == sales_role)
  expect is_allowed(role, state => { expect state.unmark_public(:payment, "agency") })
    == (role == sales_role)
}

test "only sales can grant or withdraw an extension" {
  expect may_edit_ann(sales_role, ann => ann.extensions.push(extension("1")))
  expect not may_edit_ann(product_role, ann => ann.extensions.push(extension("1")))
  bo = Account { number: 3, signed_up: today, terms, domain: none, payment: none }
  expect is_allowed(product_role, state => state.accounts.insert("bo", bo))
  expect not is_allowed(product_role, state => state.accounts.insert("bo", Account {
    ..bo,
    extensions: [extension("1")],
  }))

  at = each(0..3)
  expect may_edit_cy(sales_role, cy => { _ = cy.extensions.remove(at) })
  expect not may_edit_cy(product_role, cy => { _ = cy.extensions.remove(at) })
}

test "only sales can cut or restore a link" {
  role = each(product_role, sales_role)
  kind = each(LabelKind.all)
  expect is_allowed(role, state => { _ = state.cut_link("ann", kind, none, "", cut.by, cut.at) })
    == (role == sales_role)
  expect is_allowed(role, state => { _ = state.restore_link("cy", kind, none) })
    == (role == sales_role)
  expect not may_edit_ann(product_role, ann => ann.set_label(kind, none))
  expect not is_allowed(product_role, state => state.cuts.put(("ann", "payment"), cut))
  expect may_edit_added(role, "amex", row => { row.cut = cut }) == (role == sales_role)
  expect may_edit_added(role, "cash", row => { row.cut = none }) == (role == sales_role)
  born_cut = AddedLabel { number: 3, added: today, cut }
  expect not is_allowed(
    product_role,
    state => state.added_labels.put(("ann", "domain", "x"), born_cut),
  )
}
