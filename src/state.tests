// These tests break each rule in `State.rules` on purpose. The routes never do, so nothing else
// would notice if a rule were weakened.
import ./access { product_role }
import ./account { Extension }

const today = Date { year: 2027, month: 3, day: 1 }
const tomorrow = Date { year: 2027, month: 3, day: 2 }
const terms = Terms { active_days: 3, calendar_days: 10 }

// Returns whether the rules allow this edit to a State in which Ann has signed up and used a day.
fn is_allowed(role: Int, make_edit: fn(edit State)) -> Bool {
  var before = State {}
  _ = before.sign_up("ann", "acme", "card", terms, today)
  _ = before.accounts.update("ann", ann => ann.record_use(today, today))
  var after = copy before, tx = saved_state.fake_tx("", Moment.epoch(), role: role)
  make_edit(edit after)
  saved_state.run_rules(before, after, edit tx)
  tx.broken_rule is none
}

fn may_edit_ann(role: Int, make_edit: fn(edit Account)) -> Bool {
  is_allowed(role, state => { _ = state.accounts.update("ann", make_edit) })
}

test "a sign-up is never removed or started again" {
  expect is_allowed(sales_role, state => { _ = state.sign_up("bo", none, none, terms, today) })
  expect not is_allowed(sales_role, state => state.accounts.remove("ann"))
  expect not may_edit_ann(sales_role, ann => { ann.signed_up = tomorrow })
  expect not may_edit_ann(sales_role, ann => { ann.number = 2 })
  expect not may_edit_ann(sales_role, ann => { ann.terms = Terms { ..terms, active_days: 4 } })
}

test "a day of use is never forgotten" {
  expect may_edit_ann(sales_role, ann => ann.active_days.push(tomorrow))
  expect not may_edit_ann(sales_role, ann => { ann.active_days = [tomorrow] })
}

test "only sales can say which domains are public" {
  marking = Marking { by: "sam", at: Moment.epoch() }
  expect is_allowed(sales_role, state => state.public_domains.put("mail", marking))
  expect not is_allowed(product_role, state => state.public_domains.put("mail", marking))
}

test "only sales can grant an extension" {
  extension = Extension {
    id: "1",
    active_days: 5,
    deadline: none,
    reason: "",
    by: "sam",
    at: Moment.epoch(),
  }

  expect may_edit_ann(sales_role, ann => ann.extensions.push(extension))
  expect not may_edit_ann(product_role, ann => ann.extensions.push(extension))
  bo = Account { number: 2, signed_up: today, terms, domain: none, payment: none }
  expect is_allowed(product_role, state => state.accounts.insert("bo", bo))
  expect not is_allowed(product_role, state => state.accounts.insert("bo", Account {
    ..bo,
    extensions: [extension],
  }))
}

test "only sales can cut a link" {
  cut = Cut { label: "card", reason: "", by: "sam", at: Moment.epoch() }
  expect is_allowed(sales_role, state => {
    _ = state.cut_link("ann", :payment, "", cut.by, cut.at)
  })

  expect not may_edit_ann(product_role, ann => ann.set_label(each(LabelKind.all), none))
  expect not is_allowed(product_role, state => state.cuts.put(("ann", "payment"), cut))
}
