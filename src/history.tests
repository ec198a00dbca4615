// The proof covers only runs that return. This shows that one with every kind of write does, and
// ends with a cut that stands, so that the trials are compared.
const first = Date { year: 2027, month: 3, day: 1 }
const second = Date { year: 2027, month: 3, day: 2 }
const terms = Terms { active_days: 3, calendar_days: 10 }

test "a history with every kind of write runs to its end" {
  at = Moment.epoch()
  extension = Extension { id: "1", active_days: 5, deadline: none, reason: "", by: "sam", at }
  history: List<Write> = [
    :sign_up("ann", "acme", "visa", terms, first),
    :sign_up("bo", "acme", "amex", terms, second),
    :add_labels("bo", "bolt", "cash", second),
    :grant_extension("ann", extension),
    :grant_extension("bo", Extension { ..extension, id: "2" }),
    :grant_extension("bo", Extension { ..extension, id: "3", active_days: none, calendar_days: 7 }),
    :cut_link("bo", :domain, none, "", "sam", at),
    :record_use("ann", first, second),
    :record_use("bo", first, second),
    :restore_link("bo", :domain, none),
    :mark_public(:domain, "acme", Marking { by: "sam", at }),
    :mark_public(:payment, "visa", Marking { by: "sam", at }),
    :mark_public(:payment, "amex", Marking { by: "sam", at }),
    :cut_link("bo", :domain, none, "", "sam", at),
    :unmark_public(:domain, "acme"),
    :unmark_public(:payment, "visa"),
    // Only the mark keeps Cy from joining the sides.
    :sign_up("cy", "acme", "amex", terms, second),
    :withdraw_extension("bo", "2"),
    :add_labels("ann", none, "cash", second),
    :cut_link("bo", :payment, "cash", "", "sam", at),
    :restore_link("bo", :payment, "cash"),
    :cut_link("bo", :payment, "cash", "", "sam", at),
    :add_labels("bo", "acme", "cash", second),
  ]

  var state = State()
  for write in history { _ = apply(edit state, write) }
  link = each(Link { kind: :domain, label: "acme" }, Link { kind: :payment, label: "cash" })
  expect state.cut_of("bo", link) is not none
  expect groups.group_of(state, "ann")?.trial.days_allowed == 8
  expect groups.group_of(state, "bo")?.trial.days_allowed == 3
  expect cut_leaves_no_trace(history, "bo", link, each("ann", "bo", "nobody"))
}

test "a history with a late label runs to its end, with the label held" {
  history: List<Write> = [
    :sign_up("ann", "acme", "visa", terms, first),
    :sign_up("bo", "bolt", none, terms, second),
    :record_use("bo", second, second),
    :add_labels("bo", none, "visa", second),
  ]

  var state = State()
  for write in history { expect apply(edit state, write) }
  expect state.links_of("bo").has(Link { kind: :payment, label: "visa" })
  expect with_label(history[1], "bo", :payment, "visa")
    == :sign_up("bo", "bolt", "visa", terms, second)
  expect late_label_links_alike(history, "bo", :payment, "visa", each("ann", "bo", "nobody"))
}
