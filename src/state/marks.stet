// Which domains and payment methods sales have marked as public.
part of state

pub data Marking { by: Text, at: Moment }

// Who marked this label as public and when, or none if it isn't public.
pub spec fn State.marking(self, kind: LabelKind, label: Str) -> Marking? {
  match kind {
    :domain => @public_domains.row(label)
    :payment => @public_payments.row(label)
  }
}

pub fn State.markings(self, kind: LabelKind) -> read store.Table<Text, Marking> {
  match kind {
    :domain => @public_domains
    :payment => @public_payments
  }
}

pub fn State.is_public(self, kind: LabelKind, label: Str) -> Bool {
  match kind {
    :domain => @public_domains.has(label)
    :payment => @public_payments.has(label)
  }
}

// A label that's public already keeps its first marking.
pub fn State.mark_public(edit self, kind: LabelKind, label: Str, marking: Marking) {
  claim @marking(kind, label) == ((old self).marking(kind, label) else marking)
  claim @only_marking_differs(old self, kind, label)

  if @is_public(kind, label) { return }
  match kind {
    :domain => @public_domains.insert(label, marking)
    :payment => @public_payments.insert(label, marking)
  }
}

// Returns false if the label isn't public.
pub fn State.unmark_public(edit self, kind: LabelKind, label: Str) -> Bool {
  claim result == ((old self).marking(kind, label) is not none)
  claim @marking(kind, label) is none
  claim @only_marking_differs(old self, kind, label)

  if not @is_public(kind, label) { return false }
  match kind {
    :domain => @public_domains.remove(label)
    :payment => @public_payments.remove(label)
  }

  true
}

pub spec fn State.only_marking_differs(self, was: State, kind: LabelKind, label: Str) -> Bool {
  identical(@accounts, was.accounts)
    and identical(@cuts, was.cuts)
    and identical(@added_labels, was.added_labels)
    and match kind {
      :domain => {
        @public_domains.differs_only_at(was.public_domains, label)
          and identical(@public_payments, was.public_payments)
      }
      :payment => {
        @public_payments.differs_only_at(was.public_payments, label)
          and identical(@public_domains, was.public_domains)
      }
    }
}
