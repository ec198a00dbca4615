// Cutting the link between an account and one of its labels, and restoring it.
part of state

// Parts an account from the label that's meant. Returns false unless it was given that label.
pub fn State.cut_link(
  edit self,
  id: Str,
  kind: LabelKind,
  named: Label?,
  reason: Reason,
  by: Str,
  at: Moment,
) -> Bool {
  claim if not result { identical(self, old self) }

  // A link that's cut already stays as it is, with its first reason.
  claim if (old @accounts).row(id) is not none
      and (old self).link_meant(id, kind, named) is some(link)
      and (old self).cut_of(id, link) is not none {
    result and identical(self, old self)
  }

  claim if (old self).has_each_label_once() {
    if (old self).link_meant(id, kind, named) is some(link) and (old self).was_given(id, link) {
      result
        and if (old self).holds(id, link) {
          @only_cut_status_differs(old self, id, link)
            and not @holds(id, link)
            and @cut_of(id, link) is some(cut)
            and cut == Cut { label: cut.label, reason, by, at }
        }
    } else {
      not result
    }
  }

  if not @accounts.has(id) { return false }
  link = @link_meant(id, kind, named) else return false
  if @cut_of(id, link) is not none { return true }
  @set_cut(id, link, Cut { label: link.label, reason, by, at })
}

// Gives an account back the label that's meant. Returns false unless that label stands cut.
pub fn State.restore_link(edit self, id: Str, kind: LabelKind, named: Label?) -> Bool {
  claim if not result { identical(self, old self) }
  claim if (old self).has_each_label_once() {
    if (old self).link_meant(id, kind, named) is some(link) and (old self).is_cut(id, link) {
      result
        and @only_cut_status_differs(old self, id, link)
        and @holds(id, link)
        and @cut_of(id, link) is none
    } else {
      not result
    }
  }

  link = @link_meant(id, kind, named) else return false
  @set_cut(id, link, none)
}

// A request that names no label means the sign-up's.
pub fn State.link_meant(self, id: Str, kind: LabelKind, named: Label?) -> Link? {
  claim if @has_each_label_once() {
    every link: Link { (result == link) == @means(id, kind, named, link) }
  }

  Link { kind, label: try (named else @sign_up_label(id, kind)) }
}

// Whether a request for this kind of label, which may or may not name one, is about `link`.
pub spec fn State.means(self, id: Str, kind: LabelKind, named: Label?, link: Link) -> Bool {
  link.kind == kind
    and if named is some(label) { link.label == label } else { @came_with_sign_up(id, link) }
}

pub spec fn State.is_cut(self, id: Str, link: Link) -> Bool {
  @was_given(id, link) and not @holds(id, link)
}
