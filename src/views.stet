// What callers are sent. These have their own types, so that a stored field isn't sent by accident.
import json { Json }
import time { Date }
import ./account { Extension, LabelKind }
import ./groups { Group, Member }
import ./state { State }
import ./trial { Status, Trial }

pub data TrialView is Json {
  status: Status,
  today: Date,
  started: Date,
  deadline: Date,
  days_allowed: Int,
  days_used: Int,
  days_left: Int,
}

pub fn trial_view(trial: Trial, today: Date) -> TrialView {
  TrialView {
    status: trial.status(today),
    today,
    started: trial.started,
    deadline: trial.deadline,
    days_allowed: trial.days_allowed,
    days_used: trial.active_days.size,
    days_left: trial.days_left(),
  }
}

// `accounts` is one page of the group's accounts, and `next` is where the following page starts.
pub data GroupView {
  trial: TrialView,
  active_days: List<Date>,
  size: Int,
  accounts: List<MemberView>,
  next: Int?,
}

pub GroupView is Json { writes_null = true }

pub type PageSize = Int where 1 <= it <= 200
pub const usual_page_size = 50

pub data MemberView {
  id: Text,
  signed_up: Date,
  domain: Text?,
  payment: Text?,
  labels: List<LabelView>,
  active_days: List<Date>,
  extensions: List<ExtensionView>,
  cuts: List<CutView>,
}

pub MemberView is Json { writes_null = true }

pub data LabelView { kind: LabelKind, label: Text, added: Date, cut: Bool, public: Bool }
pub LabelView is Json { kind as "link" }

pub data CutView { kind: LabelKind, label: Text, reason: Text, by: Text, at: Moment }
pub CutView is Json { kind as "link" }

// The page starts at the account whose number is `from`, so a cut between two pages skips nobody.
pub fn group_view(
  state: State,
  group: Group,
  today: Date,
  from: Int = 0,
  limit: PageSize = usual_page_size,
) -> GroupView {
  rest = group.members[group.members.partition_point(member => member.account.number < from)..]
  GroupView {
    trial: trial_view(group.trial, today),
    active_days: group.trial.active_days.keys().sorted(),
    size: group.members.size,
    accounts: rest.first_items(limit).map(member => member_view(state, group.trial, member)),
    next: rest.get(limit)?.account.number,
  }
}

fn member_view(state: State, trial: Trial, member: Member) -> MemberView {
  account = member.account
  labels = state.labels_of(member.id)
  MemberView {
    id: member.id,
    signed_up: account.signed_up,
    domain: account.domain,
    payment: account.payment,
    labels: labels.map(given => LabelView {
      kind: given.kind,
      label: given.label,
      added: given.added,
      cut: given.cut is not none,
      public: state.is_public(given.kind, given.label),
    }),
    active_days: account.active_days.sorted(),
    extensions: account.extensions.map(each => extension_view(each, trial.deadline_given_by(each))),
    cuts: labels.filter_map(given => {
      cut = try given.cut
      CutView { kind: given.kind, label: given.label, reason: cut.reason, by: cut.by, at: cut.at }
    }),
  }
}

pub data ExtensionView {
  id: Text,
  active_days: Int?,
  calendar_days: Int?,
  deadline: Date?,
  reason: Text,
  by: Text,
  at: Moment,
}

pub ExtensionView is Json { writes_null = true }

// `deadline` is the one that it gives, which for calendar days depends on its group.
pub fn extension_view(extension: Extension, deadline: Date?) -> ExtensionView {
  Extension { id, active_days, calendar_days, deadline: _, reason, by, at } = extension
  ExtensionView { id, active_days, calendar_days, deadline, reason, by, at }
}
