// What callers are sent. These have their own types, so that a stored field isn't sent by accident.
import json { Json }
import time { Date }
import ./trial { Status, Trial }

pub data TrialView is Json {
  status: Status,
  today: Date,
  started: Date,
  deadline: Date,
  days_allowed: Int,
  days_used: Int,
  days_left: Int,
}

pub fn trial_view(trial: Trial, today: Date) -> TrialView {
  TrialView {
    status: trial.status(today),
    today,
    started: trial.started,
    deadline: trial.deadline,
    days_allowed: trial.days_allowed,
    days_used: trial.active_days.size,
    days_left: trial.days_left(),
  }
}
