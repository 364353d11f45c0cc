// How far the actions have got for one layer.

import ./firing { Doubt }

pub type Status = waiting | in_doubt(Doubt, Text) | done

pub data Progress {
  // There's one for each action, in the order that they fire.
  statuses: List<Status>,
  // Whether the magazine has been found empty for the layer. A paused robot won't say so again.
  owes_alerts: Bool = false,
}

pub fn Progress.fresh(actions: Size) -> Progress {
  Progress { statuses: List.filled(actions, Status.waiting) }
}

pub fn Progress.reset(edit self) {
  claim @is_fresh() and @statuses.size == old @statuses.size

  for edit status in @statuses { status = :waiting }
  @owes_alerts = false
}

// Whether nothing has happened for the layer.
pub fn Progress.is_fresh(self) -> Bool {
  claim result == (not @owes_alerts and every status in @statuses { status is :waiting })

  not @owes_alerts and @statuses.all(status => status is :waiting)
}

// Whether, up to `lay_sheet`, an action has got somewhere only if all those before it have
// succeeded. So at most one of them is in doubt.
pub spec fn Progress.is_in_order(self, lay_index: Int) -> Bool {
  every index, status in @statuses {
    index > lay_index
      or status is :waiting
      or every earlier in 0..index { @statuses[earlier] is :done }
  }
}

// Whether each doubt has one of the numbers that have been given out, and no other has the same.
pub spec fn Progress.has_numbered_doubts(self, doubts: Int) -> Bool {
  every index, status in @statuses {
    if status is :in_doubt(doubt, _) {
      1 <= Int(doubt) <= doubts
        and every other in 0..index { not @statuses[other].has_doubt(doubt) }
    }
  }
}

pub spec fn Status.has_doubt(self, doubt: Doubt) -> Bool {
  self is :in_doubt(own, _) and own == doubt
}
