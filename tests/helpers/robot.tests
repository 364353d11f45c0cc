// A robot whose commands and replies a simulation can lose or delay.

import tiesheet { Action, Actions, Fault, Request }

pub port Robot {
  lay_sheet(stack: Str, layer: Int) within 5s -> laid
}

// It doesn't notice a repeated command, so each one that arrives lays another sheet.
pub shared type FakeRobot { pub sheets: List<(Text, Int)> = [] }

pub FakeRobot is Robot {
  fn lay_sheet(edit self, stack: Str, layer: Int) -> Robot.lay_sheet {
    @sheets.push((stack, layer))
    :laid
  }
}

with Robot = FakeRobot {}

fn lay_sheet(request: Request) fails Fault {
  if Robot.lay_sheet(request.stack, request.layer) is not :laid { fail :in_doubt("no reply") }
}

pub fn robot_actions() -> Actions {
  Actions { lay_sheet: Action { name: "lay", run: lay_sheet } }
}

pub fn has_sheet(stack: Str, layer: Int) -> Bool { Robot.sheets.has((stack, layer)) }
