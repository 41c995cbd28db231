// What the wrappers on a stage agree on. This module has the rules, and uses no ports.
import json { Json }
import time
import ./names { Name }

pub type Recorders = List<Name> where it.size > 0, "needs at least one recorder"

pub data Setup {
  required: Recorders,
  // How long after a take opens a recorder may start, and still have made the roll.
  window: time.Milliseconds,
}

pub type Stage {
  pub readonly setup: Setup,
  // The shot that the next take will belong to.
  pub readonly shot: Name,
}

pub Stage is Json { is_saved = true }

pub fn Stage.new(setup: Setup, shot: Name) -> Stage { Stage { setup, shot } }

pub fn Stage.set_up(edit self, setup: Setup) { @setup = setup }

pub fn Stage.name_shot(edit self, shot: Name) { @shot = shot }
