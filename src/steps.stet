// The steps that u takes back. A step is a key press that changed the setting.
import ./game { Folding }

// They form a frozen chain, and not a list, so that copying the app and adding a step cost the same
// however many there are.
pub data Steps { latest: Frozen<Step>? = none }
pub data Step { before: Folding, earlier: Steps }

// A key that changed the setting is one more step. Any other keeps the steps and the facing.
pub spec fn is_recorded(earlier: Steps, later: Steps, before: Folding, after: Folding) -> Bool {
  if after.setting == before.setting { return later == earlier and after == before }
  later.latest is some(step) and step.before == before and step.earlier == earlier
}

pub fn Steps.record(edit self, before: Folding, after: Folding) {
  if after.setting == before.setting { return }
  @latest = Frozen.of(Step { before, earlier: self })
}

// Forgets the latest step, and returns the folding from before it.
pub fn Steps.take_back(edit self) -> Folding? {
  step = try @latest
  self = copy step.earlier
  step.before
}
