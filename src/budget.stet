// A limit on the work that a search may do, in steps of some ten nanoseconds each.
must only panic explicitly

pub type Budget { steps_left: Size }
pub data OverBudget {}

pub fn Budget.new(steps: Size) -> Budget { Budget { steps_left: steps } }

pub inline fn Budget.spend(edit self, steps: Size) {
  if steps > @steps_left { fail OverBudget {} }
  @steps_left -= steps
}
