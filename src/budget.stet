// Limits the work, and so the memory, that one line may take.

pub type Budget { pub readonly steps_left: Int }
pub data OutOfSteps {}

pub fn Budget.new(max_steps: Int) -> Budget { Budget { steps_left: max_steps } }

pub fn Budget.spend_step(edit self) {
  if @steps_left <= 0 { fail OutOfSteps {} }
  @steps_left -= 1
}

// How many steps the current call has asked for, including one that was refused.
pub spec fn steps_asked() -> Int { Budget.spend_step.calls.size }

// Whether this is what the current call has left of its first budget.
pub spec fn Budget.is_left_of(self, first: Budget) -> Bool {
  @steps_left == first.steps_left - steps_asked() and steps_asked() <= max(first.steps_left, 0)
}

// Whether the current call has kept to its first budget. Either it ran out by asking for just one
// step too many, or this is what it has left.
pub spec fn Budget.is_kept(self, first: Budget, ran_out: Bool) -> Bool {
  if ran_out { steps_asked() == max(first.steps_left, 0) + 1 } else { @is_left_of(first) }
}
