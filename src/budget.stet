// Limits the work, and so the memory, that one line may take.

pub type Budget { pub readonly steps_left: Int }
pub data OutOfSteps {}

pub fn Budget.new(max_steps: Int) -> Budget { Budget { steps_left: max_steps } }

pub fn Budget.spend_step(edit self) {
  if @steps_left <= 0 { fail OutOfSteps {} }
  @steps_left -= 1
}
