// An allowance of work. Fitting rectangles is NP-hard, so a search needs some point at which to
// give up. It's counted in steps and not in time, so that the same input gives the same layout.

pub type Effort { steps_left: Size }

pub fn Effort.new(steps: Size) -> Effort { Effort { steps_left: steps } }

// Returns false, and spends nothing, if there isn't enough left.
pub fn Effort.spend(edit self, steps: Size) -> Bool {
  if steps > @steps_left { return false }
  @steps_left -= steps
  true
}

// Lets one search have half of what's left, so that it can't starve those that follow.
pub fn Effort.lend_half<R>(edit self, search: fn(edit Effort) -> R) -> R {
  var loan = Effort(@steps_left / 2)
  @steps_left -= loan.steps_left
  outcome = search(edit loan)
  @steps_left += loan.steps_left
  outcome
}
