// Searches are limited by a count of their steps, and not by the clock, so that a plan gives the
// same table on every computer. A step is about one comparison of two jobs.

pub data Budget { left: Int }

pub fn Budget.spend(edit self, steps: Int) { @left -= steps }

// Any steps that were overspent come out of the new ones.
pub fn Budget.add(edit self, steps: Int) { @left += steps }

pub fn Budget.is_spent(self) -> Bool { @left <= 0 }

// Gives `work` at most this many of the steps, and pays for those that it takes.
pub fn Budget.lend<T>(edit self, steps: Int, work: fn(edit Budget) -> T) -> T {
  lent = min(steps, @left)
  var part = Budget { left: lent }
  outcome = work(edit part)
  @spend(lent - part.left)
  outcome
}
