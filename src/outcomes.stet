// Code that meets a conflict fails with it. The tables that workers share can't hold a failure, so
// they hold an Outcome, and this is the only place that turns one into the other.
import ./overlays { Conflict }

pub type Outcome<T> = clean(T) | conflict(Conflict)

pub fn of<T: Owned>(work: fn() -> T fails Conflict) -> Outcome<T> {
  value = work() catch conflict { return :conflict(conflict) }
  :clean(value)
}

pub fn Outcome.or_fail(take self) -> T {
  match take self {
    :clean(value) => value
    :conflict(conflict) => fail conflict
  }
}
