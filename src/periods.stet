// The reporting periods.
import error
import server/store

pub type Period = Int where 1 <= it <= 10_000

// Whatever was saved before there were periods belongs to this one.
pub const first_period: Period = 1

pub type Periods { pub readonly current: Period = first_period }
pub Periods is store.Tables { may edit }

pub fn Periods.new() -> Periods { Periods {} }

// The period that a request is about, which is the current one unless it names another.
pub fn Periods.select(self, named: Period?) -> Period {
  claim fails == (named is some(period) and period > @current)
  claim if succeeds { result == (named else @current) }

  period = named else @current
  if period > @current {
    fail error.conflict("That period hasn't opened.", code: "wrong_period")
  }

  period
}
