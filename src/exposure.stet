// The most risk that a department carries on any one day.
import ./days { Day, Span }
import ./waiver { Risk }

// One waiver's risk, and the days on which it's carried.
pub data CarriedRisk { risk: Risk, days: Span }

// `day` is the first on which the exposure is this high.
pub data Peak { risk: Int, day: Day }

pub spec fn exposure_on(risks: [CarriedRisk], day: Int) -> Int {
  claim result >= 0

  risks.sum(carried => if carried.days.first <= day <= carried.days.last {
    carried.risk
  } else {
    0
  })
}

// The exposure moves by `amount` as `day` begins.
data Change { day: Int, amount: Int }

spec fn level_on(changes: [Change], day: Int) -> Int {
  changes.sum(change => if change.day <= day { change.amount } else { 0 })
}

fn changes_of(risks: [CarriedRisk]) -> List<Change> {
  claim every day: Day { level_on(result, day) == exposure_on(risks, day) }
  claim result.sum(change => change.amount) == 0
  claim every i in 0..result.size {
    every j in i..result.size { result[i].day <= result[j].day }
  }

  var changes = List<Change>()
  for carried in risks {
    changes.push(Change { day: carried.days.first, amount: carried.risk })
    changes.push(Change { day: carried.days.last + 1, amount: -carried.risk })
  }

  changes.sorted_by(change => change.day)
}

// The level on a day is the sum of the changes that have happened by then.
proof fn level_between(changes: [Change], at: Int, day: Int) {
  require 0 <= at <= changes.size
  require every i in 0..at { changes[i].day <= day }
  require every i in at..changes.size { changes[i].day > day }
  claim level_on(changes, day) == changes[..at].sum(change => change.amount)
}

pub fn peak(window: Span, risks: [CarriedRisk]) -> Peak {
  claim every day: Day {
    if window.has(day) { exposure_on(risks, day) <= result.risk }
  }

  claim window.has(result.day) and exposure_on(risks, result.day) == result.risk
  claim every day: Day {
    if window.first <= day < result.day { exposure_on(risks, day) < result.risk }
  }

  changes = changes_of(risks)
  var best = Peak { risk: 0, day: window.first }, total = 0, since: Int = window.first
  for at, change in changes {
    // `total` is the exposure from the day `since` until the next change.
    invariant total == changes[..at].sum(done => done.amount)
    invariant window.first <= since and every i in 0..at { changes[i].day <= since }
    invariant window.has(best.day) and 0 <= best.risk <= exposure_on(risks, best.day)
    invariant every day: Day {
      if window.has(day) and day < since { exposure_on(risks, day) <= best.risk }
    }

    if change.day > since {
      prove every day: Day {
        if since <= day < change.day { exposure_on(risks, day) == total }
      } by {
        level_between(changes, at, day)
      }

      if since <= window.last and total > best.risk { best = Peak { risk: total, day: since } }
      since = change.day
    }

    total += change.amount
  }

  best
}
