// Shares the waivers' risk out among the departments.
part proofs/departments

import ./days { Day, Span }
import ./exposure { CarriedRisk, Peak, exposure_on }
import ./meaning
import ./register
import ./state { Department, State, SystemId }

// Returns every department's peak, in the order of their names. A waiver counts once toward each
// department whose systems it names, even while it's suspended.
pub fn peaks(state: State, window: Span) -> List<(Department, Peak)> {
  claim every (department, peak) in result { meaning.is_peak(state, department, window, peak) }
  claim every id: SystemId {
    if state.systems.row(id) is some(system) {
      any pair in result { pair.0 == system.department }
    }
  }

  owners = owners_of(state)
  risks = risks_of(state, owners, window)
  Set.of(owners.values()).keys().sorted().map(department => {
    (department, exposure.peak(window, risks.get(department) else []))
  })
}

fn owners_of(state: State) -> Map<SystemId, Department> {
  claim every id: SystemId { result.get(id) == state.systems.row(id)?.department }

  var owners = Map<SystemId, Department>()
  for row in state.systems.all() {
    invariant every id: SystemId {
      owners.get(id)
        == if _rest.rows_left().has(id) { none } else { state.systems.row(id)?.department }
    }

    owners[row.key()] = row.value().department
  }

  owners
}

type RisksByDepartment = Map<Department, List<CarriedRisk>>

spec fn total_on(risks: RisksByDepartment, department: Department, day: Int) -> Int {
  if risks.get(department) is some(own) { exposure_on(own, day) } else { 0 }
}

fn risks_of(state: State, owners: Map<SystemId, Department>, window: Span) -> RisksByDepartment {
  proved require every id: SystemId { owners.get(id) == state.systems.row(id)?.department }
  claim every department: Department {
    every day: Day {
      if window.has(day) {
        total_on(result, department, day) == meaning.exposure_of(state, department, day)
      }
    }
  }

  var risks: RisksByDepartment = Map()
  ids = register.waivers_from(state, window.first)
  for at, id in ids {
    invariant every department: Department {
      every day: Day {
        if window.has(day) {
          total_on(risks, department, day)
            == ids[..at].sum(done => meaning.risk_of(state, done, department, day))
        }
      }
    }

    add_risk(edit risks, state, owners, window, id)
  }

  prove every department: Department {
    every day: Day {
      if window.has(day) {
        ids.sum(id => meaning.risk_of(state, id, department, day))
          == meaning.exposure_of(state, department, day)
      }
    }
  } by {
    others_add_nothing(
      ids,
      state.waivers.contents().keys(),
      id => meaning.risk_of(state, id, department, day),
    )
  }

  risks
}

fn add_risk(
  edit risks: RisksByDepartment,
  state: State,
  owners: Map<SystemId, Department>,
  window: Span,
  id: Str,
) {
  proved require every system: SystemId {
    owners.get(system) == state.systems.row(system)?.department
  }

  claim every department: Department {
    every day: Day {
      if window.has(day) {
        total_on(risks, department, day)
          == total_on(old risks, department, day) + meaning.risk_of(state, id, department, day)
      }
    }
  }

  waiver = state.waivers.get(id) else panic("a waiver is never removed")
  days = waiver.waived_days()?.overlap(window) else return
  exposed =
    waiver.terms.systems.map(system => owners.get(system) else panic("nothing leaves the catalog"))
  add_to_each(edit risks, Set.of(exposed), CarriedRisk { risk: waiver.terms.risk, days })
}

fn add_to_each(edit risks: RisksByDepartment, exposed: Set<Department>, carried: CarriedRisk) {
  claim every department: Department {
    every day: Day {
      total_on(risks, department, day)
        == total_on(old risks, department, day)
          + if exposed.has(department) and carried.days.has(day) { carried.risk } else { 0 }
    }
  }

  for department in exposed {
    invariant every each: Department {
      every day: Day {
        total_on(risks, each, day)
          == total_on(old risks, each, day)
            + if exposed.has(each) and not _rest.has(each) and carried.days.has(day) {
              carried.risk
            } else {
              0
            }
      }
    }

    risks.get_or_insert(department, []).push(carried)
  }
}
