// Why people left the company from a scope. This reads each record's end and not the ledger, and
// takes no notice of which reasons are ticked.
import ./calendar { Period }
import ./person { Person, Reason }
import ./rate { Rate, yearly_rate }
import ./scope { Scope }

pub data Exits { reason: Reason, count: Int, rate: Rate? }

pub fn by_reason(scope: Scope, people: [Person], period: Period, person_days: Int) -> List<Exits> {
  Reason.all.map(reason => {
    count = people.count(it => it.reason_for_leaving == reason and leaves(scope, it, period))
    Exits { reason, count, rate: yearly_rate(count, person_days) }
  })
}

fn leaves(scope: Scope, person: Person, period: Period) -> Bool {
  person.latest().until is some(day) and period.has(day) and scope.counts(person, day - 1)
}
