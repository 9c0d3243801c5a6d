// Gives a service another name, in a plan or a calendar entry.
import ./plan { Booking, Plan, Service, Step }

pub data Renaming { from: Service, to: Service }

// Whether a list that had the old name now has the new one instead, once, and every other name as
// it was. Any other list has to be just as it was.
pub spec fn Renaming.made_services(self, now: [Service], was: [Service]) -> Bool {
  if not was.has(@from) { return now == was }
  now.count(service => service == @to) == 1
    and (every service: Service {
      now.has(service) == (service == @to or (service != @from and was.has(service)))
    })
    and now.filter(service => service != @to)
      == was.filter(service => service != @from and service != @to)
}

// Whether this is the plan that was there, with its steps' services renamed and nothing else.
pub spec fn Renaming.made_plan(self, now: Plan, was: Plan) -> Bool {
  now == Plan { ..was, steps: now.steps }
    and now.steps.size == was.steps.size
    and every at, step in now.steps {
      step == Step { ..was.steps[at], services: step.services }
        and @made_services(step.services, was.steps[at].services)
    }
}

pub spec fn Renaming.made_booking(self, now: Booking, was: Booking) -> Bool {
  now == Booking { ..was, services: now.services } and @made_services(now.services, was.services)
}

pub fn Renaming.plan(self, was: Plan) -> Plan {
  claim @made_plan(result, was)
  claim was.names(@from) or result == was

  Plan { ..was, steps: was.steps.map(step => Step { ..step, services: @services(step.services) }) }
}

pub fn Renaming.booking(self, was: Booking) -> Booking {
  claim @made_booking(result, was)

  Booking { ..was, services: @services(was.services) }
}

// If the new name would be listed twice, just the first is kept.
fn Renaming.services(self, was: [Service]) -> List<Service> {
  claim @made_services(result, was)

  if not was.has(@from) { return was }

  var renamed = List<Service>()
  for at, service in was {
    invariant renamed.count(name => name == @to)
      == if was[..at].has(@from) or was[..at].has(@to) { 1 } else { 0 }
    invariant every name: Service {
      name == @to or renamed.has(name) == (name != @from and was[..at].has(name))
    }

    invariant renamed.filter(name => name != @to)
      == was[..at].filter(name => name != @from and name != @to)

    if service == @from or service == @to {
      renamed.push_unique(@to)
    } else {
      renamed.push(service)
    }
  }

  renamed
}
