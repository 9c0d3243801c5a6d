// Gives a service another name, in a plan or a calendar entry.
import ./plan { Booking, Plan, Service, Step }

pub data Renaming { from: Service, to: Service }

pub fn Renaming.plan(self, was: Plan) -> Plan {
  Plan { ..was, steps: was.steps.map(step => Step { ..step, services: @services(step.services) }) }
}

pub fn Renaming.booking(self, was: Booking) -> Booking {
  Booking { ..was, services: @services(was.services) }
}

// If the new name would be listed twice, just the first is kept.
fn Renaming.services(self, was: [Service]) -> List<Service> {
  if not was.has(@from) { return was }

  var renamed = List<Service>()
  for service in was {
    if service == @from or service == @to {
      renamed.push_unique(@to)
    } else {
      renamed.push(service)
    }
  }

  renamed
}
