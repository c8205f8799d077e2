// When students will be there to unload the printers.
part of state

pub fn State.plan_visit(edit self, visit: Visit, now: Moment) {
  if visit.at <= now { fail Rejection.past("visit") }
  for key in @visits.all().through(now).keys() { @visits.remove(key) }

  key = (visit.at, visit.student)
  if @visits.size() >= max_visits and not @visits.has(key) { fail Rejection.full }
  @visits.put(key, Planned {})
}

pub fn State.cancel_visit(edit self, visit: Visit) {
  key = (visit.at, visit.student)
  if not @visits.has(key) { fail Rejection.missing("visit of yours") }
  @visits.remove(key)
}

// Returns them earliest first.
pub fn State.visits_after(self, now: Moment) -> List<Visit> {
  @visits.all().after(now).keys().map(((at, student)) => Visit { at, student })
}

// Returns them earliest first, with visits at the same moment as one.
pub fn State.visit_times_after(self, now: Moment) -> List<Moment> {
  var times = @visits_after(now).map(visit => visit.at)
  times.dedup()
  times
}

fn State.next_visit(self, now: Moment) -> Moment? {
  claim if result is some(next) {
    next > now and any key: (Moment, Name) { @visits.row(key) is not none and key.0 == next }
  }

  claim every key: (Moment, Name) {
    if @visits.row(key) is not none and key.0 > now { result is some(next) and next <= key.0 }
  }

  @visits.all().after(now).keys().map(key => key.0).min()
}
