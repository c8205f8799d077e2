// When assemblies are due. `remove_part` drops a date along with its assembly's last part.
part of state

// Sets or replaces an assembly's date, or clears it if `due` is none.
pub fn State.set_due(edit self, name: Name, due: Moment?, now: Moment) {
  if not @has_assembly(name) { fail Rejection.missing("assembly") }
  at = due else return @dues.remove(name)
  if at <= now { fail Rejection.past("due date") }
  @dues.put(name, Due { at })
}

fn State.due_of(self, name: Name) -> Moment? { @dues.get(name)?.at }

// ## The terms that the claims are stated in

pub spec fn State.saved_due(self, name: Name) -> Moment? { @dues.row(name)?.at }
