// An assembly is all of the parts that were submitted under its name.
import ./parts { Name, Part, PartName }

pub data Member { name: PartName, part: Part }
pub data Assembly { name: Name, members: List<Member>, due: Moment? }

pub fn Assembly.is_ready(self) -> Bool {
  // It's ready exactly when no copy of any of its parts is still to come.
  claim result
    == every member in @members { member.part.printing == 0 and member.part.waiting == 0 }

  @members.all(member => member.part.good == member.part.ordered)
}

// Lower ranks come first. Assemblies that are due at the same moment share one, and the undated
// ones have the last.
pub fn Assembly.rank(self) -> Int { @due?.micros() else Int.max_value() }

// Having no date counts as later than any date.
pub spec fn is_no_later(due: Moment?, other: Moment?) -> Bool {
  limit = other else return true
  due is some(at) and at <= limit
}

// Returns the assemblies in the order that their first members come in.
pub fn by_assembly(members: [Member], due_of: fn(Name) -> Moment?) -> List<Assembly> {
  claim every member in members {
    any assembly in result { assembly.name == member.name.assembly }
  }

  claim every assembly in result {
    not assembly.members.is_empty()
      and assembly.members == members.filter(member => member.name.assembly == assembly.name)
  }

  members
    .group_by(member => member.name.assembly)
    .map((name, group) => Assembly { name, members: group, due: due_of(name) })
}
