// An assembly is all of the parts that were submitted under its name.
import ./parts { Name, Part, PartName }

pub data Member { name: PartName, part: Part }
pub data Assembly { name: Name, members: List<Member> }

pub fn Assembly.is_ready(self) -> Bool {
  // It's ready exactly when no copy of any of its parts is still to come.
  claim result
    == every member in @members { member.part.printing == 0 and member.part.waiting == 0 }

  @members.all(member => member.part.good == member.part.ordered)
}
