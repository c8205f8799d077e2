// Assemblies aren't saved. Each is gathered from the parts that have its name.
part of state

pub fn State.assembly(self, name: Name) -> Assembly {
  claim succeeds == any key: PartKey { key.0 == name and @parts.row(key) is not none }
  claim if succeeds { result.name == name and @is_whole(result) }

  members =
    @parts.all().under(name).to_list().map(((key, part)) => Member { name: name_of(key), part })
  if members.is_empty() { fail Rejection.missing("assembly") }
  Assembly { name, members, due: @due_of(name) }
}

fn State.has_assembly(self, name: Name) -> Bool {
  claim result == any key: PartKey { key.0 == name and @parts.row(key) is not none }

  not @parts.all().under(name).limit(1).keys().is_empty()
}

// Returns them in order of their names.
pub fn State.assemblies(self) -> List<Assembly> {
  claim every assembly in result { @is_whole(assembly) }
  claim every assembly in result { assembly.is_ready() == @is_finished(assembly.name) } by {
    @ready_means_finished(assembly)
  }

  claim every key: PartKey {
    if @parts.row(key) is not none {
      any assembly in result { assembly.name == key.0 }
    }
  }

  members = @parts.all().to_list().map(((key, part)) => Member { name: name_of(key), part })
  prove every key: PartKey {
    if @parts.row(key) is not none {
      any member in members { key_of(member.name) == key }
    }
  }

  by_assembly(members, name => @due_of(name))
}

pub fn State.ready_assemblies(self) -> List<Assembly> {
  claim every name: Name {
    @is_finished(name) == any assembly in result { assembly.name == name }
  }

  @assemblies().filter(assembly => assembly.is_ready())
}

pub fn State.remove_assembly(edit self, name: Name) {
  claim keeps_designs(old self, self)
  claim if succeeds and (old self).is_balanced() { @is_balanced() }

  for member in @assembly(name).members { @remove_part(member.name) }
}

// ## The terms that the claims are stated in

// Whether the assembly holds every part that's saved under its name, as it is now, and no others,
// and has its saved date.
spec fn State.is_whole(self, assembly: Assembly) -> Bool {
  not assembly.members.is_empty()
    and assembly.due == @saved_due(assembly.name)
    and every member in assembly.members {
      member.name.assembly == assembly.name and @parts.row(key_of(member.name)) == member.part
    }
    and every key: PartKey {
      if key.0 == assembly.name and @parts.row(key) is not none {
        any member in assembly.members { key_of(member.name) == key }
      }
    }
}

// Whether some parts are saved under this name, and every copy of each is good.
spec fn State.is_finished(self, name: Name) -> Bool {
  (any key: PartKey { key.0 == name and @parts.row(key) is not none }) and every key: PartKey {
    if key.0 == name and @parts.row(key) is some(part) { part.good == part.ordered }
  }
}

// ## Lemmas

proof fn State.ready_means_finished(self, assembly: Assembly) {
  require @is_whole(assembly)
  claim assembly.is_ready() == @is_finished(assembly.name)
}
