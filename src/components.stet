// The ride's components, and which are inside which. An assembly is a component that has others
// inside it, and a component may belong to several. Each is known by its position in the list.
part proofs/components

pub data Component { name: Text, assemblies: List<Size> }

// An assembly comes before the components inside it, so there's no circle, and one pass over the
// list follows any depth of nesting.
pub data Components { list: List<Component> }
  where every at, component in list {
    every assembly in component.assemblies { assembly < at }
  }

// Whether `part` is `whole`, or is inside it at any depth.
pub spec fn Components.is_within(self, part: Int, whole: Int) -> Bool {
  decreases part

  0 <= part < @list.size
    and (part == whole or any assembly in @list[part].assemblies { @is_within(assembly, whole) })
}

pub spec fn Components.is_within_any(self, part: Int, wholes: [Size]) -> Bool {
  any whole in wholes { @is_within(part, whole) }
}

// Whether `whole` is, or has inside it, something that's within one of `others`.
pub spec fn Components.overlaps(self, whole: Int, others: [Size]) -> Bool {
  any part in 0..@list.size { @is_within(part, whole) and @is_within_any(part, others) }
}

// Returns a flag for each component, which is set for `wholes` and all that's inside them.
pub fn Components.within(self, wholes: [Size]) -> List<Bool> {
  claim result.size == @list.size
  claim every part in 0..result.size { result[part] == @is_within_any(part, wholes) }

  named = Set.of(wholes)
  var is_inside = List<Bool>()
  for at, component in @list {
    is_inside.push(named.has(at) or component.assemblies.any(assembly => is_inside[assembly]))
  }

  is_inside
}

// Returns a flag for each component, which is set if work on it may disturb one of `wholes`: for
// those, for all that's inside them, and for every assembly that holds any of that.
pub fn Components.overlapping(self, wholes: [Size]) -> List<Bool> {
  claim result.size == @list.size
  claim every whole in 0..result.size { result[whole] == @overlaps(whole, wholes) }

  var flags = @within(wholes)

  for at in reverse 0..@list.size {
    invariant every part in 0..flags.size {
      if @is_within_any(part, wholes) { flags[part] }
    }

    invariant every whole in 0..flags.size {
      if flags[whole] { @overlaps(whole, wholes) }
    }

    // Flags only pass to earlier components, so those that are done stay done.
    invariant every part in at..flags.size { @passes_flag_up(flags, part) }

    if flags[at] {
      prove every assembly in @list[at].assemblies { @overlaps(assembly, wholes) } by {
        @assembly_overlaps_too(at, assembly, wholes)
      }

      set_all(edit flags, @list[at].assemblies)
    }
  }

  prove every whole in 0..flags.size {
    every part in 0..flags.size {
      if flags[part] and @is_within(part, whole) { flags[whole] }
    }
  } by {
    @flag_reaches(flags, part, whole)
  }

  flags
}

fn set_all(edit flags: [Bool], positions: [Size]) {
  claim flags.size == (old flags).size
  claim every at in 0..flags.size { flags[at] == ((old flags)[at] or positions.has(at)) }

  for position in positions { flags[position] = true }
}
