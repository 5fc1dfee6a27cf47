// Lemmas for `Components.overlapping`.
part of components

spec fn Components.passes_flag_up(self, flags: [Bool], part: Int) -> Bool {
  0 <= part < @list.size == flags.size
    and if flags[part] {
      every assembly in @list[part].assemblies { flags[assembly] }
    }
}

proof fn Components.flag_reaches(self, flags: [Bool], part: Int, whole: Int) {
  require flags.size == @list.size, 0 <= part < flags.size, 0 <= whole < flags.size
  require every each in 0..flags.size { @passes_flag_up(flags, each) }
  claim if flags[part] and @is_within(part, whole) { flags[whole] }
  decreases part

  if @list[part].assemblies.first_where(assembly => @is_within(assembly, whole)) is some(assembly) {
    @flag_reaches(flags, assembly, whole)
  }
}

proof fn Components.within_assembly_too(self, part: Int, whole: Int, assembly: Size) {
  require 0 <= whole < @list.size, @list[whole].assemblies.has(assembly), @is_within(part, whole)
  claim @is_within(part, assembly)
  decreases part

  if @list[part].assemblies.first_where(next => @is_within(next, whole)) is some(next) {
    @within_assembly_too(next, whole, assembly)
  }
}

proof fn Components.assembly_overlaps_too(self, whole: Int, assembly: Size, others: [Size]) {
  require 0 <= whole < @list.size, @list[whole].assemblies.has(assembly), @overlaps(whole, others)
  claim @overlaps(assembly, others)

  prove every part in 0..@list.size {
    if @is_within(part, whole) { @is_within(part, assembly) }
  } by {
    @within_assembly_too(part, whole, assembly)
  }
}
