// What follows for a group from the timings of its lights.
part of groups

proof fn finds_its_group(
  groups: [Group],
  timings: Timings,
  names: JunctionNames,
  group: Group,
  junction: JunctionId,
) {
  require shows(groups, timings, names), groups.has(group)
  claim group.has(junction) == (timings.get(junction)?.master == group.master)
  claim if group.has(junction) { timings[junction].cycle == group.cycle }
}

proof fn shows_its_master(groups: [Group], timings: Timings, names: JunctionNames, group: Group) {
  require shows(groups, timings, names), groups.has(group)
  require every _, timing in timings {
    timings.get(timing.master) is some(own) and own.master == timing.master and own.green_at == 0
  }

  claim any light in group.lights { light.junction == group.master and light.green_at == 0 }
}
