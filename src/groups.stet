// A plan's timings as people are shown them: each group, with its master and its lights.
part proofs/groups

import json { Json }
import ./forest { lag }
import ./mismatches { links_to_drop }
import ./network { Cycle, JunctionId, Link }
import ./walks { joins }
import ./waves { Timings, Waves, is_chosen_since, masters_change_nothing }

pub data Light is Json { junction: JunctionId, name: Text, green_at: Int }
pub data Group is Json { master: JunctionId, cycle: Cycle, lights: List<Light> }

pub type JunctionNames = Map<JunctionId, Text>

pub spec fn Group.has(self, junction: JunctionId) -> Bool {
  any light in @lights { light.junction == junction }
}

// How long after `a` turns green `b` next does.
pub spec fn Group.wait(self, a: Light, b: Light) -> Int {
  (b.green_at - a.green_at).floor_mod(@cycle)
}

pub fn groups_of(waves: Waves, chosen: [JunctionId], names: JunctionNames) -> List<Group> {
  claim shows(result, waves.timings(chosen), names)

  // Each of the plan's junctions is shown just once, and no other is.
  claim every junction: JunctionId {
    waves.network.cycles.has(junction) == any group in result { group.has(junction) }
  }

  claim every a, first in result {
    every b, second in result {
      every light in first.lights { a == b or not second.has(light.junction) }
    }
  }

  // Exactly one of a group's lights is its master, and the group's times count from that one.
  claim every group in result {
    group.lights.all_distinct(light => light.junction)
      and any light in group.lights { light.junction == group.master and light.green_at == 0 }
  } by {
    shows_its_master(result, waves.timings(chosen), names, group)
  }

  // Linked junctions are in one group, which has their cycle, and links lead from a group's master
  // to each of its lights.
  claim every link in waves.network.links {
    every group in result {
      if group.has(link.from) or group.has(link.to) {
        group.cycle == link.cycle
          and (link.is_dropped or group.has(link.from) and group.has(link.to))
      }
    }
  } by {
    finds_its_group(result, waves.timings(chosen), names, group, link.from)
    finds_its_group(result, waves.timings(chosen), names, group, link.to)
  }

  claim every group in result {
    every light in group.lights {
      spec seconds = lag(waves.forest.places, group.master, light.junction)
      joins(waves.forest.followed, 0, group.master, light.junction, seconds)
    }
  }

  // The latest choice takes effect.
  claim every group in result {
    if chosen.last() is some(latest) and group.has(latest) { group.master == latest }
  }

  // A choice only gives way to a later one in its own group.
  claim every group in result {
    every at, choice in chosen {
      if group.has(choice) { is_chosen_since(chosen, at, group.master) }
    }
  }

  gather(waves.timings(chosen), names)
}

// The groups have each timing, under its master and with its junction's name, and nothing else.
pub spec fn shows(groups: [Group], timings: Timings, names: JunctionNames) -> Bool {
  every group in groups { group.is_part_of(timings, names) }
    and every junction, timing in timings {
      any group in groups { group.master == timing.master and group.has(junction) }
    }
    and groups.all_distinct(group => group.master)
}

pub spec fn Group.is_part_of(self, timings: Timings, names: JunctionNames) -> Bool {
  not @lights.is_empty()
    and @lights.all_distinct(light => light.junction)
    and every light in @lights {
      timings.get(light.junction) is some(timing)
        and timing.master == @master
        and timing.cycle == @cycle
        and timing.green_at == light.green_at
        and names.get(light.junction) == light.name
    }
}

fn gather(timings: Timings, names: JunctionNames) -> List<Group> {
  proved require every _, timing in timings { timings.get(timing.master)?.cycle == timing.cycle }
  claim shows(result, timings, names)

  var groups = Map<JunctionId, Group>()
  for junction, timing in timings {
    invariant every master, group in groups {
      group.master == master and group.is_part_of(timings, names)
    }

    invariant every _, group in groups {
      every light in group.lights { not _rest.has(light.junction) }
    }

    invariant every done, its in timings {
      _rest.has(done) or groups.get(its.master) is some(group) and group.has(done)
    }

    edit group = groups.get_or_insert(timing.master, Group {
      master: timing.master,
      cycle: timing.cycle,
      lights: [],
    })

    group.lights.push(Light { junction, name: names[junction], green_at: timing.green_at })
  }

  groups.values()
}

pub spec fn has_every_name(waves: Waves, names: JunctionNames) -> Bool {
  every junction, _ in waves.network.cycles { names.has(junction) }
}

// Whichever masters are chosen, two lights of a group are shown together, and as far apart.
pub proof fn masters_move_no_light(
  waves: Waves,
  one: [JunctionId],
  other: [JunctionId],
  names: JunctionNames,
  before: Group,
  after: Group,
  a: Light,
  b: Light,
  a_after: Light,
) {
  require has_every_name(waves, names)
  require before.lights.has(a), before.lights.has(b)
  require after.lights.has(a_after), a_after.junction == a.junction

  claim if groups_of(waves, one, names).has(before) and groups_of(waves, other, names).has(after) {
    after.cycle == before.cycle and after.has(b.junction) and every b_after in after.lights {
      if b_after.junction == b.junction { after.wait(a_after, b_after) == before.wait(a, b) }
    }
  } by {
    masters_change_nothing(waves, one, other, a.junction, b.junction)
  }
}

// The lights that are shown keep the offset of every link that stays.
pub proof fn lights_keep_offsets(
  waves: Waves,
  chosen: [JunctionId],
  names: JunctionNames,
  link: Link,
  group: Group,
  from: Light,
  to: Light,
) {
  require has_every_name(waves, names)
  require waves.network.links.has(link), not link.is_dropped
  require group.lights.has(from), from.junction == link.from
  require group.lights.has(to), to.junction == link.to

  claim if groups_of(waves, chosen, names).has(group)
      and links_to_drop(waves) returns extra
      and not extra.has(link) {
    group.wait(from, to) == link.offset.floor_mod(link.cycle)
  } by {
    mismatches.timings_keep_offsets(waves, chosen, link)
  }
}
