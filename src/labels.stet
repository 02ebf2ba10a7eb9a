// Gives each group the list of outcomes that's labelled with its setting.

import ./grouping { Group }
import ./outcomes { Outcome }

// The outcomes of runs that were measured with this setting.
pub data Labelled { setting: Text, outcomes: List<Outcome> }

// Groups that share a setting take its lists in order.
pub spec fn list_for(lists: [Labelled], groups: [Group], at: Int) -> Labelled? {
  claim if result is some(list) {
    lists.has(list) and 0 <= at < groups.size and list.setting == groups[at].setting
  }

  group = try groups.get(at)
  turn = groups[..at].count(earlier => earlier.setting == group.setting)
  lists.filter(list => list.setting == group.setting).get(turn)
}

// Each group's outcomes, which are empty if it's left with no list.
pub spec fn in_plan_order(lists: [Labelled], groups: [Group]) -> [List<Outcome>] {
  range_list(0, groups.size).map(at => list_for(lists, groups, at)?.outcomes else [])
}
