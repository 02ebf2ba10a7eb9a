// Gives each group the list of outcomes that's labelled with its setting.

import ./estimate_errors { EstimateError }
import ./grouping { Group }
import ./outcomes { Outcome }

// The outcomes of runs that were measured with this setting.
pub data Labelled { setting: Text, outcomes: List<Outcome> }

// Groups that share a setting take its lists in order.
pub spec fn list_for(lists: [Labelled], groups: [Group], at: Int) -> Labelled? {
  claim if result is some(list) {
    lists.has(list) and 0 <= at < groups.size and list.setting == groups[at].setting
  }

  group = try groups.get(at)
  with_label(lists, group.setting).get(count_with(groups[..at], group.setting))
}

spec fn with_label(lists: [Labelled], setting: Str) -> [Labelled] {
  lists.filter(list => list.setting == setting)
}

spec fn count_with(groups: [Group], setting: Str) -> Int {
  groups.count(group => group.setting == setting)
}

// Each group's outcomes, which are empty if it's left with no list.
pub spec fn in_plan_order(lists: [Labelled], groups: [Group]) -> [[Outcome]] {
  range_list(0, groups.size).map(at => outcomes_for(lists, groups, at))
}

spec fn outcomes_for(lists: [Labelled], groups: [Group], at: Int) -> [Outcome] {
  if list_for(lists, groups, at) is some(list) { list.outcomes } else { [] }
}

pub spec fn have_lists(lists: [Labelled], groups: [Group], end: Int) -> Bool {
  every at in 0..end { list_for(lists, groups, at) is not none }
}

pub spec fn is_first_without(lists: [Labelled], groups: [Group], group: Int) -> Bool {
  group < groups.size
    and have_lists(lists, groups, group)
    and list_for(lists, groups, group) is none
}

// Each group's outcomes, in the order of the groups.
pub fn assign(lists: [Labelled], groups: [Group]) -> List<[Outcome]> fails EstimateError {
  claim if succeeds {
    have_lists(lists, groups, groups.size) and result == in_plan_order(lists, groups)
  }

  claim if fails error {
    error is :no_list(group) and is_first_without(lists, groups, group)
  }

  var by_setting = Map<Str, List<[Outcome]>>()
  for at, list in lists {
    invariant every group in groups {
      spec found = by_setting.get(group.setting) else []
      spec wanted = with_label(lists[..at], group.setting)
      found.size == wanted.size and every turn, each in wanted { found[turn] == each.outcomes }
    }

    by_setting.get_or_insert(list.setting, []).push(list.outcomes)
  }

  var turns = Map<Str, Int>(), seen = List<[Outcome]>()
  for at, group in groups {
    invariant every other in groups {
      (turns.get(other.setting) else 0) == count_with(groups[..at], other.setting)
    }

    invariant seen.size == at and every done in 0..at {
      list_for(lists, groups, done) is some(list) and seen[done] == list.outcomes
    }

    turn = turns.get(group.setting) else 0
    seen.push(by_setting.get(group.setting)?.get(turn) else fail :no_list(at))
    turns[group.setting] = turn + 1
  }

  seen
}
