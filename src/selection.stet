// Which of the rules' helpers a run is for.
import error
import system
import ./rules { Helper }

// Both are in the order of the rules.
pub data Selection { chosen: List<Helper>, left_out: List<Helper> }

pub spec fn is_wanted(name: Str, only: [Text]) -> Bool { only.size == 0 or only.has(name) }

// Chooses the helpers that `--only` names, or all of them if it wasn't given. Fails at the first
// name that's no helper's.
pub fn Selection.of(helpers: [Helper], only: [Text]) -> Selection {
  claim succeeds == every name in only {
    any helper in helpers { helper.name == name }
  }

  claim if succeeds {
    every helper in result.chosen { helpers.has(helper) and is_wanted(helper.name, only) }
      and every helper in result.left_out { not is_wanted(helper.name, only) }
      and every helper in helpers { result.chosen.has(helper) or result.left_out.has(helper) }
  }

  if only.is_empty() { return Selection { chosen: helpers, left_out: [] } }

  known = Set.of(helpers.map(helper => "{helper.name}"))
  if only.first_where(name => not known.has(name)) is some(name) {
    fail error.other("--only: there's no helper named {system.unquoted_line(name)}")
  }

  named = Set.of(only)
  Selection {
    chosen: helpers.filter(helper => named.has(helper.name)),
    left_out: helpers.filter(helper => not named.has(helper.name)),
  }
}
