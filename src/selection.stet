// Which of the rules' helpers a run is for.
import error
import system
import ./rules { Helper }

// Both are in the order of the rules.
pub data Selection { chosen: List<Helper>, left_out: List<Helper> }

// Chooses the helpers that `--only` names, or all of them if it wasn't given. Fails at the first
// name that's no helper's.
pub fn Selection.of(helpers: [Helper], only: [Text]) -> Selection {
  if only.is_empty() { return Selection { chosen: helpers, left_out: [] } }

  known = Set.of(helpers.map(helper => "{helper.name}"))
  if only.first_where(name => not known.has(name)) is some(name) {
    fail error.other("--only: there's no helper named {system.unquoted_line(name)}")
  }

  named = Set.of(only)
  Selection {
    chosen: helpers.filter(helper => named.has(helper.name)),
    left_out: helpers.filter(helper => not named.has(helper.name)),
  }
}
