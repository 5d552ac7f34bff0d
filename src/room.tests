import ./model { Waits }
import ./rules { Rules }

test "whatever waits for what, helpers that could run together are all counted" (drawn: Waits) {
  waits = model.without_circles(drawn)
  counted = most_at_once(Rules.parse(model.rules_for(waits)).helpers)
  for bits in 0..32 {
    group = [0, 1, 2, 3, 4].filter(at => (bits >> at) & 1 == 1)
    if group.all(a => group.all(b => a == b or not model.leads_to(waits, a, b))) {
      expect counted >= group.size
    }
  }
}

test "a chain counts as one helper" {
  chain = "helper c\nrun x\nafter b\nhelper a\nrun x\nhelper b\nrun x\nafter a"
  expect most_at_once(Rules.parse(chain).helpers) == 1
}

test "thousands of helpers have two requests each, where files are plentiful" {
  helpers = Rules.parse(List.filled_by(5000, at => "helper h{at}\nrun x\n").join("")).helpers
  expect for_requests(helpers, 1_000_000, false) == 10_000
  expect for_requests(helpers[..1], 1_000_000, false) == 8192
}
