import ./fixtures { SmallLimit, no_limit, read_lines }
import ./model { Plan }

fn search_lines(lines: Str, limit: Limit = no_limit) -> Search {
  Search.run(read_lines(lines), limit)
}

fn Search.verdict_of(self, name: Str) -> Verdict {
  @verdict(@story.scenes.find_where(scene => scene.name == name) else panic("no such scene"))
}

// A Plan's scenes have only one playing order, so scene n is at position n.
fn Search.pairs_in(self, scene: Size) -> Set<(Int, Int)> {
  Set.of(@reaches[scene].states.map(state => (Int(state.values[0]), Int(state.values[1]))))
}

test "the search finds the same states as trying every way to play" (plan: Plan) {
  search = search_lines(plan.file())
  for scene in 0..model.scene_count {
    expected = plan.states_in(scene)
    expect search.pairs_in(scene) == expected
    expect search.verdict(scene) == if expected.is_empty() { :unreachable } else { :reachable }
    expect (search.route_to(scene) is none) == expected.is_empty()
  }
}

test "a limit may leave a scene undecided, but never gives a wrong answer" (
  plan: Plan,
  limit: SmallLimit,
) {
  search = search_lines(plan.file(), limit)
  var has_fitted = true
  for scene in 0..model.scene_count {
    expected = plan.states_in(scene)
    found = search.pairs_in(scene)
    has_fitted = has_fitted and expected.size <= limit
    expect found.size <= limit and expected.has_all(found)
    expect search.reaches[scene].is_complete == has_fitted
    if has_fitted { expect found == expected }
    if found.is_empty() {
      expect search.verdict(scene) == if has_fitted { :unreachable } else { :undecided }
    }
  }
}

test "the limit only affects the scenes that follow a crowded one" {
  lines = """
    trait x 0..100 starts 0
    scene a; choice 1 -> crowd: x +10%; choice 2 -> crowd: x +20%; choice 3 -> locked
    scene crowd; choice 1 -> low; choice 2 -> high; choice 3 -> top
    ending low requires x = 10; ending high requires x = 20; ending top requires x = 100
    ending locked requires x > 0
    """
  cramped = search_lines(lines, 1)
  expect cramped.verdict_of("low") == :reachable and cramped.verdict_of("locked") == :unreachable
  expect cramped.verdict_of("high") == :undecided and cramped.verdict_of("top") == :undecided

  exact_fit = search_lines(lines, 2)
  expect exact_fit.verdict_of("high") == :reachable and exact_fit.verdict_of("top") == :unreachable
}

test "the start's own requirements apply, and nothing before it is reached" {
  locked = search_lines("trait x 0..9 starts 0; scene a requires x > 0; choice 1 -> b; ending b")
  expect locked.verdict_of("a") == :unreachable and locked.verdict_of("b") == :unreachable

  late_start = search_lines("ending a; scene b; choice 1 -> a")
  expect late_start.verdict_of("a") == :reachable and late_start.verdict_of("b") == :unreachable
}

test "a route gives each choice, and the values after it" {
  search = search_lines("""
    trait x 0..100 starts 50
    scene a; choice 1 -> b: x +10%; choice 2 -> b: x +50%
    scene b; choice 1 -> c: x +50%
    ending c requires x > 80
    """)
  route = search.route_to(2) else panic("c is reachable")
  expect route.map(step => (step.scene, step.entrance, step.values[0]))
    == [(0, none, 50), (1, 1, 75), (2, 0, 88)]
}
