// Tells causes by playing a story for two traits alone, each on an axis of up to 100,000 levels.
//
// If a story only asks each trait to be high, or only to be low, a player who's no better than
// another on either trait can be forgotten. That leaves at most one player for each level. Levels
// have to be rounded too, so the story is played twice: always in the player's favour, and always
// against. A trait that no percentage changes is exact in both plays.
import ./aims { Aim, ask_for_either, asks_for, goal_asks_only_for }
import ./axes {
  Axis, Level, a_lead_is_kept, answer_is_close, is_axis_of, is_between, is_way_to, level_after,
  max_scenes, passes, top,
}
import ./exact {
  Cause, Playthrough, ends_as_asked, hangs_on_a_thousandth, is_met_eased, is_reachable_eased,
  is_reachable_unrounded, is_true_cause, leads_to, leads_to_eased, meets, meets_all,
  meets_all_eased, value_after,
}
import ../story { Choice, ChoiceId, Condition, Goal, Scene, Story }

part grid_best_proofs, grid_error_proofs

type Height = i32 where -1 <= it <= top  // A level, or -1 for nobody.

data Player { x: Level, y: Level }

// Whether a player's levels meet all the conditions.
spec fn is_admitted(conditions: [Condition], x: Axis, y: Axis, player: Player) -> Bool {
  player.x >= x.needed(conditions) and player.y >= y.needed(conditions)
}

spec fn after(x: Axis, y: Axis, choice: Choice, before: Player) -> Player {
  Player { x: x.moved(before.x, x.shift(choice)), y: y.moved(before.y, y.shift(choice)) }
}

spec fn can_take(x: Axis, y: Axis, target: Scene, choice: Choice, before: Player) -> Bool {
  is_admitted(choice.conditions, x, y, before)
    and is_admitted(target.conditions, x, y, after(x, y, choice, before))
}

spec fn player_after(x: Axis, y: Axis, choices: [Choice]) -> Player {
  Player { x: level_after(x, choices), y: level_after(y, choices) }
}

// Whether these choices lead from the start to a scene, when the story is played with levels.
spec fn leads_on_grid(story: Story, x: Axis, y: Axis, choices: [Choice], at: Int) -> Bool {
  scene = story.scenes.get(at) else return false
  if not is_admitted(scene.conditions, x, y, player_after(x, y, choices)) { return false }
  last = choices.last() else return at == story.start
  before = choices[..choices.size - 1]
  scene.entrances.has(last)
    and is_admitted(last.conditions, x, y, player_after(x, y, before))
    and leads_on_grid(story, x, y, before, last.from)
}

spec fn is_reachable_on_grid(story: Story, x: Axis, y: Axis, goal: Goal) -> Bool {
  any play: Playthrough {
    leads_on_grid(story, x, y, play.choices, goal.destination())
      and ends_as_asked(story, play.choices, goal)
  }
}

// Whether one of these is at least as good as the player on both traits.
spec fn is_matched(players: [Player], player: Player) -> Bool {
  any rival in players { rival.x >= player.x and rival.y >= player.y }
}

spec fn is_someone(story: Story, x: Axis, y: Axis, at: Int, player: Player) -> Bool {
  any play: Playthrough {
    leads_on_grid(story, x, y, play.choices, at) and player == player_after(x, y, play.choices)
  }
}

// Whether these players all get to the scene, and one of them matches anyone who does.
spec fn are_the_best(story: Story, x: Axis, y: Axis, at: Int, players: [Player]) -> Bool {
  opaque
  (every player in players { is_someone(story, x, y, at, player) }) and every play: Playthrough {
    if leads_on_grid(story, x, y, play.choices, at) {
      is_matched(players, player_after(x, y, play.choices))
    }
  }
}

// Returns the cause for each goal. They have to ask for nothing but these aims.
pub fn causes(story: Story, goals: [Goal], first: Aim, second: Aim) -> List<Cause> {
  require first.stat < story.stats.size, second.stat < story.stats.size
  require story.scenes.size <= max_scenes
  proved require every goal in goals { goal_asks_only_for(story, goal, first, second) }
  claim result.size == goals.size
  claim every n, cause in result {
    is_true_cause(story, goals[n], cause)
      and (cause != :undecided or hangs_on_a_thousandth(story, goals[n]))
  }

  (x_generous, y_generous) = (Axis.of(story, first, :generous), Axis.of(story, second, :generous))
  (x_harsh, y_harsh) = (Axis.of(story, first, :harsh), Axis.of(story, second, :harsh))
  maybe = goals_reached(story, goals, x_generous, y_generous)
  surely = goals_reached(story, goals, x_harsh, y_harsh)

  // Each of these implies the next: tightened, harsh, exact, generous and eased.
  prove every n, goal in goals {
    (not is_reachable_unrounded(story, goal) or maybe[n])
      and (not maybe[n] or is_reachable_eased(story, goal, 1))
      and (not is_reachable_eased(story, goal, -1) or surely[n])
      and (not surely[n] or is_reachable_unrounded(story, goal))
  } by {
    reach_is_close(story, x_generous, y_generous, goal)
    reach_is_close(story, x_harsh, y_harsh, goal)
  }

  List.filled_by(goals.size, n => {
    if surely[n] { :rounding } else if maybe[n] { :undecided } else { :not_rounding }
  })
}

fn goals_reached(story: Story, goals: [Goal], x: Axis, y: Axis) -> List<Bool> {
  claim result.size == goals.size
  claim every n, answer in result { answer == is_reachable_on_grid(story, x, y, goals[n]) }

  var best = List<List<Player>>()
  for at in 0..story.scenes.size {
    invariant best.size == at
    invariant every done, players in best { are_the_best(story, x, y, done, players) }

    players = best_players(story, x, y, best)
    proof best_are_found(story, x, y, best, players)
    best.push(players)
  }

  goals.map(goal => is_reached(story, x, y, best, goal))
}

fn is_reached(story: Story, x: Axis, y: Axis, best: [List<Player>], goal: Goal) -> Bool {
  require best.size == story.scenes.size, story.has_goal(goal)
  proved require every at, players in best { are_the_best(story, x, y, at, players) }
  claim result == is_reachable_on_grid(story, x, y, goal)

  match goal {
    :scene(at) => not best[at].is_empty()
    :choice(id) => {
      choice = story.choice(id)
      proof best_show_choice(story, x, y, id, best[choice.from])
      can_anyone_take(x, y, story.scenes[id.target], choice, best[choice.from])
    }
  }
}

fn can_anyone_take(x: Axis, y: Axis, target: Scene, choice: Choice, players: [Player]) -> Bool {
  claim result == any before in players { can_take(x, y, target, choice, before) }

  (x_before, y_before) = (x.needed(choice.conditions), y.needed(choice.conditions))
  (x_after, y_after) = (x.needed(target.conditions), y.needed(target.conditions))
  (x_shift, y_shift) = (x.shift(choice), y.shift(choice))
  players.any(player => {
    player.x >= x_before
      and player.y >= y_before
      and x.moved(player.x, x_shift) >= x_after
      and y.moved(player.y, y_shift) >= y_after
  })
}

// Whether a player comes to the scene after `earlier`, from the start or from one of their best.
spec fn arrives(story: Story, x: Axis, y: Axis, earlier: [List<Player>], player: Player) -> Bool {
  scene = story.scenes.get(earlier.size) else return false
  if earlier.size == story.start and player.x == x.start() and player.y == y.start() { return true }
  any choice in scene.entrances {
    earlier.get(choice.from) is some(source) and any before in source {
      is_admitted(choice.conditions, x, y, before) and player == after(x, y, choice, before)
    }
  }
}

spec fn has_only_arrivals(
  story: Story,
  x: Axis,
  y: Axis,
  earlier: [List<Player>],
  highest: [Height],
) -> Bool {
  every player: Player {
    if highest.get(player.x) is some(height) and height == player.y {
      arrives(story, x, y, earlier, player)
    }
  }
}

spec fn has_arrivals(
  x: Axis,
  y: Axis,
  choice: Choice,
  source: [Player],
  highest: [Height],
) -> Bool {
  every before in source {
    player = after(x, y, choice, before)
    if is_admitted(choice.conditions, x, y, before) {
      highest.get(player.x) is some(height) and height >= player.y
    }
  }
}

// Whether a choice takes one of the source's players to these levels.
spec fn is_brought(
  x: Axis,
  y: Axis,
  choice: Choice,
  source: [Player],
  level: Int,
  height: Int,
) -> Bool {
  any before in source {
    player = after(x, y, choice, before)
    is_admitted(choice.conditions, x, y, before) and player.x == level and player.y == height
  }
}

// Works out the next scene's best players from those of the scenes before it.
fn best_players(story: Story, x: Axis, y: Axis, earlier: [List<Player>]) -> List<Player> {
  require earlier.size < story.scenes.size
  claim every player in result {
    arrives(story, x, y, earlier, player)
      and is_admitted(story.scenes[earlier.size].conditions, x, y, player)
  }

  claim every player: Player {
    if arrives(story, x, y, earlier, player)
        and is_admitted(story.scenes[earlier.size].conditions, x, y, player) {
      is_matched(result, player)
    }
  }

  scene = story.scenes[earlier.size]
  unbeaten(arrivals(story, x, y, earlier), x.needed(scene.conditions), y.needed(scene.conditions))
}

// For each level of x, returns the highest y that anyone brings to the next scene, or -1.
fn arrivals(story: Story, x: Axis, y: Axis, earlier: [List<Player>]) -> List<Height> {
  require earlier.size < story.scenes.size
  claim result.size == top + 1
  claim has_only_arrivals(story, x, y, earlier, result)
  claim every player: Player {
    if arrives(story, x, y, earlier, player) { result[player.x] >= player.y }
  }

  scene = story.scenes[earlier.size]
  var highest = List.filled(top + 1, Height(-1))
  if earlier.size == story.start { highest[x.start()] = Height(y.start()) }
  for choice in scene.entrances {
    add_arrivals(edit highest, x, y, choice, earlier[choice.from])
  }

  highest
}

fn add_arrivals(edit highest: [Height], x: Axis, y: Axis, choice: Choice, source: [Player]) {
  require highest.size == top + 1
  claim has_arrivals(x, y, choice, source, highest)
  claim every level, height in highest {
    height >= (old highest)[level]
      and (height == (old highest)[level] or is_brought(x, y, choice, source, level, height))
  }

  (x_shift, y_shift) = (x.shift(choice), y.shift(choice))

  // The usual choice has a loop of its own, which is about twice as fast.
  if choice.conditions.is_empty() and x_shift is :blend(x_blend) and y_shift is :blend(y_blend) {
    for before in source {
      level = x.blended(before.x, x_blend)
      highest[level] = max(highest[level], Height(y.blended(before.y, y_blend)))
    }

    return
  }

  (least_x, least_y) = (x.needed(choice.conditions), y.needed(choice.conditions))
  for before in source {
    if before.x < least_x or before.y < least_y { continue }
    level = x.moved(before.x, x_shift)
    highest[level] = max(highest[level], Height(y.moved(before.y, y_shift)))
  }
}

// The players who have at least these levels, and whom no other beats on both.
fn unbeaten(highest: [Height], least_x: Size, least_y: Size) -> List<Player> {
  require highest.size == top + 1
  claim every player in result {
    highest[player.x] == player.y and player.x >= least_x and player.y >= least_y
  }

  claim every player: Player {
    if player.x >= least_x and least_y <= player.y <= highest[player.x] {
      is_matched(result, player)
    }
  }

  var best = List<Player>(), to_beat = least_y - 1
  for level in reverse least_x..top + 1 {
    invariant to_beat < least_y
      or (best.last() is some(last) and last.y == to_beat and last.x >= level)

    if highest[level] > to_beat {
      best.push(Player { x: Level(level), y: Level(highest[level]) })
      to_beat = highest[level]
    }
  }

  best
}
