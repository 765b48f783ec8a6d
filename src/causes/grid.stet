// Plays a story for two traits alone, with each one's range cut into 100,000 levels.
//
// If a story only asks each trait to be high, or only to be low, a player who's no better than
// another on either trait can be forgotten. That leaves at most one player for each level. Levels
// have to be rounded too, so the story is played twice: always in the player's favour, and always
// against. A trait that no percentage changes is always whole, so it gets one level for each point,
// and is exact in both plays.
import ./aims { Aim, ask_for_either, asks_for, goal_asks_only_for }
import ./exact {
  Cause, Fraction, Playthrough, ends_as_asked, exactly_after, exactly_changed,
  hangs_on_a_thousandth, is_ever_rounded, is_met_eased, is_reachable_eased, is_reachable_unrounded,
  is_true_cause, leads_to, leads_to_eased, meets, meets_all, meets_all_eased, meets_eased,
  value_after, whole,
}
import ../stats { Percent, Points, Stat, Value }
import ../story { Choice, ChoiceId, Condition, Goal, Scene, Story }

part grid_proofs

// Rounding adds less than one level of error at the start and in each choice. So in a story of up
// to 100 scenes, the error stays under 100 levels, which is a thousandth of the range.
pub const max_scenes = 100
const top = 100_000

// How far a trait is from the worse end of its range.
type Level = u32 where 0 <= it <= top
type Height = i32 where -1 <= it <= top  // A level, or -1 for nobody.

type Lean = generous | harsh

// How one trait is turned into levels. If it's ever rounded, its range is cut into `top` of them.
// Otherwise it's always whole, and a level is a point. Even the widest range has fewer than `top`.
data Axis {
  aim: Aim,
  stat: Stat,
  lean: Lean,
  is_rounded: Bool,
  best_level: Level,  // The better end of the range.
} where best_level == if is_rounded { top } else { Int(stat.max) - stat.min }

data Player { x: Level, y: Level }

// What a choice does to a level. Each kind keeps it in range in a way of its own.
type Shift =
  | blend(Blend)  // The result lies between two levels, so it can't leave the range.
  | step(Levels)  // This stops at either end of the range.

// A weighted mean of the old level, which counts for `kept` percent, and another. A percentage
// blends in an end of the range, and a set value keeps nothing of the old level.
data Blend { kept: Share, toward: Level }

type Share = u32 where 0 <= it <= 100
type Levels = Int where -65_535 * top <= it <= 65_535 * top

// Returns the cause for each goal. They have to ask for nothing but these aims.
pub fn causes(story: Story, goals: [Goal], first: Aim, second: Aim) -> List<Cause> {
  require first.stat < story.stats.size, second.stat < story.stats.size
  require story.scenes.size <= max_scenes
  proved require every goal in goals { goal_asks_only_for(story, goal, first, second) }
  claim result.size == goals.size
  claim every n, cause in result {
    is_true_cause(story, goals[n], cause)
      and (cause != :undecided or hangs_on_a_thousandth(story, goals[n]))
  }

  maybe = goals_reached(story, goals, axis(story, first, :generous), axis(story, second, :generous))
  surely = goals_reached(story, goals, axis(story, first, :harsh), axis(story, second, :harsh))

  // Each of these implies the next: tightened, harsh, exact, generous and eased.
  prove every n, goal in goals {
    (not is_reachable_unrounded(story, goal) or maybe[n])
      and (not maybe[n] or is_reachable_eased(story, goal, 1))
      and (not is_reachable_eased(story, goal, -1) or surely[n])
      and (not surely[n] or is_reachable_unrounded(story, goal))
  } by {
    reach_is_close(story, axis(story, first, :generous), axis(story, second, :generous), goal)
    reach_is_close(story, axis(story, first, :harsh), axis(story, second, :harsh), goal)
  }

  List.filled_by(goals.size, n => {
    if surely[n] { :rounding } else if maybe[n] { :undecided } else { :not_rounding }
  })
}

fn axis(story: Story, aim: Aim, lean: Lean) -> Axis {
  claim result.is_rounded == is_ever_rounded(story, aim.stat)

  is_rounded = story.scenes.any(scene => {
    scene.entrances.any(choice => choice.changes[aim.stat] is :percent(_))
  })

  stat = story.stats[aim.stat]
  best_level: Level = if is_rounded { top } else { Level(Int(stat.max) - stat.min) }
  Axis { aim, stat, lean, is_rounded, best_level }
}

fn goals_reached(story: Story, goals: [Goal], x: Axis, y: Axis) -> List<Bool> {
  claim result.size == goals.size
  claim every n, answer in result { answer == is_reachable_on_grid(story, x, y, goals[n]) }

  var best = List<List<Player>>()
  for at in 0..story.scenes.size {
    invariant best.size == at
    invariant every done, players in best { are_the_best(story, x, y, done, players) }

    players = best_players(story, x, y, best)
    proof best_are_found(story, x, y, best, players)
    best.push(players)
  }

  goals.map(goal => is_reached(story, x, y, best, goal))
}

fn is_reached(story: Story, x: Axis, y: Axis, best: [List<Player>], goal: Goal) -> Bool {
  require best.size == story.scenes.size, story.has_goal(goal)
  proved require every at, players in best { are_the_best(story, x, y, at, players) }
  claim result == is_reachable_on_grid(story, x, y, goal)

  match goal {
    :scene(at) => not best[at].is_empty()
    :choice(id) => {
      choice = story.choice(id)
      proof best_show_choice(story, x, y, id, best[choice.from])
      can_anyone_take(x, y, story.scenes[id.target], choice, best[choice.from])
    }
  }
}

fn can_anyone_take(x: Axis, y: Axis, target: Scene, choice: Choice, players: [Player]) -> Bool {
  claim result == any before in players { can_take(x, y, target, choice, before) }

  (x_before, y_before) = (x.needed(choice.conditions), y.needed(choice.conditions))
  (x_after, y_after) = (x.needed(target.conditions), y.needed(target.conditions))
  (x_shift, y_shift) = (x.shift(choice), y.shift(choice))
  players.any(player => {
    player.x >= x_before
      and player.y >= y_before
      and x.moved(player.x, x_shift) >= x_after
      and y.moved(player.y, y_shift) >= y_after
  })
}

// Works out the next scene's best players from those of the scenes before it.
fn best_players(story: Story, x: Axis, y: Axis, earlier: [List<Player>]) -> List<Player> {
  require earlier.size < story.scenes.size
  claim every player in result {
    arrives(story, x, y, earlier, player)
      and is_admitted(story.scenes[earlier.size].conditions, x, y, player)
  }

  claim every player: Player {
    if arrives(story, x, y, earlier, player)
        and is_admitted(story.scenes[earlier.size].conditions, x, y, player) {
      is_matched(result, player)
    }
  }

  scene = story.scenes[earlier.size]
  unbeaten(arrivals(story, x, y, earlier), x.needed(scene.conditions), y.needed(scene.conditions))
}

// For each level of x, returns the highest y that anyone brings to the next scene, or -1.
fn arrivals(story: Story, x: Axis, y: Axis, earlier: [List<Player>]) -> List<Height> {
  require earlier.size < story.scenes.size
  claim result.size == top + 1
  claim has_only_arrivals(story, x, y, earlier, result)
  claim every player: Player {
    if arrives(story, x, y, earlier, player) { result[player.x] >= player.y }
  }

  scene = story.scenes[earlier.size]
  var highest = List.filled(top + 1, Height(-1))
  if earlier.size == story.start { highest[x.start()] = Height(y.start()) }
  for choice in scene.entrances {
    add_arrivals(edit highest, x, y, choice, earlier[choice.from])
  }

  highest
}

fn add_arrivals(edit highest: [Height], x: Axis, y: Axis, choice: Choice, source: [Player]) {
  require highest.size == top + 1
  claim has_arrivals(x, y, choice, source, highest)
  claim every level, height in highest {
    height >= (old highest)[level]
      and (height == (old highest)[level] or is_brought(x, y, choice, source, level, height))
  }

  (x_shift, y_shift) = (x.shift(choice), y.shift(choice))

  // The usual choice has a loop of its own, which is about twice as fast.
  if choice.conditions.is_empty() and x_shift is :blend(x_blend) and y_shift is :blend(y_blend) {
    for before in source {
      level = x.blended(before.x, x_blend)
      highest[level] = max(highest[level], Height(y.blended(before.y, y_blend)))
    }

    return
  }

  (least_x, least_y) = (x.needed(choice.conditions), y.needed(choice.conditions))
  for before in source {
    if before.x < least_x or before.y < least_y { continue }
    level = x.moved(before.x, x_shift)
    highest[level] = max(highest[level], Height(y.moved(before.y, y_shift)))
  }
}

// The players who have at least these levels, and whom no other beats on both.
fn unbeaten(highest: [Height], least_x: Size, least_y: Size) -> List<Player> {
  require highest.size == top + 1
  claim every player in result {
    highest[player.x] == player.y and player.x >= least_x and player.y >= least_y
  }

  claim every player: Player {
    if player.x >= least_x and least_y <= player.y <= highest[player.x] {
      is_matched(result, player)
    }
  }

  var best = List<Player>(), to_beat = least_y - 1
  for level in reverse least_x..top + 1 {
    invariant to_beat < least_y
      or (best.last() is some(last) and last.y == to_beat and last.x >= level)

    if highest[level] > to_beat {
      best.push(Player { x: Level(level), y: Level(highest[level]) })
      to_beat = highest[level]
    }
  }

  best
}

fn Axis.range(self) -> Int { Int(@stat.max) - @stat.min }

// How many points a value is from the worse end of the range.
fn Axis.points(self, value: Value) -> Int {
  if @aim.is_high { Int(value) - @stat.min } else { Int(@stat.max) - value }
}

// How many levels there are in some points.
fn Axis.levels(self, points: Int) -> Levels {
  require -65_535 <= points <= 65_535

  if not @is_rounded { return points }
  scaled = points * top
  if @lean == :generous { scaled.ceil_div(@range()) } else { scaled.floor_div(@range()) }
}

// Stops a level at either end of the range.
fn Axis.stopped(self, level: Int) -> Level { Level(level.clamp(0, @best_level)) }

// A story only has values that are in range, but the claims need a level for any value.
fn Axis.level_of(self, value: Value) -> Level { @stopped(@levels(@points(value))) }

fn Axis.start(self) -> Level {
  claim never panics

  Level(@levels(@points(@stat.start)))
}

fn Axis.shift(self, choice: Choice) -> Shift {
  claim never panics

  sign = if @aim.is_high { 1 } else { -1 }
  match choice.changes[@aim.stat] {
    :keep => :blend(Blend { kept: 100, toward: 0 })
    :percent(percent) => :blend(Blend {
      kept: Share(100 - percent.abs()),
      toward: if sign * percent > 0 { top } else { 0 },
    })
    :points(points) => :step(@levels(sign * Int(points)))
    :set(value) => :blend(Blend { kept: 0, toward: @level_of(value) })
  }
}

fn Axis.moved(self, level: Level, shift: Shift) -> Level {
  claim never panics

  match shift {
    :blend(blend) => @blended(level, blend)
    :step(levels) => @stopped(levels + level)
  }
}

fn Axis.blended(self, level: Level, blend: Blend) -> Level {
  claim never panics
  claim min(level, blend.toward) <= result <= max(level, blend.toward)

  // This part is the same for every player, so it's kept apart for a loop to work out once.
  pull = blend.toward * (100 - blend.kept) + if @lean == :generous { 99 } else { 0 }
  (level * blend.kept + pull) / 100
}

// The lowest level that meets all that these conditions ask of this aim. It may be above the top.
fn Axis.needed(self, conditions: [Condition]) -> Size {
  claim never panics
  claim every level: Level {
    (level >= result) == every condition in conditions { passes(self, level, condition) }
  }

  var needed: Size = 0
  for condition in conditions {
    if @aim.is_asked_by(condition) { needed = max(needed, @threshold(condition)) }
  }

  needed
}

// The lowest level that meets a condition, which asks for this aim.
fn Axis.threshold(self, condition: Condition) -> Int {
  claim never panics
  claim result <= 65_536 * top
  claim every level: Level {
    if asks_for(condition, @aim) { (level >= result) == passes(self, level, condition) }
  }

  is_strict = condition.comparison is :above | :below
  if not @is_rounded { return @points(condition.bound) + Int(is_strict) }
  (@points(condition.bound) * top + Int(is_strict)).ceil_div(@range())
}
