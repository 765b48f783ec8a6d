// Plays a story for two traits alone, with each one's range cut into 100,000 levels.
//
// If scenes only ask each trait to be high, or only to be low, a player who's no better than
// another on either trait can be forgotten. That leaves at most one player for each level. Levels
// have to be rounded too, so the story is played twice: always in the player's favour, and always
// against.
import parallel
import ./aims { Aim }
import ./search { Verdict }
import ./stats { Percent, Stat, Value }
import ./story { Choice, Scene, Story }

// Rounding adds less than one level of error, and only in a change, which takes away at least 1% of
// the error so far. So however long the story is, the error stays under 100 levels, which is a
// thousandth of the range.
const top = 100_000

// How far a trait is from the worse end of its range.
type Level = u32 where 0 <= it <= top

type Lean = generous | harsh

// How one trait is turned into levels.
data Axis { aim: Aim, stat: Stat, lean: Lean }

data Player { x: Level, y: Level }

// Returns what each scene's verdict would be without rounding. That only holds for the scenes that
// ask for nothing but these aims.
pub fn verdicts(story: Story, first: Aim, second: Aim) -> List<Verdict> {
  (maybe, surely) = parallel.both_complete(
    () => scenes_reached(story, axis(story, first, :generous), axis(story, second, :generous)),
    () => scenes_reached(story, axis(story, first, :harsh), axis(story, second, :harsh)),
  )

  List.filled_by(story.scenes.size, at => {
    if surely[at] { :reachable } else if maybe[at] { :undecided } else { :unreachable }
  })
}

fn axis(story: Story, aim: Aim, lean: Lean) -> Axis {
  Axis { aim, stat: story.stats[aim.stat], lean }
}

fn scenes_reached(story: Story, x: Axis, y: Axis) -> List<Bool> {
  var best = List<List<Player>>()
  for _ in story.scenes { best.push(best_players(story, x, y, best)) }
  best.map(players => not players.is_empty())
}

// Works out the next scene's best players from those of the scenes before it.
fn best_players(story: Story, x: Axis, y: Axis, earlier: [List<Player>]) -> List<Player> {
  scene = story.scenes[earlier.size]

  // For each level of x, this has the highest y that anyone arrives with, or -1.
  var highest = List.filled(top + 1, i32(-1))
  if earlier.size == story.start { highest[x.start()] = i32(y.start()) }
  for choice in scene.entrances {
    (x_gain, y_gain) = (x.gain(choice), y.gain(choice))
    for before in earlier[choice.from] {
      level = moved(before.x, x_gain, x.lean)
      highest[level] = max(highest[level], i32(moved(before.y, y_gain, y.lean)))
    }
  }

  var best = List<Player>(), least_y = y.needed(scene)
  for level in reverse x.needed(scene)..top + 1 {
    if highest[level] >= least_y {
      best.push(Player { x: Level(level), y: Level(highest[level]) })
      least_y = highest[level] + 1
    }
  }

  best
}

fn Axis.range(self) -> Int { Int(@stat.max) - @stat.min }

// How many points a value is from the worse end of the range.
fn Axis.points(self, value: Value) -> Int {
  if @aim.is_high { Int(value) - @stat.min } else { Int(@stat.max) - value }
}

fn Axis.start(self) -> Level {
  scaled = @points(@stat.start) * top
  Level(if @lean == :generous { scaled.ceil_div(@range()) } else { scaled.floor_div(@range()) })
}

// A choice's change to the trait, which is positive if it's toward the better end.
fn Axis.gain(self, choice: Choice) -> Percent {
  percent = choice.percents[@aim.stat]
  if @aim.is_high { percent } else { -percent }
}

fn moved(level: Level, gain: Percent, lean: Lean) -> Level {
  kept = u32(100 - gain.abs())
  added = u32(top * max(gain, 0) + if lean == :generous { 99 } else { 0 })
  (level * kept + added) / 100
}

// The lowest level that meets all that a scene asks of this aim. It may be above the top.
fn Axis.needed(self, scene: Scene) -> Int {
  var needed = 0
  for condition in scene.conditions {
    if not @aim.is_asked_by(condition) { continue }
    is_strict = condition.comparison is :above | :below
    needed = max(needed, (@points(condition.bound) * top + Int(is_strict)).ceil_div(@range()))
  }

  needed
}
