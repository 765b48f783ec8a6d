// Turns one trait's values into the whole levels that the grid is played with.
import ./aims { Aim, asks_for }
import ./exact {
  Fraction, exactly_after, exactly_changed, is_ever_rounded, is_met_eased, meets, meets_eased,
  value_after, whole,
}
import ../stats { Percent, Stat, Value }
import ../story { Choice, Condition, Story }

part axes_proofs

// Rounding adds less than one level of error at the start and in each choice. So in a story of up
// to 100 scenes, the error stays under 100 levels, which is a thousandth of the range.
pub const max_scenes = 100
pub const top = 100_000

// How far a trait is from the worse end of its range.
pub type Level = u32 where 0 <= it <= top

// Whether a level that isn't whole is rounded in the player's favour, or against.
pub type Lean = generous | harsh

// How one trait is turned into levels. If it's ever rounded, its range is cut into `top` of them.
// Otherwise it's always whole, and a level is a point. Even the widest range has fewer than `top`.
pub data Axis {
  aim: Aim,
  stat: Stat,
  lean: Lean,
  is_rounded: Bool,
  best_level: Level,  // The better end of the range.
} where best_level == if is_rounded { top } else { Int(stat.max) - stat.min }

// What a choice does to a level. Each kind keeps it in range in a way of its own.
pub type Shift =
  | blend(Blend)  // The result lies between two levels, so it can't leave the range.
  | step(Levels)  // This stops at either end of the range.

// A weighted mean of the old level, which counts for `kept` percent, and another. A percentage
// blends in an end of the range, and a set value keeps nothing of the old level.
pub data Blend { kept: Share, toward: Level }

type Share = u32 where 0 <= it <= 100
type Levels = Int where -65_535 * top <= it <= 65_535 * top

pub fn Axis.of(story: Story, aim: Aim, lean: Lean) -> Axis {
  claim result.is_rounded == is_ever_rounded(story, aim.stat)

  is_rounded = story.scenes.any(scene => {
    scene.entrances.any(choice => choice.changes[aim.stat] is :percent(_))
  })

  stat = story.stats[aim.stat]
  best_level: Level = if is_rounded { top } else { Level(Int(stat.max) - stat.min) }
  Axis { aim, stat, lean, is_rounded, best_level }
}

fn Axis.range(self) -> Int { Int(@stat.max) - @stat.min }

// How many points a value is from the worse end of the range.
fn Axis.points(self, value: Value) -> Int {
  if @aim.is_high { Int(value) - @stat.min } else { Int(@stat.max) - value }
}

// How many levels there are in some points.
fn Axis.levels(self, points: Int) -> Levels {
  require -65_535 <= points <= 65_535

  if not @is_rounded { return points }
  scaled = points * top
  if @lean == :generous { scaled.ceil_div(@range()) } else { scaled.floor_div(@range()) }
}

// Stops a level at either end of the range.
fn Axis.stopped(self, level: Int) -> Level { Level(level.clamp(0, @best_level)) }

// A story only has values that are in range, but the claims need a level for any value.
fn Axis.level_of(self, value: Value) -> Level { @stopped(@levels(@points(value))) }

pub fn Axis.start(self) -> Level {
  claim never panics

  Level(@levels(@points(@stat.start)))
}

pub fn Axis.shift(self, choice: Choice) -> Shift {
  claim never panics

  sign = if @aim.is_high { 1 } else { -1 }
  match choice.changes[@aim.stat] {
    :keep => :blend(Blend { kept: 100, toward: 0 })
    :percent(percent) => :blend(Blend {
      kept: Share(100 - percent.abs()),
      toward: if sign * percent > 0 { top } else { 0 },
    })
    :points(points) => :step(@levels(sign * Int(points)))
    :set(value) => :blend(Blend { kept: 0, toward: @level_of(value) })
  }
}

pub fn Axis.moved(self, level: Level, shift: Shift) -> Level {
  claim never panics

  match shift {
    :blend(blend) => @blended(level, blend)
    :step(levels) => @stopped(levels + level)
  }
}

pub fn Axis.blended(self, level: Level, blend: Blend) -> Level {
  claim never panics
  claim min(level, blend.toward) <= result <= max(level, blend.toward)

  // This part is the same for every player, so it's kept apart for a loop to work out once.
  pull = blend.toward * (100 - blend.kept) + if @lean == :generous { 99 } else { 0 }
  (level * blend.kept + pull) / 100
}

// The lowest level that meets all that these conditions ask of this aim. It may be above the top.
pub fn Axis.needed(self, conditions: [Condition]) -> Size {
  claim never panics
  claim every level: Level {
    (level >= result) == every condition in conditions { passes(self, level, condition) }
  }

  var needed: Size = 0
  for condition in conditions {
    if @aim.is_asked_by(condition) { needed = max(needed, @threshold(condition)) }
  }

  needed
}

// The lowest level that meets a condition, which asks for this aim.
fn Axis.threshold(self, condition: Condition) -> Int {
  claim never panics
  claim result <= 65_536 * top
  claim every level: Level {
    if asks_for(condition, @aim) { (level >= result) == passes(self, level, condition) }
  }

  is_strict = condition.comparison is :above | :below
  if not @is_rounded { return @points(condition.bound) + Int(is_strict) }
  (@points(condition.bound) * top + Int(is_strict)).ceil_div(@range())
}

// Whether a level meets a condition. One that asks for another aim is ignored.
pub spec fn passes(axis: Axis, level: Level, condition: Condition) -> Bool {
  lead = level * axis.range() - axis.points(condition.bound) * axis.best_level
  if asks_for(condition, axis.aim) {
    if condition.comparison is :above | :below { lead > 0 } else { lead >= 0 }
  }
}

// A trait's level after some choices.
pub spec fn level_after(axis: Axis, choices: [Choice]) -> Level {
  last = choices.last() else return axis.start()
  axis.moved(level_after(axis, choices[..choices.size - 1]), axis.shift(last))
}
