// What it means to play a story without rounding, and so what makes a cause true. Only claims use
// the functions here, so their fractions are exact however long the story is.
import ../stats { Change, Percent, Stat }
import ../story { Choice, Condition, Goal, StatIndex, Story, compares }

// Why a scene or a choice is dead.
pub type Cause =
  | rounding      // Without rounding, a player could get there or take it.
  | not_rounding  // It would be dead without rounding too.
  | undecided

pub spec fn is_true_cause(story: Story, goal: Goal, cause: Cause) -> Bool {
  match cause {
    :rounding => is_reachable_unrounded(story, goal)
    :not_rounding => not is_reachable_unrounded(story, goal)
    :undecided => true
  }
}

// A trait's exact value, with as many decimal places as it needs.
pub spec data Fraction { numerator: Int, denominator: Int }

pub spec fn whole(value: Int) -> Fraction { Fraction { numerator: value, denominator: 1 } }

// What a percentage makes of a value if nothing is rounded: value + (goal - value) * percent / 100.
pub spec fn exactly_changed(value: Fraction, stat: Stat, percent: Percent) -> Fraction {
  goal = Int(if percent > 0 { stat.max } else { stat.min })
  distance = goal * value.denominator - value.numerator
  Fraction {
    numerator: value.numerator * 100 + distance * percent.abs(),
    denominator: value.denominator * 100,
  }
}

pub spec fn exactly_after(value: Fraction, stat: Stat, change: Change) -> Fraction {
  match change {
    :keep => value
    :percent(percent) => exactly_changed(value, stat, percent)
    :points(points) => {
      one = value.denominator
      numerator = max(min(value.numerator + points * one, stat.max * one), stat.min * one)
      Fraction { numerator, denominator: one }
    }
    :set(chosen) => whole(chosen)
  }
}

pub spec fn meets(value: Fraction, condition: Condition) -> Bool {
  compares(value.numerator, condition.comparison, condition.bound * value.denominator)
}

pub spec data Playthrough { choices: List<Choice> }

// A trait's value after some choices.
pub spec fn value_after(story: Story, choices: [Choice], at: StatIndex) -> Fraction {
  stat = story.stats.get(at) else return whole(0)
  last = choices.last() else return whole(stat.start)
  exactly_after(value_after(story, choices[..choices.size - 1], at), stat, last.changes[at])
}

pub spec fn meets_all(story: Story, conditions: [Condition], choices: [Choice]) -> Bool {
  every condition in conditions {
    meets(value_after(story, choices, condition.stat), condition)
  }
}

// Whether these choices lead from the start to a scene, and meet every requirement and `if` on
// the way.
pub spec fn leads_to(story: Story, choices: [Choice], at: Int) -> Bool {
  scene = story.scenes.get(at) else return false
  if not meets_all(story, scene.conditions, choices) { return false }
  last = choices.last() else return at == story.start
  before = choices[..choices.size - 1]
  scene.entrances.has(last)
    and meets_all(story, last.conditions, before)
    and leads_to(story, before, last.from)
}

// Whether the last of these choices is the goal, if that's a choice.
pub spec fn ends_as_asked(story: Story, choices: [Choice], goal: Goal) -> Bool {
  :choice(id) = goal else return true
  story.has_choice(id) and choices.last() is some(last) and last == story.choice(id)
}

pub spec fn is_reachable_unrounded(story: Story, goal: Goal) -> Bool {
  any play: Playthrough {
    leads_to(story, play.choices, goal.destination()) and ends_as_asked(story, play.choices, goal)
  }
}

// Whether any percentage in the story changes the trait. Nothing else is ever rounded.
pub spec fn is_ever_rounded(story: Story, at: StatIndex) -> Bool {
  any scene in story.scenes {
    any choice in scene.entrances { choice.changes[at] is :percent(_) }
  }
}

// Whether a value meets a floor that's lowered, or a ceiling that's raised, by some thousandths of
// its trait's range. A negative ease tightens it.
pub spec fn meets_eased(value: Fraction, stat: Stat, condition: Condition, ease: Int) -> Bool {
  shift = (stat.max - stat.min)
    * if condition.comparison.symbol is ">=" | ">" { -ease } else { ease }
  bound = condition.bound * 1000 + shift
  compares(value.numerator * 1000, condition.comparison, bound * value.denominator)
}

// A trait that's never rounded has its conditions neither eased nor tightened.
pub spec fn is_met_eased(story: Story, condition: Condition, choices: [Choice], ease: Int) -> Bool {
  stat = story.stats.get(condition.stat) else return false
  value = value_after(story, choices, condition.stat)
  if not is_ever_rounded(story, condition.stat) { return meets(value, condition) }
  meets_eased(value, stat, condition, ease)
}

pub spec fn meets_all_eased(
  story: Story,
  conditions: [Condition],
  choices: [Choice],
  ease: Int,
) -> Bool {
  every condition in conditions { is_met_eased(story, condition, choices, ease) }
}

pub spec fn leads_to_eased(story: Story, choices: [Choice], at: Int, ease: Int) -> Bool {
  scene = story.scenes.get(at) else return false
  if not meets_all_eased(story, scene.conditions, choices, ease) { return false }
  last = choices.last() else return at == story.start
  before = choices[..choices.size - 1]
  scene.entrances.has(last)
    and meets_all_eased(story, last.conditions, before, ease)
    and leads_to_eased(story, before, last.from, ease)
}

pub spec fn is_reachable_eased(story: Story, goal: Goal, ease: Int) -> Bool {
  any play: Playthrough {
    leads_to_eased(story, play.choices, goal.destination(), ease)
      and ends_as_asked(story, play.choices, goal)
  }
}

// Whether a player gets to the goal with every requirement and `if` on a rounded trait eased by a
// thousandth of its range, and none does with them all tightened by as much.
pub spec fn hangs_on_a_thousandth(story: Story, goal: Goal) -> Bool {
  is_reachable_eased(story, goal, 1) and not is_reachable_eased(story, goal, -1)
}
