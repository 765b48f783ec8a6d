// Which traits the way to a scene or a choice asks for, and in which direction.
import ../story { Condition, Goal, StatIndex, Story }

// A trait that's asked to be high, by floors, or else to be low, by ceilings.
pub data Aim { stat: StatIndex, is_high: Bool }

pub spec fn asks_for(condition: Condition, aim: Aim) -> Bool {
  condition.stat == aim.stat
    and if aim.is_high {
      condition.comparison.symbol is ">=" | ">"
    } else {
      condition.comparison.symbol is "<=" | "<"
    }
}

// Whether these are aims for one or two of the story's traits, with one direction for each.
pub spec fn is_pair(story: Story, first: Aim, second: Aim) -> Bool {
  first.stat < story.stats.size
    and second.stat < story.stats.size
    and (first.stat != second.stat or first == second)
}

pub spec fn ask_for_either(conditions: [Condition], first: Aim, second: Aim) -> Bool {
  every condition in conditions { asks_for(condition, first) or asks_for(condition, second) }
}

// Whether a scene, and every scene and choice that can lead to it, requires nothing else.
pub spec fn asks_only_for(story: Story, at: Size, first: Aim, second: Aim) -> Bool {
  decreases at

  scene = story.scenes.get(at) else return false
  ask_for_either(scene.conditions, first, second) and every choice in scene.entrances {
    ask_for_either(choice.conditions, first, second)
      and choice.from < at
      and asks_only_for(story, choice.from, first, second)
  }
}

// The same for a goal. Other choices that lead to a choice's target make no difference to it.
pub spec fn goal_asks_only_for(story: Story, goal: Goal, first: Aim, second: Aim) -> Bool {
  match goal {
    :scene(at) => asks_only_for(story, at, first, second)
    :choice(id) => story.has_choice(id)
      and ask_for_either(story.scenes[id.target].conditions, first, second)
      and ask_for_either(story.choice(id).conditions, first, second)
      and asks_only_for(story, story.choice(id).from, first, second)
  }
}

pub fn Aim.is_asked_by(self, condition: Condition) -> Bool {
  claim never panics
  claim result == asks_for(condition, self)

  condition.stat == @stat and match condition.comparison {
    :at_least | :above => @is_high
    :at_most | :below => not @is_high
    :equal | :unequal => false
  }
}

// Each way to aim for one or two of a story's traits.
pub fn pairs(story: Story) -> List<(Aim, Aim)> {
  claim every pair in result { is_pair(story, pair.0, pair.1) }
  claim every first: Aim {
    every second: Aim {
      if is_pair(story, first, second) { result.has((first, second)) }
    }
  }

  aims = aims_of(story)
  var found = List<(Aim, Aim)>()
  for n, first in aims {
    for m, second in aims {
      invariant every pair in found { is_pair(story, pair.0, pair.1) }
      invariant every done in aims[..n] {
        every other in aims {
          if is_pair(story, done, other) { found.has((done, other)) }
        }
      }

      invariant every other in aims[..m] {
        if is_pair(story, first, other) { found.has((first, other)) }
      }

      if first.stat != second.stat or first == second { found.push((first, second)) }
    }
  }

  found
}

fn aims_of(story: Story) -> List<Aim> {
  claim every aim: Aim { result.has(aim) == (aim.stat < story.stats.size) }

  List.filled_by(2 * story.stats.size, n => Aim { stat: n / 2, is_high: n % 2 == 1 })
}

// Returns those of the goals that ask only for these aims.
pub fn goals_asking_only_for(story: Story, goals: [Goal], first: Aim, second: Aim) -> List<Goal> {
  require every goal in goals { story.has_goal(goal) }
  claim every goal: Goal {
    result.has(goal) == (goals.has(goal) and goal_asks_only_for(story, goal, first, second))
  }

  is_suited = scenes_asking_only_for(story, first, second)
  goals.filter(goal => match goal {
    :scene(at) => is_suited[at]
    :choice(id) => is_suited[story.choice(id).from]
      and are_all_for(story.choice(id).conditions, first, second)
      and are_all_for(story.scenes[id.target].conditions, first, second)
  })
}

// Whether each scene asks only for these aims, on the way there too.
fn scenes_asking_only_for(story: Story, first: Aim, second: Aim) -> List<Bool> {
  claim result.size == story.scenes.size
  claim every at, answer in result { answer == asks_only_for(story, at, first, second) }

  var answers = List<Bool>()
  for scene in story.scenes {
    answers.push(
      are_all_for(scene.conditions, first, second)
        and scene.entrances.all(
          choice => answers[choice.from] and are_all_for(choice.conditions, first, second)
        )
    )
  }

  answers
}

fn are_all_for(conditions: [Condition], first: Aim, second: Aim) -> Bool {
  claim result == ask_for_either(conditions, first, second)

  conditions.all(condition => first.is_asked_by(condition) or second.is_asked_by(condition))
}
