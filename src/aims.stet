// Which traits the way to a scene asks for, and in which direction.
import ./story { Condition, StatIndex, Story }

// A trait that's asked to be high, by floors, or else to be low, by ceilings.
pub data Aim { stat: StatIndex, is_high: Bool }

pub spec fn asks_for(condition: Condition, aim: Aim) -> Bool {
  condition.stat == aim.stat
    and if aim.is_high {
      condition.comparison.symbol is ">=" | ">"
    } else {
      condition.comparison.symbol is "<=" | "<"
    }
}

// Whether these are aims for one or two of the story's traits, with one direction for each.
pub spec fn is_pair(story: Story, first: Aim, second: Aim) -> Bool {
  first.stat < story.stats.size
    and second.stat < story.stats.size
    and (first.stat != second.stat or first == second)
}

// Whether a scene, and every scene from which choices can lead to it, requires nothing else.
pub spec fn asks_only_for(story: Story, at: Size, first: Aim, second: Aim) -> Bool {
  decreases at

  scene = story.scenes.get(at) else return false
  (every condition in scene.conditions {
    asks_for(condition, first) or asks_for(condition, second)
  })
    and every choice in scene.entrances {
      choice.from < at and asks_only_for(story, choice.from, first, second)
    }
}
