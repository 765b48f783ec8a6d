// What it means to play a story without rounding. Only claims use this, so its fractions are exact
// however long the story is.
import ./spans { Fraction, exactly_changed, meets, whole }
import ./story { Choice, Scene, StatIndex, Story }

pub spec data Playthrough { choices: List<Choice> }

// A trait's value after some choices.
pub spec fn value_after(story: Story, choices: [Choice], at: StatIndex) -> Fraction {
  stat = story.stats.get(at) else return whole(0)
  last = choices.last() else return whole(stat.start)
  exactly_changed(value_after(story, choices[..choices.size - 1], at), stat, last.percents[at])
}

pub spec fn is_let_in(story: Story, scene: Scene, choices: [Choice]) -> Bool {
  every condition in scene.conditions {
    meets(value_after(story, choices, condition.stat), condition)
  }
}

// Whether these choices lead from the start to a scene, and meet every requirement on the way.
pub spec fn leads_to(story: Story, choices: [Choice], at: Int) -> Bool {
  scene = story.scenes.get(at) else return false
  if not is_let_in(story, scene, choices) { return false }
  last = choices.last() else return at == story.start
  scene.entrances.has(last) and leads_to(story, choices[..choices.size - 1], last.from)
}

pub spec fn is_reachable_unrounded(story: Story, at: Int) -> Bool {
  any play: Playthrough { leads_to(story, play.choices, at) }
}
