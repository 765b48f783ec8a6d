// Tells whether rounding is what made a scene or a choice dead.
import ./aims { Aim, goal_asks_only_for, is_pair }
import ./exact { hangs_on_a_thousandth }
import ./grid
import ../search { Verdict }
import ../story { Goal, Story }
import ./sample { is_true_verdict }

// A larger story isn't played on the grid, which would cost it time and memory.
const max_grid_scenes = grid.max_scenes
const max_grid_choices = 400

// Whether a goal has to be told its cause, unless that hangs on a thousandth of a rounded trait.
spec fn is_owed_a_cause(story: Story, goal: Goal) -> Bool {
  story.scenes.size <= 100
    and story.scenes.sum(scene => scene.entrances.size) <= 400
    and any first: Aim {
      any second: Aim {
        is_pair(story, first, second) and goal_asks_only_for(story, goal, first, second)
      }
    }
}

spec fn is_settled(story: Story, goal: Goal, verdict: Verdict?) -> Bool {
  verdict != :undecided or hangs_on_a_thousandth(story, goal)
}

// Returns what the verdict on each of the dead goals would be without rounding. A sample of the
// players usually tells, and the grid is played for those where it doesn't.
pub fn without_rounding(story: Story, dead: [Goal]) -> Map<Goal, Verdict> {
  require every goal in dead { story.has_goal(goal) }
  claim every goal in dead { result.has(goal) }
  claim every goal, verdict in result { is_true_verdict(story, goal, verdict) }
  claim every goal in dead {
    if is_owed_a_cause(story, goal) and result.get(goal) == :undecided {
      hangs_on_a_thousandth(story, goal)
    }
  }

  var verdicts = sampled_verdicts(story, dead)
  choice_count = story.scenes.sum(scene => scene.entrances.size)
  if story.scenes.size > max_grid_scenes or choice_count > max_grid_choices { return verdicts }

  // Goals that ask for the same aims share one play, and none is tried twice.
  var waiting = dead.filter(goal => verdicts[goal] == :undecided)
  pairs = aims.pairs(story)
  for n, (first, second) in pairs {
    invariant every goal in dead {
      waiting.has(goal) or is_settled(story, goal, verdicts.get(goal))
    }

    invariant every goal in waiting {
      every done in pairs[..n] { not goal_asks_only_for(story, goal, done.0, done.1) }
    }

    suited = aims.goals_asking_only_for(story, waiting, first, second)
    if suited.is_empty() { continue }

    on_grid = grid.verdicts(story, suited, first, second)
    for m, goal in suited {
      invariant every other in dead {
        waiting.has(other) or is_settled(story, other, verdicts.get(other))
      }

      invariant every done in suited[..m] { is_settled(story, done, verdicts.get(done)) }

      verdicts[goal] = on_grid[m]
    }

    waiting.retain(goal => not suited.has(goal))
  }

  verdicts
}

fn sampled_verdicts(story: Story, goals: [Goal]) -> Map<Goal, Verdict> {
  claim every goal in goals { result.has(goal) }
  claim every goal, verdict in result { is_true_verdict(story, goal, verdict) }

  var verdicts = Map<Goal, Verdict>()
  if goals.is_empty() { return verdicts }

  sampled = sample.verdicts(story)
  for goal in goals {
    verdicts[goal] = match goal {
      :scene(at) => sampled[at].scene
      :choice(id) => sampled[id.target].entrances[id.entrance]
    }
  }

  verdicts
}
