// Tells whether rounding is what made a scene or a choice dead. This file is the way in to its
// folder:
// - exact.stet says what it means to play without rounding, which the claims here are about.
// - sample.stet plays any story that way, with some of its players, and usually tells the cause. It
//   keeps their values as the bounds in spans.stet.
// - grid.stet tells the causes that the sample leaves, in a small story whose goals ask for at most
//   two traits. aims.stet finds those goals, and axes.stet turns values into levels for them.
import ./aims { Aim, goal_asks_only_for, is_pair }
import ./axes
import ./exact { Cause, hangs_on_a_thousandth, is_true_cause }
import ./grid
import ../story { Goal, Story }
import ./sample

// A larger story isn't played on the grid, which would cost it time and memory.
const max_grid_scenes = axes.max_scenes
const max_grid_choices = 400

// Whether a goal has to be told its cause, unless that hangs on a thousandth of a rounded trait.
spec fn is_owed_a_cause(story: Story, goal: Goal) -> Bool {
  story.scenes.size <= 100
    and story.scenes.sum(scene => scene.entrances.size) <= 400
    and any first: Aim {
      any second: Aim {
        is_pair(story, first, second) and goal_asks_only_for(story, goal, first, second)
      }
    }
}

spec fn is_settled(story: Story, goal: Goal, cause: Cause?) -> Bool {
  cause != :undecided or hangs_on_a_thousandth(story, goal)
}

// Returns the cause for each of the dead goals.
pub fn find_causes(story: Story, dead: [Goal]) -> Map<Goal, Cause> {
  require every goal in dead { story.has_goal(goal) }
  claim every goal in dead { result.has(goal) }
  claim every goal, cause in result { is_true_cause(story, goal, cause) }
  claim every goal in dead {
    if is_owed_a_cause(story, goal) and result.get(goal) == :undecided {
      hangs_on_a_thousandth(story, goal)
    }
  }

  var causes = sampled_causes(story, dead)
  choice_count = story.scenes.sum(scene => scene.entrances.size)
  if story.scenes.size > max_grid_scenes or choice_count > max_grid_choices { return causes }

  // Goals that ask for the same aims share one play, and none is tried twice.
  var waiting = dead.filter(goal => causes[goal] == :undecided)
  pairs = aims.pairs(story)
  for n, (first, second) in pairs {
    invariant every goal in dead {
      waiting.has(goal) or is_settled(story, goal, causes.get(goal))
    }

    invariant every goal in waiting {
      every done in pairs[..n] { not goal_asks_only_for(story, goal, done.0, done.1) }
    }

    suited = aims.goals_asking_only_for(story, waiting, first, second)
    if suited.is_empty() { continue }

    on_grid = grid.causes(story, suited, first, second)
    for m, goal in suited {
      invariant every other in dead {
        waiting.has(other) or is_settled(story, other, causes.get(other))
      }

      invariant every done in suited[..m] { is_settled(story, done, causes.get(done)) }

      causes[goal] = on_grid[m]
    }

    waiting.retain(goal => not suited.has(goal))
  }

  causes
}

fn sampled_causes(story: Story, goals: [Goal]) -> Map<Goal, Cause> {
  claim every goal in goals { result.has(goal) }
  claim every goal, cause in result { is_true_cause(story, goal, cause) }

  var causes = Map<Goal, Cause>()
  if goals.is_empty() { return causes }

  sampled = sample.causes(story)
  for goal in goals {
    causes[goal] = match goal {
      :scene(at) => sampled[at].scene
      :choice(id) => sampled[id.target].entrances[id.entrance]
    }
  }

  causes
}
