// Tells whether rounding is what made a scene dead.
import ./aims { Aim, asks_only_for, is_pair }
import ./exact { hangs_on_a_thousandth }
import ./grid
import ./search { Verdict }
import ./story { Story }
import ./unrounded { is_true_verdict }

// A larger story isn't played on the grid, which would cost it time and memory.
const max_grid_scenes = grid.max_scenes
const max_grid_choices = 400

// Whether a scene has to be told its cause, unless that hangs on a thousandth of a range.
spec fn is_owed_a_cause(story: Story, at: Size) -> Bool {
  story.scenes.size <= 100
    and story.scenes.sum(scene => scene.entrances.size) <= 400
    and any first: Aim {
      any second: Aim {
        is_pair(story, first, second) and asks_only_for(story, at, first, second)
      }
    }
}

spec fn is_settled(story: Story, at: Size, verdict: Verdict) -> Bool {
  verdict != :undecided or hangs_on_a_thousandth(story, at)
}

// Returns what each scene's verdict would be without rounding. A sample of its players usually
// tells, and the grid is played for those of the dead scenes where it doesn't.
pub fn without_rounding(story: Story, dead: [Size]) -> List<Verdict> {
  require every at in dead { at < story.scenes.size }
  claim result.size == story.scenes.size
  claim every at, verdict in result { is_true_verdict(story, at, verdict) }
  claim every at in dead {
    if is_owed_a_cause(story, at) and result[at] == :undecided { hangs_on_a_thousandth(story, at) }
  }

  var verdicts = unrounded.verdicts(story)
  choice_count = story.scenes.sum(scene => scene.entrances.size)
  if story.scenes.size > max_grid_scenes or choice_count > max_grid_choices { return verdicts }

  // Scenes that ask for the same aims share one play, and none is tried twice.
  var waiting = dead.filter(at => verdicts[at] == :undecided)
  pairs = aims.pairs(story)
  for n, (first, second) in pairs {
    invariant every at in dead { waiting.has(at) or is_settled(story, at, verdicts[at]) }
    invariant every at in waiting {
      every done in pairs[..n] { not asks_only_for(story, at, done.0, done.1) }
    }

    is_suited = aims.scenes_asking_only_for(story, first, second)
    if not waiting.any(at => is_suited[at]) { continue }

    on_grid = grid.verdicts(story, first, second)
    for m, at in waiting {
      invariant every scene in dead {
        waiting.has(scene) or is_settled(story, scene, verdicts[scene])
      }

      invariant every done in waiting[..m] {
        if is_suited[done] { is_settled(story, done, verdicts[done]) }
      }

      if is_suited[at] { verdicts[at] = on_grid[at] }
    }

    waiting.retain(at => not is_suited[at])
  }

  verdicts
}
