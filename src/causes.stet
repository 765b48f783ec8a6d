// Tells whether rounding is what made a scene dead.
import ./exact { hangs_on_a_thousandth }
import ./search { Verdict }
import ./story { Story }
import ./aims { Aim, asks_only_for, is_pair }
import ./unrounded { is_true_verdict }

// Whether a scene has to be told its cause, unless that hangs on a thousandth of a range.
spec fn is_owed_a_cause(story: Story, at: Size) -> Bool {
  story.scenes.size <= 100
    and story.scenes.sum(scene => scene.entrances.size) <= 400
    and any first: Aim {
      any second: Aim {
        is_pair(story, first, second) and asks_only_for(story, at, first, second)
      }
    }
}

// Returns what each scene's verdict would be without rounding.
pub fn without_rounding(story: Story, dead: [Size]) -> List<Verdict> {
  claim result.size == story.scenes.size
  claim every at, verdict in result { is_true_verdict(story, at, verdict) }
  claim every at in dead {
    if is_owed_a_cause(story, at) and result[at] == :undecided { hangs_on_a_thousandth(story, at) }
  }

  _ = dead
  unrounded.verdicts(story)
}
