import ../fixtures { example }
import ../model { Plan }
import ../reading

type SmallSample = Int where 0 <= it <= 8

// The cause for each scene and choice, and whether the slow player gets there.
fn causes_and_truths(plan: Plan, sample_size: Size) -> List<(Cause, Bool)> {
  story = reading.read_story(plan.file())
  (reached, taken) = (plan.reached_without_rounding(), plan.taken_without_rounding())
  found = causes(story, sample_size)
  var pairs = List<(Cause, Bool)>()
  for at, scene in story.scenes {
    pairs.push((found[at].scene, reached[at]))
    for n, choice in scene.entrances {
      pairs.push((found[at].entrances[n], taken.has(choice.label)))
    }
  }

  pairs
}

test "the sample agrees with trying every way to play, when all fit in it" (plan: Plan) {
  for (cause, is_reached) in causes_and_truths(plan, 256) {
    expect cause == if is_reached { :rounding } else { :not_rounding }
  }
}

test "a small sample never gives a wrong answer" (plan: Plan, sample_size: SmallSample) {
  for (cause, is_reached) in causes_and_truths(plan, sample_size) {
    expect cause == :undecided or (cause == :rounding) == is_reached
  }
}

// Four choices in each of four scenes, of which each changes a trait of its own.
test "each of 256 ways to play is remembered" {
  var file = List.filled_by(4, n => "trait t{n} 0..100 starts 0\n").join("")
  for n in 0..4 {
    file.add("scene s{n}\n")
    for size in 1..=4 { file.add("choice Up -> s{n + 1}: t{n} +{size}%\n") }
  }

  (last, expected) = each((2, Cause.rounding), (0, :not_rounding))
  gate = "t0 = 2 and t1 = 3 and t2 = 2 and t3 = {last}"
  story = reading.read_story("{file}scene s4\nchoice On -> s5\nending s5 requires {gate}")
  expect causes(story)[5].scene == expected
}

// Forty scenes of two choices each. The best player ends with 100 - 50 * 0.9^40, or about 99.26.
fn last_cause(requirement: Str) -> Cause {
  var file = "trait x 0..100 starts 50\n"
  for n in 0..40 {
    file.add("scene s{n}\nchoice Up -> s{n + 1}: x +10%\nchoice Down -> s{n + 1}: x -7%\n")
  }

  causes(reading.read_story("{file}ending s40 requires {requirement}"))[40].scene
}

test "a threshold is decided even with a trillion routes" {
  expect last_cause("x >= 99") == :rounding and last_cause("x >= 100") == :not_rounding
  expect last_cause("x <= 3") == :rounding and last_cause("x <= 2") == :not_rounding
  expect last_cause("x = 50") == :undecided
}

// Eight times +99% leaves trust short of 100 by less than a trillionth.
test "a value too close to its bound for twelve places is undecided" {
  expect causes(reading.read_story(example("brink.story")))[8].scene == :undecided
}

test "a value too close to an `if` is undecided, since that's tested before the changes" {
  (file, _) = example("brink.story").cut_text("ending s8")
  (needed, expected) = each(("< 100", Cause.undecided), ("> 99", :rounding), ("= 0", :not_rounding))
  story =
    reading.read_story("{file}scene s8\nchoice On -> s9 if trust {needed}: trust = 0\nending s9")
  expect causes(story)[9] == Causes { scene: expected, entrances: [expected] }
}

test "scenes share the players only while they're held at once" {
  expect share_of_players(List.filled_by(10_000, at => min(at + 1, 9_999))) == 250_000
  expect share_of_players(List.filled(10_000, 9_999)) == 50
  expect share_of_players(List.filled(100_000, 99_999)) == 16
}
