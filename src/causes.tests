import ./reading
import ./sagas { Answer, Saga }

table answer_for(verdict: Verdict) -> Answer {
  :reachable   => :blamed
  :unreachable => :cleared
  :undecided   => :undecided
}

fn verdicts_on(story: Story) -> List<Verdict> {
  without_rounding(story, List.filled_by(story.scenes.size, at => Size(at)))
}

test "a scene that needs two traits gets a true answer, unless it hangs on a thousandth" (
  seed: u64,
) {
  saga = Saga.draw(seed, max_scenes: 40, ranges: [(0, 100), (-3, 7), (0, 5000), (-32_768, 32_767)])
  story = reading.read_story(saga.file())
  fair = saga.fair_answers()
  for at, verdict in verdicts_on(story) {
    if fair.get(story.scenes[at].name) is some(answers) { expect answers.has(answer_for(verdict)) }
  }
}

test "a scene's answer is the same whichever others are dead" (seed: u64, place: u8) {
  story = reading.read_story(Saga.draw(seed, max_scenes: 14, ranges: [(0, 100)]).file())
  at = Size(story.scenes.size - 1 - Int(place) % 8)
  expect without_rounding(story, [at])[at] == verdicts_on(story)[at]
}

// Trust and honour always add up to 100, so nobody gets to `crown`. The other endings, and the
// choices that lead to them, only make the story larger.
fn verdict_on_seesaw(scene_count: Int, choice_count: Int) -> Verdict {
  var file = "trait trust 0..100 starts 50\ntrait honour 0..100 starts 50\n"
  for n in 0..12 {
    file.add("scene s{n}\nchoice Kind -> s{n + 1}: trust +{n + 1}%, honour -{n + 1}%\n")
    file.add("choice Proud -> s{n + 1}: trust -9%, honour +9%\n")
  }

  file.add("scene s12\nchoice Kneel -> crown\n{"choice Leave -> e14\n".repeat(choice_count - 25)}")
  for n in 14..scene_count { file.add("ending e{n}\n") }

  story = reading.read_story("{file}ending crown requires trust >= 51 and honour >= 50")
  crown = story.scenes.find_where(scene => scene.name == "crown") else panic("it's a scene")
  verdicts_on(story)[crown]
}

test "the grid is for stories of up to 100 scenes and 400 choices" {
  expect verdict_on_seesaw(100, 400) == :unreachable
  expect verdict_on_seesaw(101, 400) == :undecided and verdict_on_seesaw(100, 401) == :undecided
}

test "a story with no traits is decided, however many ways there are to play it" {
  scenes = List.filled_by(20, n => "scene s{n}\n{"choice On -> s{n + 1}\n".repeat(3)}").join("")
  verdicts = verdicts_on(reading.read_story("{scenes}ending s20\nending lost"))
  expect verdicts.count(verdict => verdict == :unreachable) == 1 and not verdicts.has(:undecided)
}
