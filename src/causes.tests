import ./reading
import ./sagas { Answer, Saga }

table answer_for(verdict: Verdict) -> Answer {
  :reachable   => :blamed
  :unreachable => :cleared
  :undecided   => :undecided
}

fn verdicts_on(story: Story) -> List<Verdict> {
  without_rounding(story, List.filled_by(story.scenes.size, at => Size(at)))
}

test "a scene that needs two traits gets a true answer, unless it hangs on a thousandth" (
  seed: u64,
) {
  saga = Saga.draw(seed, max_scenes: 40, ranges: [(0, 100), (-3, 7), (0, 5000), (-32_768, 32_767)])
  story = reading.read_story(saga.file())
  fair = saga.fair_answers()
  for at, verdict in verdicts_on(story) {
    if fair.get(story.scenes[at].name) is some(answers) { expect answers.has(answer_for(verdict)) }
  }
}
