import ../printed { choice_cause, expect_example, report_on, scene_cause }
import ../reading
import ../sagas { Answer, Saga }

test "rounding is blamed for a scene that exact values would reach, and for those behind it" {
  found = report_on("""
    rounding down
    trait x 0..100 starts 91
    scene a
      choice On -> b: x +10%
    scene b
      choice On -> c: x +10%
    scene c requires x >= 92
      choice On -> d
    ending d
    """)
  expect found.section("Dead scenes") == [
    "c (line 7)",
    "It requires x >= 92. The closest a player comes is x 91.",
    scene_cause(:blamed),
    "d (line 9)",
    "Only dead scenes lead here.",
    scene_cause(:blamed),
  ]
}

test "rounding is neither blamed nor cleared when twelve places can't tell" {
  expect_example("brink", :has_problems)
}

test "an ending that needs two traded traits is told why it's dead" {
  expect_example(each("crown", "crown-lost", "voyage", "seesaw"), :has_problems)
}

test "an ending whose price a player meets exactly, or just misses, is told why it's dead" {
  expect_example(each("price", "short"), :has_problems)
}

test "a drawn story's report tells each cause, unless that hangs on a thousandth" (seed: u64) {
  saga = Saga.draw(seed, max_scenes: 14, ranges: [(0, 100)])
  fair = saga.fair_answers()
  found = report_on(saga.file())
  for entry in found.entries("Dead choices") {
    answers = fair.get(entry[0].cut(' ').0.trim_chars(ascii_set("\""))) else continue
    expect answers.any(answer => entry[2] == choice_cause(answer))
  }

  for entry in found.entries("Dead scenes") {
    answers = fair.get(entry[0].cut(' ').0) else continue
    expect answers.any(answer => entry[2..] == [scene_cause(answer)])
  }
}

table answer_for(cause: Cause) -> Answer {
  :rounding     => :blamed
  :not_rounding => :cleared
  :undecided    => :undecided
}

// The cause for each scene, by its name, and for each choice, by its label.
fn causes_in(story: Story) -> Map<Text, Cause> {
  var goals = Map<Text, Goal>()
  for at, scene in story.scenes { goals[scene.name] = :scene(at) }
  for id in story.choice_ids() { goals[story.choice(id).label] = :choice(id) }

  causes = find_causes(story, goals.values())
  Map.of(goals.keys(), name => (name, causes[goals[name]]))
}

test "a goal that needs two traits gets a true answer, unless it hangs on a thousandth" (
  seed: u64,
) {
  saga = Saga.draw(seed, max_scenes: 40, ranges: [(0, 100), (-3, 7), (0, 5000), (-32_768, 32_767)])
  causes = causes_in(reading.read_story(saga.file()))
  for name, answers in saga.fair_answers() { expect answers.has(answer_for(causes[name])) }
}

test "a trait that no percentage changes never leaves an answer hanging" (seed: u64) {
  money: List<Str> = each(["trust"], ["honour"], ["trust", "honour"])
  ranges = [(0, 60), (-3, 7), (0, 7001), (-32_768, 32_767)]
  saga = Saga.draw(seed, max_scenes: 24, ranges, money)
  causes = causes_in(reading.read_story(saga.file()))
  for name, answers in saga.fair_answers() {
    expect answers.has(answer_for(causes[name]))
    if money.size == 2 { expect causes[name] != :undecided }
  }
}

test "a scene's answer is the same whichever others are dead" (seed: u64, place: u8) {
  story = reading.read_story(Saga.draw(seed, max_scenes: 14, ranges: [(0, 100)]).file())
  at = Size(story.scenes.size - 1 - Int(place) % 8)
  goal = Goal.scene(at)
  expect find_causes(story, [goal])[goal] == causes_in(story)[story.scenes[at].name]
}

// Scenes that lead to s12, in which trust and honour always add up to 100.
fn seesaw() -> Text {
  var file = "trait trust 0..100 starts 50\ntrait honour 0..100 starts 50\n"
  for n in 0..12 {
    file.add("scene s{n}\nchoice Kind -> s{n + 1}: trust +{n + 1}%, honour -{n + 1}%\n")
    file.add("choice Proud -> s{n + 1}: trust -9%, honour +9%\n")
  }

  file
}

// Nobody gets to `crown`. The other endings, and the choices that lead to them, only make the story
// larger.
fn cause_in_seesaw(scene_count: Int, choice_count: Int) -> Cause {
  var file = seesaw()
  file.add("scene s12\nchoice Kneel -> crown\n{"choice Leave -> e14\n".repeat(choice_count - 25)}")
  for n in 14..scene_count { file.add("ending e{n}\n") }

  causes_in(reading.read_story("{file}ending crown requires trust >= 51 and honour >= 50"))["crown"]
}

test "the grid is for stories of up to 100 scenes and 400 choices" {
  expect cause_in_seesaw(100, 400) == :not_rounding
  expect cause_in_seesaw(101, 400) == :undecided and cause_in_seesaw(100, 401) == :undecided
}

test "a choice is told its cause, whatever the others that lead to its target ask for" {
  causes = causes_in(
    reading.read_story(
      seesaw() + """
        scene s12
          choice Kneel -> crown if trust >= 51: honour +1
          choice Bow -> crown if trust >= 51: honour +3
          choice Stand -> crown if trust = 51
        ending crown requires honour >= 51
        """
    )
  )
  expect causes["Kneel"] == :not_rounding and causes["Bow"] == :rounding
}

// The traits add up to 15,000 until the last choice. If that can be a percentage, a point is 6.67
// levels, so the grid rounds at every step. Otherwise it's exact.
test "the grid's error stays under a thousandth through 100 scenes of points" {
  var file = "trait x 0..15000 starts 1\ntrait y 0..15000 starts 14999\n"
  for n in 0..98 {
    file.add("scene s{n}\nchoice Buy -> s{n + 1}: x +1, y -1\n")
    file.add("choice Haggle -> s{n + 1}: x +{4 + n % 7 * 3}, y -{4 + n % 7 * 3}\n")
  }

  shrug = each("choice Shrug -> end: x +1%, y +1%", "")
  causes = causes_in(
    reading.read_story(
      file + """
        scene s98
          choice Near -> end if x >= 684 and y >= 14284
          choice Far -> end if x >= 716 and y >= 14316
          {shrug}
        ending end
        """
    )
  )
  expect causes["Near"] == :rounding and causes["Far"] == :not_rounding
}

test "a story with no traits is decided, however many ways there are to play it" {
  scenes = List.filled_by(20, n => "scene s{n}\n{"choice On -> s{n + 1}\n".repeat(3)}").join("")
  story = reading.read_story("{scenes}ending s20\nending lost")
  causes = causes_in(story).values()
  expect causes.count(cause => cause == :not_rounding) == 1 and not causes.has(:undecided)
}
