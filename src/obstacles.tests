import ./fixtures { SmallLimit }
import ./model { Plan }
import ./printed { expect_example, report_on, scene_cause }

test "a dead scene says what keeps players out" {
  found = report_on("""
    trait x 0..100 starts 0
    trait y 0..100 starts 0
    scene a
      choice One -> b: x +80%
      choice Both -> b: x +45%, y +48%
    scene b
      choice Skip -> vault
      choice Try -> vault: y +2%
    scene vault requires x >= 50 and y > 50
      choice On -> treasure
    ending treasure
    ending lost
    """)
  expect found.section("Dead scenes") == [
    "vault (line 9)",
    "It requires x >= 50 and y > 50. The closest a player comes is x 45, y 49.",
    scene_cause(:cleared),
    "treasure (line 11)",
    "Only dead scenes lead here.",
    scene_cause(:cleared),
    "lost (line 12)",
    "No choice leads here.",
    scene_cause(:cleared),
  ]
}

test "the start is dead if the first values don't meet its requirements" {
  expect report_on("trait x 0..9 starts 3\nending a requires x != 3").section("Dead scenes") == [
    "a (line 2)",
    "It requires x != 3. The closest a player comes is x 3.",
    scene_cause(:cleared),
  ]
}

test "a start that lets nobody in leaves every scene dead" { expect_example("shut", :has_problems) }

test "dead scenes are explained as by trying every way to play" (plan: Plan, limit: SmallLimit?) {
  first_crowded = plan.first_crowded(limit)
  could_be_reached = plan.reached_without_rounding()
  dead =
    model.file_order.filter(scene => scene < first_crowded and plan.states_in(scene).is_empty())
  listed = report_on(plan.file(), limit).entries("Dead scenes")
  expect listed.size == dead.size
  for n, scene in dead {
    cause = scene_cause(if could_be_reached[scene] { :blamed } else { :cleared })
    expect plan.reasons_for(scene).any(reason => listed[n] == [plan.title_of(scene), reason, cause])
  }
}
