import ./fixtures { SmallLimit }
import ./model { Plan }
import ./printed { expect_example, gets_stuck, may_get_stuck, report_on }

test "a player whom neither ending lets in is shown his route" {
  expect_example("ferry", :has_problems)
}

test "behind the limit, a stuck player gets a route even if all who were found are stuck" {
  file = """
    trait x 0..9 starts 0
    scene a; choice Low -> b: x +1; choice High -> b: x +2
    scene b; choice On -> c if x > 5
    ending c
    """
  expect report_on(file).section(gets_stuck) == ["b (line 5)", "Every player is stuck here."]
  expect report_on(file, limit: 1).section(gets_stuck)
    == ["b (line 5)", "start in a: x 0", "\"Low\" (line 3) -> b: x 1"]
}

test "the stuck players are those that trying every way to play finds" (
  plan: Plan,
  limit: SmallLimit?,
) {
  found = report_on(plan.file(), limit)
  (listed, doubted) = (found.entries(gets_stuck), found.section(may_get_stuck))
  first_crowded = plan.first_crowded(limit)
  var titles = List<Text>(), in_doubt = List<Text>()
  for scene in model.file_order {
    title = plan.title_of(scene)
    present = plan.players_in(scene)
    stuck_count = present.count(player => plan.is_stuck(player))
    is_undecided = found.section("Undecided scenes").has(title)
    if listed.first_where(entry => entry[0] == title) is some(entry) {
      titles.push(title)
      expect stuck_count > 0
      if scene < first_crowded and stuck_count == present.size {
        expect entry[1..] == ["Every player is stuck here."]
      } else {
        player = plan.replay(entry[1..])
        expect player.scene == scene and plan.is_stuck(player)
      }
    } else if scene >= first_crowded and not is_undecided and not plan.is_plainly_safe(scene) {
      in_doubt.push(title)
    } else {
      expect stuck_count == 0 or is_undecided
    }
  }

  expect listed.map(entry => entry[0]) == titles and doubted == in_doubt
}
