// Gathers all that a report tells of a search, in the file's order. report.stet has the words.
import ./causes/causes
import ./causes/exact { Cause }
import ./choices
import ./ignoring
import ./obstacles { ChoiceObstacle, SceneObstacle }
import ./search { Search }
import ./stalls { Stall }
import ./story { ChoiceId, Goal, StatIndex, Step }
import ./stuck { Trap }

// A scene is given by its position in the story.
pub data Findings {
  state_count: Int,
  crowding: Crowding?,
  dead_scenes: List<DeadScene> = [],
  undecided_scenes: List<Size> = [],
  dead_choices: List<DeadChoice> = [],
  undecided_choices: List<ChoiceId> = [],
  causes: Map<Goal, Cause> = Map(),  // For each dead scene and each dead choice.
  traps: List<TrappingScene> = [],
  undecided_traps: List<Size> = [],
  stalls: List<StalledChange> = [],

  // The reachable ones. Their routes aren't kept, since together they can dwarf the story.
  endings: List<Size> = [],
}

// Where the state limit was hit, and the traits that could still be ignored to make room.
pub data Crowding { limit: Int, first_scene: Size, other_count: Int, ignorable: List<Text> }

pub data DeadScene { scene: Size, obstacle: SceneObstacle }
pub data DeadChoice { choice: ChoiceId, obstacle: ChoiceObstacle }
pub data StalledChange { choice: ChoiceId, stat: StatIndex, stall: Stall }

// The route leads to a player who's stuck there, and is none if every player is.
pub data TrappingScene { scene: Size, route: List<Step>? }

pub type Outcome = clean | has_problems | undecided

pub fn Findings.of(search: Search) -> Findings {
  story = search.story
  scenes = List.filled_by(story.scenes.size, at => Size(at)).sorted_by(at => story.scenes[at].line)
  var found = Findings {
    state_count: search.reaches.sum(reach => reach.states.size),
    crowding: crowding(search, scenes),
  }

  var traps = stuck.find_traps(search)
  for scene in scenes {
    found.add_scene(search, scene)
    if traps[scene].take() is some(trap) { found.add_trap(scene, trap) }
  }

  for choice in choices_of_reachable_scenes(search) {
    found.add_choice(search, choice)
    found.add_stalls(search, choice)
  }

  dead_goals = found.dead_scenes.map(dead => Goal.scene(dead.scene))
    + found.dead_choices.map(dead => Goal.choice(dead.choice))
  found.causes = causes.find_causes(story, dead_goals)
  found
}

// A change that does nothing for only some players is neither a problem nor in doubt.
pub fn Findings.outcome(self) -> Outcome {
  has_problems = not @dead_scenes.is_empty()
    or not @dead_choices.is_empty()
    or not @traps.is_empty()
    or @stalls.any(change => change.stall.extent == :everyone)
  is_in_doubt = not @undecided_scenes.is_empty()
    or not @undecided_choices.is_empty()
    or not @undecided_traps.is_empty()
    or @stalls.any(change => change.stall.extent is :undecided | :unchecked)
  if has_problems { :has_problems } else if is_in_doubt { :undecided } else { :clean }
}

// A choice in any other scene isn't reported, since its scene is.
fn choices_of_reachable_scenes(search: Search) -> List<ChoiceId> {
  var ids = search.story.choice_ids()
  ids.retain(id => search.verdict(search.story.choice(id).from) == :reachable)
  ids.sort_by_int(id => search.story.choice(id).line)
  ids
}

fn crowding(search: Search, scenes: [Size]) -> Crowding? {
  crowded = scenes.filter(at => search.reaches[at].hit_limit)
  first_scene = try crowded.first()
  Crowding {
    limit: search.reaches[first_scene].states.size,
    first_scene,
    other_count: crowded.size - 1,
    ignorable: ignoring.ignorable_names(search.story),
  }
}

fn Findings.add_scene(edit self, search: Search, scene: Size) {
  match search.verdict(scene) {
    :reachable => if search.story.scenes[scene].is_ending { @endings.push(scene) }
    :undecided => @undecided_scenes.push(scene)
    :unreachable => {
      obstacle = obstacles.scene_obstacle(search, scene)
      @dead_scenes.push(DeadScene { scene, obstacle })
    }
  }
}

fn Findings.add_trap(edit self, scene: Size, take trap: Trap) {
  match take trap {
    :everyone => @traps.push(TrappingScene { scene, route: none })
    :someone(route) => @traps.push(TrappingScene { scene, route })
    :undecided => @undecided_traps.push(scene)
  }
}

fn Findings.add_choice(edit self, search: Search, choice: ChoiceId) {
  match choices.verdict(search, choice) {
    :reachable => {}
    :undecided => @undecided_choices.push(choice)
    :unreachable => {
      obstacle = obstacles.choice_obstacle(search, choice) else return
      @dead_choices.push(DeadChoice { choice, obstacle })
    }
  }
}

fn Findings.add_stalls(edit self, search: Search, choice: ChoiceId) {
  for stat in 0..search.story.stats.size {
    stall = stalls.find_stall(search, choice, stat) else continue
    @stalls.push(StalledChange { choice, stat, stall })
  }
}
