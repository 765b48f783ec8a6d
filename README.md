# Story Stat Reachability

`storystat` follows rounded percentage changes to a character's traits through a branching story.
It reports dead scenes and whether rounding caused them, choices that round to no effect, and a
route to each reachable ending.

    stet build -o tmp/storystat
    tmp/storystat examples/latarnia.story

```text
7 scenes: 6 reachable, 1 unreachable, 0 undecided.
Found 15 states, with rounding down.

Dead scenes
  tajemnica (line 22)
    It requires zaufanie >= 90. The closest a player comes is zaufanie 88, strach 6.
    Rounding is the cause: without it, a player could get here.

Choices that round to no effect for every player
  "Pochwal zupę" (line 11): zaufanie +2% does nothing at zaufanie 63 to 86

Choices that round to no effect for some players
  "Podaj jej rękę" (line 15): zaufanie +8% does nothing at zaufanie 88

Routes to endings
  przyjaźń (line 23)
    start in przystań: zaufanie 70, strach 8
    "Pomóż nieść sieci" (line 7) -> kuchnia: zaufanie 86, strach 8
    "Pochwal zupę" (line 11) -> schody: zaufanie 86, strach 8
    "Podaj jej rękę" (line 15) -> galeria: zaufanie 87, strach 8
    "Patrzcie na morze" (line 20) -> przyjaźń: zaufanie 87, strach 8
  …
```

Give `-` as the file to read standard input.

| Exit code | Meaning |
|-|-|
| 0 | Every scene is reachable, and no change rounds to nothing for every player. |
| 1 | There's a dead scene, or a change that rounds to nothing for every player. |
| 2 | The story, the command line or the output failed. A mistake in the story is given with its line. |
| 3 | Nothing is known to be wrong, but the state limit left a scene or a choice undecided. |

## Writing a story
A story is a UTF-8 text file, whose lines end with LF or CR LF. Indentation is optional, and a line
that begins with `#` is a comment.

```text
rounding down
trait trust 0..100 starts 50
trait fear 0..20 starts 5

scene gate
  choice Tell the truth -> hall: trust +20%, fear -50%
  choice Say nothing -> hall

scene hall
  choice Ask to stay -> home
  choice Leave -> road

ending home requires trust >= 60 and fear < 5
ending road
```

- **`rounding`** is `down`, `nearest` (a half goes up), `even` (a half goes to the even number) or
  `up`. It applies to the size of each change. It's `nearest` unless you say, so set it to what your
  engine does. **An engine that rounds the new value can differ,** and no setting matches it in every
  case. In 0..100 with `down`, 25 -10% is 23 here and 22 there.
- **`trait`** gives a name, a range and a first value. There can be 8, within -32768..32767.
- **`scene`** is followed by its choices, and **`ending`** has none. The first one is the start.
  Names are made of letters, digits, `_`, `-` and `.`. A story can't have loops.
- **`choice`** has a label, then `->` and a scene. `trust +20%` adds 20% of the distance left to
  the maximum, and `-20%` takes away 20% of the distance to the minimum. Percentages are whole.
  A label may have `#`, `:`, `-` and `>`, but a choice with a second `->` is a mistake. A comment
  goes on a line of its own, where it may have anything.
- **`requires`** compares traits with numbers by `>=`, `<=`, `>`, `<`, `=` or `!=`. It's tested after
  the choice's changes, and a player who would fail it can't take that choice.

## The state limit
A state is one combination of trait values in one scene. `--max-states N` is the most that a scene
keeps. When a scene has more, the search goes on with those it kept. A scene beyond it is still
reachable if a route is found, and is otherwise undecided. A change is undecided too if the players
who were left out could make it one that does nothing for everyone.

By default the limit is 50 million divided by the number of scenes, which took up to 1.7 GB in our
trials. The time grows with the changes that each scene offers. It was about 20 seconds with four
choices of two changes each, and over two minutes with ten choices of eight.

## When a dead scene is told its cause
The cause is always told if both of these hold:
- The story has up to 100 scenes and 400 choices.
- The requirements of the dead scene, and of every scene from which choices can lead to it, name at
  most two traits between them. Each of the two has only floors (`>=`, `>`) or only ceilings (`<=`,
  `<`). Other traits, and requirements elsewhere in the story, make no difference.

The one exception is an answer that hangs on a thousandth of a trait's range, which is a tenth of a
point in 0..100. That means that an unrounded player gets there with all those requirements eased by
that much, and none does with them all tightened by that much.

This takes up to about 0.2 seconds for each pair of traits. The slowest story that we could make, with
56 dead endings that each set a different pair against each other, took about 8 seconds.
`--max-states` has no effect on a dead scene's cause.

For any other dead scene, unrounded values are too many to keep, so they're sampled. Its cause may be
undecided in two cases:
- There are more than 256 ways to get to it, or to a scene before it (fewer in a story of thousands
  of scenes). Six scenes of three choices are enough, and it's common then if the dead scene
  requires traits that are traded against each other.
- A trait has been changed more than six times, and comes within about a trillionth of a requirement.

The scene is dead either way.

## What's proved, and what's tested
These are proved, for every story once it has been read:
- A change is its percentage of the distance left, rounded once. No way of playing, and no state that
  the search keeps, has a trait outside its range.
- A scene lets a player in just when all of its requirements hold, and each of the six comparisons
  means what its symbol says.
- Each scene that's called reachable has a route, which passes every requirement on the way and
  replays to exactly the values that it states.
- No way of playing gets to a scene that's called unreachable.
- A scene's states are all different, and a player can really have each one. There are no more than
  the limit, and the limit is only said to be hit where the scene is full and a real player's state
  was left out. A scene is undecided just when no player was found in it, and some choices lead to it
  from such a scene.
- If a change is said to round to nothing for every player, there's no way of playing in which it
  works. The values shown for a change are the lowest and highest at which it was found to do
  nothing. Unless it's marked undecided, they belong to players who can take the choice, if anyone
  can.
- If a full search finds that a change does nothing for every player, then with any limit it's still
  listed as that or as undecided, or else its scene is undecided.
- If rounding is called the cause of a dead scene, some way of playing gets there with exact
  fractions. If it "would be dead without rounding too", none does.
- In a story that has traits, a dead scene that meets the two conditions above is told its cause,
  unless that hangs on a thousandth of a range.

The proofs start from the story as it was read, and stop at the findings, before they're put into
words. They don't rule out a crash, or running out of memory. For any other dead scene, they allow
the answer that its cause couldn't be decided. That it's decided outside the sample's two cases, and
in a story with no traits, is only tested.

The rest is only tested:
- Reading the file, and the line that a mistake or a loop is blamed on, by examples and by random
  stories of any shape. That includes refusing a second `->`.
- The report's words and which findings go under each heading, the closest values for a dead scene,
  and whether the outcome is a problem. These are compared with a separate player that tries every
  route through small random stories, with and without a state limit. The causes are also compared
  with a separate player's, on random stories of up to 40 scenes that trade two traits.
- The exit codes, the default limit, and that a label or a mistake can't control the terminal.
- Large stories, which the scripts in test/ run through the built program. slow/memory.sh measures
  the memory that a dead scene adds, and is run by hand.
