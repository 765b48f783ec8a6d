# Story Stat Reachability

`storystat` follows rounded percentage changes to a character's traits through a branching story.
It reports dead scenes and choices and whether rounding caused them, scenes where a player gets
stuck, choices that round to no effect, and a route to each reachable ending.

    stet build -o tmp/storystat
    tmp/storystat examples/latarnia.story

```text
7 scenes: 6 reachable, 1 unreachable, 0 undecided.
Found 15 states, with rounding down.

Dead scenes
  tajemnica (line 22)
    It requires zaufanie >= 90. The closest a player comes is zaufanie 88, strach 6.
    Rounding is the cause: without it, a player could get here.

Scenes where a player gets stuck
  galeria (line 18)
    start in przystań: zaufanie 70, strach 8
    "Zapytaj o wrak" (line 8) -> kuchnia: zaufanie 63, strach 14
    "Pochwal zupę" (line 11) -> schody: zaufanie 63, strach 14
    "Podaj jej rękę" (line 15) -> galeria: zaufanie 65, strach 14

Choices that round to no effect for every player
  "Pochwal zupę" (line 11): zaufanie +2% does nothing at zaufanie 63 to 86

Choices that round to no effect for some players
  "Podaj jej rękę" (line 15): zaufanie +8% does nothing at zaufanie 88

Routes to endings
  przyjaźń (line 23)
    start in przystań: zaufanie 70, strach 8
    "Pomóż nieść sieci" (line 7) -> kuchnia: zaufanie 86, strach 8
    "Pochwal zupę" (line 11) -> schody: zaufanie 86, strach 8
    "Podaj jej rękę" (line 15) -> galeria: zaufanie 87, strach 8
    "Patrzcie na morze" (line 20) -> przyjaźń: zaufanie 87, strach 8
  …
```

Give `-` as the file to read standard input.

| Exit code | Meaning |
|-|-|
| 0 | Every scene is reachable, every choice can be taken, nobody gets stuck, and no change rounds to nothing for every player. |
| 1 | There's a dead scene, a dead choice, a stuck player, or a change that rounds to nothing for every player. |
| 2 | The story, the command line or the output failed. A mistake in the story is given with its line. |
| 3 | Nothing is known to be wrong, but the state limit left something undecided. |
| 102 | Memory ran out. A lower `--max-states` needs less. |

## Writing a story
A story is a UTF-8 text file, whose lines end with LF or CR LF. Indentation is optional, and a line
that begins with `#` is a comment. Any other line break with text on both sides is a mistake, even in
a comment or a label, since an editor may show it as two lines. Those are a lone carriage return, a
vertical tab, a form feed, U+0085, U+2028 and U+2029. At either end of a line they're blank space.

```text
rounding down
trait trust 0..100 starts 50
trait fear 0..20 starts 5

scene gate
  choice Tell the truth -> hall: trust +20%, fear -50%
  choice Say nothing -> hall

scene hall
  choice Ask to stay -> home
  choice Leave -> road

ending home requires trust >= 60 and fear < 5
ending road
```

- **`rounding`** is `down`, `nearest` (a half goes up), `even` (a half goes to the even number) or
  `up`. It applies to the size of each percentage change. It's `nearest` unless you say, so set it to
  what your engine does. **An engine that rounds the new value can differ,** and no setting matches
  it in every case. In 0..100 with `down`, 25 -10% is 23 here and 22 there.
- **`trait`** gives a name, a range and a first value. There can be 8, within -32768..32767.
- **`scene`** is followed by its choices, and **`ending`** has none. The first one is the start.
  Names are made of letters, digits, `_`, `-` and `.`. A story can't have loops.
- **`choice`** has a label, then `->` and a scene. `trust +20%` adds 20% of the distance left to
  the maximum, and `-20%` takes away 20% of the distance to the minimum. Percentages are whole.
  A label may have `#`, `:`, `-` and `>`, but a choice with a second `->` is a mistake. A comment
  goes on a line of its own, where it may have arrows too.
- **A label can't have an `if` or a change,** since those go after the scene. It's a mistake if it
  has the whole word `if`, a trait's name and a comparison's sign, as in `Bribe him if gold >= 20`,
  or `:`, a trait's name, `+`, `-` or `=` and a number, as in `Tell the truth: trust +20%`. Spacing
  and names match as they do after the arrow. Other labels are fine, such as `Ask if trust matters`
  and `Buy a pass (gold -10)`. Only the story's own traits count, ignored ones included, so **a
  misspelled trait isn't caught:** `Bribe him if glod >= 20 -> yard` lets everyone through.
- **Points and set values** go where percentages do. `gold -10` or `gold +10` moves a trait by 1 to
  65535 points, and stops at the end of its range. `pass = 1` sets a trait, to a value that has to be
  in its range. Neither is rounded, so neither is ever listed as rounding to no effect. A choice
  changes each trait at most once.
- **`requires`** compares traits with numbers by `>=`, `<=`, `>`, `<`, `=` or `!=`. It's tested after
  the choice's changes, and a player who would fail it can't take that choice.
- **`if`** comes after a choice's scene and before its changes. It's written like `requires`, but is
  tested before the changes. A player can take a choice when he meets its `if` and then its target's
  requirements.

## Dead choices and stuck players
This is examples/toll.story, and its report.

```text
trait gold 0..30 starts 10
trait pass 0..1 starts 0

scene market
  choice Buy a pass -> gate if gold >= 10: gold -10, pass = 1
  choice Work -> gate: gold +5

scene gate
  choice Show the pass -> yard if pass = 1
  choice Bribe him -> yard if gold >= 20: gold -20

ending yard
```

```text
3 scenes: 3 reachable, 0 unreachable, 0 undecided.
Found 4 states, with rounding nearest.

Dead choices
  "Bribe him" (line 10)
    It needs gold >= 20. The closest a player comes is gold 15, pass 0.
    It would be dead without rounding too.

Scenes where a player gets stuck
  gate (line 8)
    start in market: gold 10, pass 0
    "Work" (line 6) -> gate: gold 15, pass 0

Routes to endings
  yard (line 12)
    start in market: gold 10, pass 0
    "Buy a pass" (line 5) -> gate: gold 0, pass 1
    "Show the pass" (line 9) -> yard: gold 0, pass 1
```

Four sections follow "Undecided scenes". They cover only reachable scenes, in the file's order.
- **Dead choices** are those that no player can take, and give exit 1. If nobody meets the `if`, the
  entry says `It needs …`, with the closest values before the changes. Otherwise it says
  `yard requires …`, with the closest values after them, among those who meet the `if`. That second
  kind is left out when `yard` is a dead scene. Then comes the cause, as for a dead scene.
- **Undecided choices** are those that none of the players found can take, in a scene that's behind
  the state limit. They count toward exit 3.
- **Scenes where a player gets stuck** are those, other than endings, where some player can take no
  choice, and give exit 1. Each has a route to one such player, or says `Every player is stuck here.`
  if that's so and the scene isn't behind the limit.
- **Scenes where a player may get stuck (undecided)** are the other scenes behind the limit, apart
  from endings and those that have a choice with no `if` whose target requires nothing. They count
  toward exit 3.

A dead scene's closest player has met the `if` of the choice that he came by. If choices lead there
from reachable scenes, but nobody meets any of their `if`s, it says `Only dead choices lead here.`
When nobody can take a choice, its percentages are judged on the players who meet its `if`.

## The state limit
A state is one combination of trait values in one scene. `--max-states N` is the most that a scene
keeps. When a scene has more, the search goes on with those it kept. That scene is *behind the
limit*, and so is each one that choices lead to from there. Such a scene is still reachable if a
route is found, and is otherwise undecided. A change is undecided too if the players who were left
out could make it one that does nothing for everyone. A change that does nothing for only some players
may not be listed at all.

If a story hits the limit, try [leaving a trait out](#leaving-a-trait-out) with `--ignore` before you
raise it. Each trait multiplies the states, so that often decides everything at once. The report
names the traits that you could still leave out, if there are any:

```text
Some findings may be missing. Raise the limit with --max-states.
Or leave out a trait that nothing tests, with --ignore: mood, fear.
```

**One choice can fill a scene, so the order of choices can matter under the limit.** A scene keeps
the first states that it finds. If the players who `Leave it` fill it, none is kept who chose
`Take it` on the next line, and a door that needs that key is undecided. Swapping the two lines can
decide it, where even a far higher limit doesn't.

By default the limit is 50 million divided by the number of scenes, which took up to 2 GB in our
trials. The time grows with the changes that each scene offers. It was about 20 seconds with four
choices of two changes each, and over two minutes with ten choices of eight.

## Leaving a trait out
    tmp/storystat chapter.story --ignore honor --ignore strach

`--ignore TRAIT` checks the story as if that trait had been cut from it, with the file's own line
numbers. Give it once for each trait, in any order, with or without `--max-states`. Names match as
they do in the story, and naming a trait twice is the same as naming it once.
- Its changes aren't followed, so players who differ only in ignored traits are one state, and it
  uses up none of the state limit.
- Its values aren't shown. Its changes aren't listed as rounding to no effect, and don't count toward
  the exit code. A choice's other changes are judged as before.
- The line after `Found … states` says `Ignoring strach, honor.`, in the story's order.
- It still counts as one of the story's 8 traits.

**A trait that any `requires` or `if` tests can't be ignored.** It decides where players can go, so
without it the report could show a route that can't be played, or miss a stuck player. That goes for
any test, even one that every value passes. Such a trait, or a name that isn't a trait's, gives no
report and exit 2:

```text
storystat: can't ignore `strach`: line 23 tests it, so it decides where players can go
```

## When a dead scene or choice is told its cause
Points, set values and `if`s all apply when the story is played without rounding. The cause is always
told if both of these hold:
- The story has up to 100 scenes and 400 choices.
- The requirements name at most two traits between them, and each of the two has only floors (`>=`,
  `>`) or only ceilings (`<=`, `<`). That counts the requirements of every scene, and the `if` of
  every choice, that can lead there. It also counts a dead scene's own requirements, or a dead
  choice's own `if` and its target's requirements. Other traits, and requirements elsewhere in the
  story, make no difference. A key counts as one of the two. Write `pass > 0` for it, since
  `pass = 1` isn't a floor.

The one exception is an answer that hangs on a thousandth of a trait's range, which is a tenth of a
point in 0..100. That means that an unrounded player gets there with all those requirements eased by
that much, and none does with them all tightened by that much.

**A trait that no percentage in the story changes is never rounded,** so the exception doesn't apply
to it. Its requirements are neither eased nor tightened, whatever its range, and a price or a key that
can only be met exactly doesn't hide the cause.

Causes take up to about 0.3 seconds for each pair of traits. The slowest story that we could make, with
56 dead choices that each set a different pair against each other, took about 15 seconds.
`--max-states` has no effect on a cause.

For any other dead scene or choice, unrounded values are too many to keep, so they're sampled. Its
cause may be undecided in two cases:
- There are more than 256 ways to get to it, or to a scene before it (fewer in a story of thousands
  of scenes). Six scenes of three choices are enough, and it's common then if the dead scene
  requires traits that are traded against each other.
- A trait has been changed by more than six percentages, and comes within about a trillionth of a
  requirement.

The scene or the choice is dead either way.

## What's proved, and what's tested
These are proved, for every story once it has been read:
- A change is its percentage of the distance left, rounded once, or its points up to the end of the
  range, or the value that it sets. No way of playing, and no state that the search keeps, has a trait
  outside its range.
- A scene lets a player in just when all of its requirements hold, a choice is offered just when all
  of its `if` does, and each of the six comparisons means what its symbol says.
- Each scene that's called reachable has a route, which passes every requirement and `if` on the way
  and replays to exactly the values that it states.
- No way of playing gets to a scene that's called unreachable.
- No way of playing takes a choice that's found to be dead. With any limit, a choice that nobody can
  take is found to be dead or undecided. The report may show that only by listing the scene that it's
  in, or the dead scene that it leads to.
- With any limit, a scene where a player can get stuck is found as one where a player gets or may get
  stuck, or else the scene is undecided.
- Where a player is said to get stuck, the route there replays, and leaves no choice to take. Where
  every player is said to be stuck, some player gets there and none can go on.
- A scene's states are all different, and a player can really have each one. There are no more than
  the limit, and it's only said to be hit where the scene is full and a real player's state was left
  out. A scene is undecided just when it's behind the limit and no player was found in it.
- If a change is said to round to nothing for every player, there's no way of playing in which it
  works.
- The values shown for a change are the lowest and highest at which it was found to do nothing. If
  anyone can take the choice, they belong to players who can, unless the change is marked undecided.
- If a full search finds that a change does nothing for every player, then with any limit it's still
  found as that or as undecided, or else its scene is undecided. A limit can hide one that does
  nothing for only some players.
- If rounding is called the cause of a dead scene or choice, some way of playing gets there, or takes
  it, with exact fractions. If it "would be dead without rounding too", none does.
- In a story that has traits, a dead scene or choice that meets the two conditions above is told its
  cause, unless that hangs on a thousandth of the range of a trait that some percentage changes.
- Without `--ignore`, the story is checked as it was read. With it, the cut story has the same scenes,
  choices, lines, requirements and `if`s as the whole one. The same routes can be played in both, with
  the same values for the traits that are left, and a player is stuck in both or in neither. The rules
  above are then about the cut story.

The proofs start from the story as it was read, and stop at what's found for each scene, choice and
change, before that's gathered into a report. They don't rule out a crash, or running out of memory.

The rest is only tested:
- That any other dead scene or choice is told its cause, if the story has no traits or the sample's
  two cases don't apply.
- Reading the file, and the line that a mistake or a loop is blamed on, by examples and by random
  stories of any shape. That includes refusing a second `->`, an `if` or a change in a label, and a
  line break inside a line.
- The report's words and which findings go under each heading, the closest values for a dead scene or
  choice, and whether the outcome is a problem. That includes that a limit never makes a whole story
  pass. These are compared with a separate player that tries every route through small random
  stories, with and without a state limit. The causes are also compared with a separate player's, on
  random stories of up to 40 scenes that trade two traits, by percentages or only by points.
- That `--ignore` cuts just the traits that it names, and refuses only unknown or tested ones. That it
  gives the same causes, and uses as much of the limit, as a copy that's cut by hand. Random stories
  and large ones are compared with such copies. Which traits the report suggests for it is tested on
  random stories too.
- The exit codes, the default limit, and that a label or a mistake can't control the terminal.
- Large stories, which the scripts in test/ run through the built program. slow/memory.sh measures
  the memory that a dead scene adds, and is run by hand.
