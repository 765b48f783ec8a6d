# Story Stat Reachability

`storystat` checks a branching story in which choices move a character's traits, such as trust, by a
percentage of the distance left. A game rounds each change to a whole number, and the lost fractions
can put a scene out of every player's reach. `storystat` follows every way to play. It tells you which
scenes and choices are dead and whether rounding is the cause, where a player gets stuck, which
choices round to no effect, and a route to each ending that can be reached.

## Checking a story
This story is examples/keeper.story.

```text
rounding down
trait trust 0..100 starts 80

scene gate
  choice Help the keeper -> hall: trust +24%
  choice Push past her -> hall: trust -50%

scene hall
  choice Praise the soup -> secret: trust +5%
  choice Leave -> road

ending secret requires trust >= 85
ending road
```

Build the program, and give it the story's file, or `-` to read standard input.

    stet build -o tmp/storystat
    tmp/storystat examples/keeper.story

It prints this report, and exits with 1 because it found a problem.

```text
4 scenes: 3 reachable, 1 unreachable, 0 undecided.
Found 5 states, with rounding down.

Dead scenes
  secret (line 12)
    It requires trust >= 85. The closest a player comes is trust 84.
    Rounding is the cause: without it, a player could get here.

Choices that round to no effect for some players
  "Praise the soup" (line 9): trust +5% does nothing at trust 84

Routes to endings
  road (line 13)
    start in gate: trust 80
    "Help the keeper" (line 5) -> hall: trust 84
    "Leave" (line 10) -> road: trust 84
```

Without rounding, helping the keeper and praising her soup would raise trust to 84.8 and then 85.56.
With rounding down, it stops at 84, so nobody hears the secret.

## Writing a story
A story is a UTF-8 text file. Indentation is optional, and a line that begins with `#` is a comment.
The rounding and the traits come first, and then the scenes. Names are made of letters, digits, `_`,
`-` and `.`.

- **`rounding down`** says how the size of each percentage change is made whole. It can be `down`,
  `nearest` (a half goes up), `even` (a half goes to the even number) or `up`. It's `nearest` unless
  you say, so set it to what your engine does. **An engine that rounds the new value can differ,** and
  no setting matches it in every case. In 0..100 with `down`, 25 -10% is 23 here and 22 there.
- **`trait trust 0..100 starts 80`** gives a trait its name, its range and its first value. A story
  can have 8 traits, with ranges within -32768..32767.
- **`scene gate`** is followed by its choices, and **`ending road`** has none. The first one in the
  file is the start. A story can't have loops.
- **`choice Leave -> road`** has a label, then `->` and the scene that it leads to. An `if` may come
  next, and then `:` and its changes.

This choice has every part:

```text
choice Buy a pass -> gate if gold >= 10 and pass = 0: gold -10, pass = 1, trust +5%
```

A choice can change each trait once, in one of three ways.
- **A percentage** is a whole number from 1 to 100. `trust +20%` adds 20% of the distance left to the
  maximum, and `trust -20%` takes away 20% of the distance to the minimum.
- **Points,** as in `gold +10` or `gold -10`, move a trait by 1 to 65535, and stop at the end of its
  range.
- **A set value,** as in `pass = 1`, has to be in the trait's range.

A scene or an ending can have requirements, as in `ending home requires trust >= 60 and fear < 5`.
They compare traits with numbers by `>=`, `<=`, `>`, `<`, `=` or `!=`, and `==` is read as `=`. A
choice's `if` is written in the same way. A player can take a choice when he meets its `if` before the
changes, and the requirements of the scene that it leads to after them.

## Reading a report
The report begins by counting the scenes and the states. A *state* is one combination of trait values
in one scene. Each of these sections follows if it has something to list.

- **Dead scenes** are those that no player can get to. Each entry says what keeps players out: its
  requirements, with the closest that any player comes, or that no choice leads there, or only dead
  scenes or dead choices do. Then it says whether rounding is the cause.
- **Dead choices** are those that no player can take. If nobody meets the `if`, the entry says
  `It needs …`, with the closest values before the changes. Otherwise it names the requirements that
  nobody meets, with the closest values after the changes. Then it gives the cause.
- **Scenes where a player gets stuck** are those, other than endings, where some player can take no
  choice. Each has a route to one such player, or says `Every player is stuck here.`
- **Choices that round to no effect** have a percentage that does nothing though there's distance
  left, either for every player or for some. Points and set values are never rounded, so they're
  never listed.
- **Routes to endings** shows one way to each reachable ending, with the values after each choice.

Any section that's marked *undecided* means that the story hit [the state limit](#the-state-limit).

| Exit code | Meaning |
|-|-|
| 0 | Every scene is reachable, every choice can be taken, nobody gets stuck, and no change rounds to nothing for every player. |
| 1 | There's a dead scene, a dead choice, a stuck player, or a change that rounds to nothing for every player. |
| 2 | The story, the command line or the output failed. A mistake in the story is given with its line. |
| 3 | Nothing is known to be wrong, but the state limit left something undecided. |
| 102 | Memory ran out. A lower `--max-states` needs less. |

### The state limit
`--max-states N` is the most states that one scene keeps. By default it's 50 million divided by the
number of scenes. When a scene has more, the search goes on with those that it kept. That scene is
*behind the limit*, and so is each one that choices lead to from there. Behind the limit, the report
marks these as undecided:
- A scene is undecided if no route to it was found.
- A choice is undecided if none of the players found can take it.
- A scene where no stuck player was found is one where a player *may* get stuck, unless it's an ending
  or has a choice with no `if` whose target requires nothing.
- A change is undecided if the players who were left out could make it one that does nothing for
  everyone. One that does nothing for only some players may not be listed at all.

Before you raise the limit, try leaving a trait out. Each trait multiplies the states, so that often
decides everything at once. The report names any traits that you could still leave out.

### Leaving a trait out
    tmp/storystat chapter.story --ignore honor --ignore mood

`--ignore TRAIT` checks the story as if that trait had been cut from it, with the file's own line
numbers. The trait uses up none of the state limit, its values aren't shown, and its changes aren't
judged. The report says `Ignoring honor, mood.` below its counts.

**A trait that any `requires` or `if` tests can't be ignored,** even if every value passes the test.
Without it, the report could show a route that can't be played, or miss a stuck player. Such a trait,
or a name that isn't a trait's, gives no report and exit 2.

## The fine print
### Labels and line breaks
A label may have `#`, `:`, `-` and `>`, but a choice with a second `->` is a mistake. A comment goes on
a line of its own, where it may have arrows too.

A label can't have an `if` or a change, since those go after the scene. It's a mistake if it has the
whole word `if`, a trait's name and a comparison's sign, as in `Bribe him if gold >= 20`. It's also one
if it has `:`, a trait's name, `+`, `-` or `=` and a number, as in `Tell the truth: trust +20%`. Spacing
and names match as they do after the arrow. Other labels are fine, such as `Ask if trust matters` and
`Buy a pass (gold -10)`. Only the story's own traits count, ignored ones included, so **a misspelled
trait isn't caught:** `Bribe him if glod >= 20 -> yard` lets everyone through.

Lines end with LF or CR LF. Any other line break with text on both sides is a mistake, even in a
comment or a label, since an editor may show it as two lines. Those are a lone carriage return, a
vertical tab, a form feed, U+0085, U+2028 and U+2029. At either end of a line they're blank space, with
one exception. A carriage return is refused if anything but spaces, tabs, form feeds and other carriage
returns parts it from that end, even if it's only a vertical tab or a no-break space.

### What the report leaves out
Choices and stuck players are only listed for reachable scenes. A choice that only fails the
requirements of a dead scene isn't listed, since that scene is. The closest player to any requirements
is one who has met the `if` of the choice that he came by. When nobody can take a choice, its
percentages are judged on the players who meet its `if`. Behind the limit, a stuck player always gets
a route, since not every player is known.

### Limits and ignored traits
**The order of choices can matter under the limit,** because a scene keeps the first states that it
finds. If the players who `Leave it` fill a scene, none is kept who chose `Take it` on the next line,
and a door that needs that key is undecided. Swapping the two lines can decide it, where even a far
higher limit doesn't.

The default limit took up to 2 GB in our trials. The time grows with the changes that each scene
offers. It was about 20 seconds with four choices of two changes each, and over two minutes with ten
choices of eight.

You can give `--ignore` in any order, and naming a trait twice is the same as naming it once. Names
match as they do in the story, and the report lists them in the story's order. An ignored trait still
counts as one of the story's 8.

### When a cause is told
To find a cause, the story is played again without rounding, but with its points, set values and
`if`s. `--max-states` has no effect on that. The cause is always told if both of these hold:
- The story has up to 100 scenes and 400 choices.
- The requirements name at most two traits between them, and each of the two has only floors (`>=`,
  `>`) or only ceilings (`<=`, `<`). That counts the requirements of every scene, and the `if` of
  every choice, that can lead there. It also counts a dead scene's own requirements, or a dead
  choice's own `if` and its target's requirements. A key counts as one of the two. Write `pass > 0`
  for it, since `pass = 1` isn't a floor.

The one exception is an answer that hangs on a thousandth of a trait's range, which is a tenth of a
point in 0..100. That means that an unrounded player gets there with all those requirements eased by
that much, and none does with them all tightened by that much. A trait that no percentage in the story
changes is never rounded, so its requirements are neither eased nor tightened. A price or a key that
can only be met exactly doesn't hide the cause.

These causes take up to about 0.3 seconds for each pair of traits, and the slowest story that we could
make took about 15 seconds.

For any other dead scene or choice, the unrounded players are too many to keep, so they're sampled. The
scene or the choice is dead either way, but its cause may be undecided in two cases:
- There are more than 256 ways to get to it, or to a scene before it (fewer in a story of thousands
  of scenes). Six scenes of three choices are enough, and it's common then if the dead scene
  requires traits that are traded against each other.
- A trait has been changed by more than six percentages, and comes within about a trillionth of a
  requirement.

## What's proved, and what's tested
These are proved, for every story once it has been read:
- A change is its percentage of the distance left, rounded once, or its points up to the end of the
  range, or the value that it sets. No way of playing, and no state that the search keeps, has a trait
  outside its range.
- A scene lets a player in just when all of its requirements hold, a choice is offered just when all
  of its `if` does, and each of the six comparisons means what its symbol says.
- Each scene that's called reachable has a route, which passes every requirement and `if` on the way
  and replays to exactly the values that it states.
- No way of playing gets to a scene that's called unreachable.
- No way of playing takes a choice that's found to be dead. With any limit, a choice that nobody can
  take is found to be dead or undecided. The report may show that only by listing the scene that it's
  in, or the dead scene that it leads to.
- With any limit, a scene where a player can get stuck is found as one where a player gets or may get
  stuck, or else the scene is undecided.
- Where a player is said to get stuck, the route there replays, and leaves no choice to take. Where
  every player is said to be stuck, some player gets there and none can go on.
- A scene's states are all different, and a player can really have each one. There are no more than
  the limit, and it's only said to be hit where the scene is full and a real player's state was left
  out. A scene is undecided just when it's behind the limit and no player was found in it.
- If a change is said to round to nothing for every player, there's no way of playing in which it
  works.
- The values shown for a change are the lowest and highest at which it was found to do nothing. If
  anyone can take the choice, they belong to players who can, unless the change is marked undecided.
- If a full search finds that a change does nothing for every player, then with any limit it's still
  found as that or as undecided, or else its scene is undecided. A limit can hide one that does
  nothing for only some players.
- If rounding is called the cause of a dead scene or choice, some way of playing gets there, or takes
  it, with exact fractions. If it "would be dead without rounding too", none does.
- In a story that has traits, a dead scene or choice is told its cause if it meets
  [the two conditions](#when-a-cause-is-told), unless that hangs on a thousandth of the range of a
  trait that some percentage changes.
- Without `--ignore`, the story is checked as it was read. With it, the cut story has the same scenes,
  choices, lines, requirements and `if`s as the whole one. The same routes can be played in both, with
  the same values for the traits that are left, and a player is stuck in both or in neither. The rules
  above are then about the cut story.

The proofs start from the story as it was read, and stop at what's found for each scene, choice and
change, before that's gathered into a report. They don't rule out a crash, or running out of memory.

The rest is only tested:
- Any other dead scene or choice is told its cause, if the story has no traits or the sample's two
  cases don't apply.
- The file is read as it's written, and a mistake or a loop is blamed on the right line. That includes
  a second `->`, an `if` or a change in a label, and a line break inside a line. The tests use examples,
  and random stories of any shape.
- The report has the right words, the right findings under each heading, and the right closest values,
  and a limit never makes a whole story pass. Reports are compared with a separate player that tries
  every route through small random stories, with and without a state limit. Causes are also compared
  with a separate player's, on random stories of up to 40 scenes that trade two traits.
- `--ignore` cuts just the traits that it names, refuses only unknown or tested ones, and is suggested
  for the right ones. It gives the same causes, and uses as much of the limit, as a copy that's cut by
  hand. The tests use random stories and large ones.
- The exit codes and the default limit are as described, and neither a label nor a mistake can control
  the terminal.
- Large stories are checked correctly. The scripts in test/ run them through the built program.
  slow/memory.sh measures the memory that a dead scene adds, and is run by hand.
