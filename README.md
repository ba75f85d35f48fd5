# Island Evolution Sandbox
This is a toy for watching evolution happen. An island fills your terminal, stocked with one kind of small grazer. You change its climate with single keys, let the generations race by, and browse the family tree of every species that has lived there. You can also go back to any year, to find out what would have happened otherwise.

## A first island
Build the program, and start it on island number 5. It's best on a color terminal of at least 80 by 24.

    stet build
    tmp/main first.world --seed 5

1. Time is already passing, so press `b` and then Enter. That takes you back to the start of year 0, and pauses.
2. Press `r` five times to raise the sea. The foot of the screen says "The land has split into 3 islands."
3. Press `5`, and the years race by. Wait for about ten seconds, until the top row is past year 200.
4. Press `b`, type `200` and press Enter, to stop at exactly that year.
5. Press `t` to open the family tree. The one kind of grazer has become six species:

```
Year 200 · timeline 3 · gen. 119 · 403 animals · 6 species · paused · island 5
n/N north 0°C  s/S south 0°C  r/R sea +50 m  d/D West Vale rain 0
▸ Meadow Jerpa         ─────────────────┬──────┬┬─────────────────────────────●
  Lone Jerpa                            │      │└───────────────────────┬─────●
  Homely Jerpa                          │      │                        └─────●
  Dusky Jerpa                           │      └┬─────────────────────────────●
  Marsh Jerpa                           │       └─────────────────────────────●
  Keen Jerpa                            └─────────────────────────────────────●
```

Press Down to read the Lone Jerpa's story, which says "Year 95: split from the Meadow Jerpa, in the south." Then press `q` and `y` to save and quit. Later, `tmp/main first.world` resumes where you left off.

With no file name, the program uses island.world. With no `--seed`, a new island gets a random number. The help page gives that number, and so does the top row if there's room. On a new island, try pressing `n` four times, then `5` and `c`, and watch the north's coats thicken.

## Keys
| Key | What it does |
|-|-|
| `n` `N`, `s` `S` | Cool or warm the north, or the south |
| `d` `D` | Dry or water the valley that's nearest to the cursor |
| `r` `R` | Raise or lower the sea |
| `1` to `5`, Space | Set the speed, up to 25 years a second, or pause |
| Arrows, `z` | Move the cursor, and zoom |
| `f` | Follow the nearest animal. Press it again for its child, and Esc to let go |
| `c` | Chart a trait or the population, by region, species or timeline. Tab goes round those |
| `t` | Open the family tree. Enter there compares two species |
| `k` | In the tree, wipe out the selected species |
| `b` | Go back to any year, in a new timeline |
| `v` | List the timelines, to compare, resume or erase one |
| `w`, `l` | Save, or go back to the last save |
| `?`, `q` | Open the help page, or quit |

On a terminal of 100 columns or more, the living species are listed beside the map.

## The animals
Each animal has nine genes: size, coat, shade, diet, legs, thrift, wariness, herding and roaming. The chart says what each gains and costs. An animal also has a courtship song, which drifts. Two animals can breed only if their genes and songs are close enough. Diet runs from grass through berries to meat, so any hunters are the grazers' own descendants.

## Wiping out a species
In the tree, `k` asks whether to wipe out the selected species, and says how many are alive. Time stands still while it asks. Esc spares them, and `y` kills every member at once, even while paused. Its daughter species live on, and no plant or dial changes. Its story then says, for example, "Year 100: you wiped out the last 221", and those count among its last deaths as "you". To have it back, go back with `b`, to that year or an earlier one.

## Timelines
To find out whether you killed a species, select it in the tree and press `b`, which offers the year 25 years before it ended. Anywhere else, `b` offers the year when the climate last changed. Type over that or correct it with Backspace, and press Enter. That starts a new timeline, paused at the very start of that year, before any dial was turned or species wiped out in it. What you did later isn't repeated, and the timeline that you left is kept where it stopped. There can be eight, and only one runs at a time.

`v` lists them. Up and Down select one, Enter resumes it, and `e` erases it, unless it's running. The others lose nothing by that. Below the list, the selected timeline is compared with the running one, as of the earlier of their dates. That shows when they parted, what became of each species that was alive then, and how many have arisen since. Page Up and Page Down scroll the species.

On the chart, press Tab twice for a line for each timeline, and `g` to go round the whole island and its regions. The legend has each line's latest value up to the running year.

Going back takes a second or two, however long the timeline is. The program takes a snapshot every 30 years, restores the last one before the year that you chose, and lives the rest again as it was. **A world that was saved or kept before there were timelines opens as timeline 1, and can go back only to years after the one it was saved in.**

## Saving
A world is all of its timelines, and which one is running, and it's saved in one file. The save grows by up to about 5 MB for each 1,000 years, and years that timelines share are saved once.

**If the file's folder doesn't exist, the world can't be saved or kept until it does.** The start doesn't check that, so closing the terminal before then loses the world.

### If the terminal closes
When the program is stopped with no chance to ask, as by a hangup or SIGTERM, it keeps the running world in the world's file, which then holds both that and your save. That's so even if the terminal has stopped taking output, as a remote one can. The next start resumes it, paused, and says that it's unsaved and what year the save is of. `w` makes it the save, and `l` drops it and goes back to the save. Quitting with `x` leaves both as they were. If there's no file yet, the running world becomes the save.

Keeping a long world can take many seconds, and the program stays until it's done. If the file has been spoiled, holds another copy's save, can't be read or written, or is held by another program for 5 seconds, it's left alone, and the running world is rescued to a new file beside it. For `a.world`, that's the first of `a.world.rescued`, `a.world.rescued-2` and so on that doesn't exist. It's an ordinary save, so open it with `tmp/main a.world.rescued`. Standard error gives the name, or says why it couldn't be written.

## What's proved
`stet prove` shows that everything in this section holds for every input. It doesn't rule out a panic, since indexes and arithmetic that aren't proved safe are checked as the program runs. A step is a 24th of a year.

**Inheritance**
- After any step, each animal either was there before, with the same genes, or is the child of two adults of one species that could breed. Nobody leaves except by dying, and turning a dial changes no animal.
- Each of a child's nine genes is within 4% of its range from one parent's, and at most one note of its song is new.
- In the turn when a mother gives birth, the father is at most three places from her.
- Whether two animals are close enough to breed is decided by the measure in NOTES.md, which is the same both ways. A child of two parents with the same genes and song is always close enough to them.

**Costs**
- An animal that lives through a step gains at most the fullest meal that its own genes allow, less its upkeep. In its own turn, the weather's toll comes off that too. No animal ends a step alive with no energy left.
- In the turn when she gives birth, a mother loses more than her child gets.
- More size, coat, legs or roaming raises the upkeep. A tenth more of the range of wariness or thrift takes at least 1% off a meal, rounded down. More herding raises the price of company, in steps.
- No diet is better at both grass and meat, and a body that suffers less from some cold suffers more at 30°C.
- When its age is checked, an animal that has energy left dies of old age exactly if it has reached the age in NOTES.md, which depends on no gene but size.

**New species**
- A species that a step adds has at least 20 members, all from the species that it hangs under. At least as many stay behind, and none that leave can breed with any that stay.
- When a species is examined, it's split exactly if it has two separate groups of 20 or more, each linked by chains of possible mates. What leaves is one such group.
- The place that's recorded for a split is in a region where no fewer of its founders lived than in any other.

**The tree**
- A species is extinct exactly when it has no members. An end that comes in a step is recorded with that step's date and climate.
- An animal changes species only to found a new child of its own species. Every species but the first has an older parent that hadn't died out before they parted.
- No step, dial or wipe-out removes a species, gives it another parent, brings it back or changes its ending.
- An animal that runs out of energy is said to have died of whichever of cold, heat and thirst cost it most in that step, if that was at least a third of its upkeep, and otherwise of hunger.

**Wiping out**
- It removes every member of the species, and leaves every other animal, the plants, the meat, the dials and the date just as they were.
- The tree records that you ended the species, at that date, and how many were alive. No other species' entry changes, and no step puts a death or an extinction down to you.

**Timelines**
- No step, turn of a dial, wipe-out, going back, resuming or erasing changes a timeline that wasn't running, or the snapshots that it goes back by, other than to erase it.
- Going back keeps every timeline where it stopped, and starts one more, at the first step of the chosen year. Resuming changes only which one runs. Erasing removes just the chosen one.
- There are at most eight, and no number is used twice.

**Saving**
- A world's bytes, with all its timelines, read back as exactly the same world, and a step reads nothing but the world. Whatever a save writes is the world that it was given.
- The program has one way to replace a file, and uses it only after finding the file missing or holding a world that it can read. It removes nothing. Its only other write is a rescue, which asks Stet's library for a file that doesn't exist yet.
- A save, `l` and closing each replace only the file that they're given, and only if its checksum is one that this copy of the program has noted as its own.
- The new contents are handed to Stet's library only if the file is still as it was when checked. The library can still miss another program's write in the last instant.

**Closing the terminal**
- Whatever closing or `l` writes to the world's file has the same save as the file that it replaces.
- Whatever closing writes, there or in a rescue, holds exactly the running world.
- Once it has begun to keep the world, it gives up only if a rescue fails too.

## What's checked as it runs
These aren't proved, but the program checks them on every call. A species that's wiped out has to be alive, the running timeline can't be erased, and a snapshot's animals have to match its tree. A world that's loaded is refused if its tree doesn't match its animals.

## What's only tested
`stet test --scripts` tries everything in this section on examples and on generated inputs, which can miss a case.

- **The screens, the keys and the terrain** are only tested.
- **Inheritance.** The tests check that animals find mates, on their own side of any water, which mates they prefer, and that no animal swims. They check that mutations favor no direction, and that cold and drought really do select for coats and thrift. No proof says that each drowning or kill is fair.
- **Costs.** The proofs give upper limits. The tests check what an animal really gains from the food at hand, what each of the nine traits gains, and what a shade costs in being seen. They also check that company is noticed, and that each turn looks at an animal's age.
- **New species.** The tests check that every living species is examined each year, and that its story names the recorded region. Nothing is promised of how near a new species is to any but its parent.
- **The tree.** The tests check that causes of death reach the tree, under the right species, and how the tree is drawn and told.
- **Wiping out.** The tests check that `k` and `y` wipe out the selected species, its list of last deaths, how the story and the animal's card tell it, and that going back repeats or undoes it.
- **Timelines. That going back gives the very world that was there then is only tested,** against a model that keeps every year's world, through saves and erasures. So are which snapshots a timeline has, the year when two parted, and their comparison and chart.
- **Saving.** The tests check that the noted checksums are of the files that this copy loaded or wrote, that the running world has been written whenever the screen says "Saved", and that `q` and `l` ask unless it's the save. They check that a resumed world keeps pace with one that never stopped, that an older file opens, and that a damaged one is refused. To check that a crash in a write leaves a whole file, they try each single fault on a small stand-in for a world, and some on a real one.
- **Closing the terminal. It's only tested that a signal gets as far as keeping the world, even on a stalled terminal, and that a world is rescued only when its file can't be used, however slow the write.** The tests also check that closing skips the write only if the file already holds the world, that the next start resumes a kept world and `l` drops it, and which name a rescue gets.

Two scripts are too slow for that command, and each says how to run it. slow/long_timeline.stet checks the time to go back, and the size of the save, at 2,000 years. slow/large_world.stet closes the terminal on a save of over 322 MB.

## Changing the program
AGENTS.md says where the code and its tests are, and NOTES.md has the rules that a change has to keep.
