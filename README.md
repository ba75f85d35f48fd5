# Island Evolution Sandbox
Change an island's climate, watch its creatures adapt over generations, and browse the family tree of every species that has lived there.

    stet build
    tmp/main                        # resumes island.world, or makes a new island
    tmp/main north.world --seed 4   # makes island number 4, to be saved in north.world

**If the file's folder doesn't exist, the world can't be saved or kept until it does.** The start doesn't check that, so closing the terminal before then loses the world.

It's best on a color terminal of at least 80 by 24. From 100 columns, the living species are listed beside the map. The help page gives the island's number, and so does the top row if there's room.

| Key | What it does |
|-|-|
| `n` `N`, `s` `S` | Cool or warm the north, or the south |
| `d` `D` | Dry or water the valley that's nearest to the cursor |
| `r` `R` | Raise or lower the sea |
| `1` to `5`, Space | Set the speed, up to 25 years a second, or pause |
| Arrows, `z` | Move the cursor, and zoom |
| `f` | Follow the nearest animal. Press it again for its child, and Esc to let go |
| `c` | Chart a trait or the population, by region, species or timeline. Tab goes round those |
| `t` | Open the family tree. Enter there compares two species |
| `k` | In the tree, wipe out the selected species |
| `b` | Go back to any year, in a new timeline |
| `v` | List the timelines, to compare, resume or erase one |
| `w`, `l` | Save, or go back to the last save |
| `?`, `q` | Help, and quit |

Try pressing `n` four times, then `5` and `c`, and watch the north's coats thicken. Or press `r` six times and `5`, and open the tree after a couple of centuries.

## Wiping out a species
In the tree, `k` asks whether to wipe out the selected species, and says how many are alive. Time stands still while it asks. Esc leaves it, and `y` kills every member at once, even while paused. Its daughter species live on, and no plant or dial changes. Its story then says, for example, "Year 100: you wiped out the last 221", and those count among its last deaths as "you". To have it back, go back with `b`, to that year or an earlier one.

## Timelines
To find out whether you killed a species, select it in the tree and press `b`, which offers the year 25 years before it ended. Anywhere else, `b` offers the year when the climate last changed. Type over that or correct it with Backspace, and press Enter. That starts a new timeline, paused at the very start of that year, before any dial was turned or species wiped out in it. What you did later isn't repeated, and the timeline that you left is kept where it stopped. There can be eight, and only one runs at a time.

`v` lists them. Up and Down select one, Enter resumes it, and `e` erases it, unless it's running. The others lose nothing by that. Below the list, the selected timeline is compared with the running one, as of the earlier of their dates: when they parted, what became of each species that was alive then, and how many have arisen since. Page Up and Page Down scroll the species.

On the chart, press Tab twice for a line for each timeline, and `g` to go round the whole island and its regions. The legend has each line's latest value up to the running year.

Saving, `l`, `q`, closing the terminal and a rescue treat all the timelines, and which one is running, as one world. **A world that was saved before there were timelines opens as timeline 1, and can go back only to years after the one it was saved in.**

Going back takes a second or two, however long the timeline is. The save grows by up to about 5 MB for each 1,000 years, and years that timelines share are saved once. While an unsaved world is kept beside the save, the file holds both.

## If the terminal closes
When the program is stopped with no chance to ask, as by a hangup or SIGTERM, it keeps the running world in the world's file, beside your save. That's so even if the terminal has stopped taking output, as a remote one can. The next start resumes it, paused, and says that it's unsaved and what year the save is of. `w` makes it the save, and `l` drops it and goes back to the save. Quitting with `x` leaves both as they were. If there's no file yet, the running world becomes the save.

Keeping a long world can take many seconds, and the program stays until it's done. If the file has been spoiled, holds another copy's save, can't be read or written, or is held by another program for 5 seconds, it's left alone, and the running world goes in a new file beside it. For `a.world`, that's the first of `a.world.rescued`, `a.world.rescued-2` and so on that doesn't exist. It's an ordinary save, so open it with `tmp/main a.world.rescued`. Standard error gives the name, or says why it couldn't be written.

## How it works
Each animal has nine genes: size, coat, shade, diet, legs, thrift, wariness, herding and roaming. The chart says what each gains and costs. It also has a courtship song, which drifts. Two animals can breed only if their genes and songs are close enough. Diet runs from grass through berries to meat, so any hunters are the grazers' own descendants.

A snapshot is taken every 30 years. Going back restores the last one before the year that you chose, and lives the rest again, with the dials turned and species wiped out as they were.

src/world.stet is the simulation, which knows nothing of the screen, src/timelines.stet has its histories, and src/view.stet and src/keys.stet are the interface. NOTES.md has the rules.

## What's proved
- **Inheritance.** After any step, each animal either was there before, with the same genes, or is the child of two adults of one species that could breed. Each of a child's nine genes is within 4% of its range from one parent's, and at most one note of its song is new. Nobody leaves except by dying, and turning a dial changes no animal. In the turn when a mother gives birth, the father is at most three places from her. The proofs don't say that each drowning or kill is fair. That animals do find mates, on their own side of any water, and which they prefer, that mutations favor no direction, and that cold and drought really do select for coats and thrift are only tested.
- **Who can breed.** The program's measure is the one in NOTES.md, which the claims state apart from the code. It's the same both ways, and a child of two parents with the same genes and song is always close enough to them.
- **Costs.** An animal that lives through a step gains at most the fullest meal that its own genes allow, less its upkeep. In its own turn, the weather's toll comes off that too. Those are upper limits, and what it really gains from the food at hand is only tested. No animal ends a step alive with no energy left. When its age is checked, one that has energy left dies of old age exactly if it has reached the age in NOTES.md, which depends on no gene but size. That each turn checks it is only tested. In the turn when she gives birth, a mother loses more than her child gets. More size, coat, legs or roaming raises the upkeep. A tenth more of the range of wariness or thrift takes at least 1% off a meal, rounded down, and more herding raises the price of company, in steps. No diet is better at both grass and meat, and a body that suffers less from some cold suffers more at 30°C. Noticing that an animal has company, what a shade costs in being seen, and what each of the nine traits gains are only tested.
- **New species.** A species that a step adds has at least 20 members, all from the species that it hangs under. At least as many stay behind, and none that leave can breed with any that stay. Nothing is claimed of how near they are to other species. When a species is examined, it's split exactly if it has two separate groups of 20 or more, each linked by chains of possible mates, and what leaves is one such group. The place that's recorded for a split is in a region where no fewer of its founders lived than in any other. That every living species is examined each year, and that its story names that region, are only tested.
- **The tree.** In every world, a species is extinct exactly when it has no members, and an end that comes in a step is recorded with that step's date and climate. An animal changes species only to found a new child of its own species. Every species but the first has an older parent that hadn't died out before they parted. No step, dial or wipe-out removes a species, gives it another parent or brings it back. An animal that runs out of energy is said to have died of whichever of cold, heat and thirst cost it most in that step, if that was at least a third of its upkeep, and otherwise of hunger. That those causes reach the tree, under the right species, and how the tree is drawn and told, are only tested.
- **Wiping out.** It removes every member of the species, and leaves every other animal, the plants, the meat, the dials and the date just as they were. The tree records that you ended the species, at that date, and how many were alive, and no other species' entry changes. Nothing changes an ending afterward, and no step puts a death or an extinction down to you. That the species was alive is checked on every call. That `k` and `y` wipe out the selected species, its list of last deaths, how the story and the card tell it, and that going back repeats or undoes it are only tested.
- **Timelines.** No step, turn of a dial, wipe-out, going back, resuming or erasing changes a timeline that wasn't running, or the snapshots that it goes back by, other than to erase it. Going back keeps every timeline where it stopped, and starts one more, at the first step of the chosen year. Resuming changes only which one runs. Erasing removes just the chosen one, and the others keep all their snapshots. There are at most eight, and no number is used twice. That the running one isn't erased, and that a snapshot's animals match its tree, are checked on every call. **That going back gives the very world that was there then is only tested,** against a model that keeps every year's world, through saves and erasures. So are which snapshots a timeline has, the year when two parted, their comparison and chart, and that an older file opens.
- **Saving.** A world's bytes, with all its timelines, read back as exactly the same world, and the compiler checks that a step reads nothing but the world. The program has one way to replace a file, and uses it only after finding the file missing or holding worlds that it can read. It removes nothing, and its only other write is a rescue, which asks Stet's library for a file that doesn't exist yet. Whatever a save writes is the world that it was given. A save, `l` and closing each replace only the file that they're given, and only if its checksum is one that this copy has noted as its own. The new contents are handed to Stet's library only if the file is still as it was when checked, though the library can miss another program's write in the last instant. It's only tested that the noted checksums are of the files that this copy loaded or wrote, that the running world has been written whenever the screen says "Saved", that `q` and `l` ask unless it's the save, that a resumed world keeps pace with one that never stopped, that a damaged file is refused, and that a crash in a write leaves a whole file. Each single fault is tried on a small stand-in for a world, and some on a real one.
- **Closing the terminal.** Whatever closing or `l` writes to the world's file has the same save as the file that it replaces. Whatever closing writes, there or in a rescue, holds exactly the running world. Once it has begun to keep the world, it gives up only if a rescue fails too. **It's only tested that a signal gets that far, even on a stalled terminal, and that a world is rescued only when its file can't be used, however slow the write.** It's also only tested that closing skips the write only if the file already holds the world, that the next start resumes a kept world and `l` drops it, and which name a rescue gets.

The terrain, the screens and the keys are only tested, as is the rule that no animal swims. A world that's loaded is checked, and refused if its tree doesn't match its animals. The proofs don't rule out a panic: indexes and arithmetic that aren't proved safe are checked as the program runs.

slow/long_timeline.stet checks the time to go back, and the size of the save, at 2,000 years. slow/large_world.stet closes the terminal on a save of over 322 MB. The gate doesn't run them.
