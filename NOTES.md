# Notes

## Open questions
None.

## Rules that must always hold
A saved or running "world" here is all of an island's timelines, and which one is running.

1. **Nobody is handed an adaptation.** An animal keeps the genes it was born with, and each of them
   is one parent's, give or take a small mutation. Only who survives and breeds changes a species.
2. **Every advantage costs something.** Whatever a trait gains is paid for in food, or in other
   weather. No trait buys a longer life for free: of the genes, only size sets the lifespan.
3. **One odd birth never adds a branch.** A new species is declared only for a whole population,
   which is 20 animals on each side of the split, and only when none of its members could breed with
   any of the species that it leaves. It doesn't wait on any other species.
4. **The tree shows how each species really began.** It hangs under the one that its founders were
   born into, and it stays there for good, even after it dies out. Its story names a region where no
   fewer of its founders lived than in any other. A story that an older version saved keeps the
   region that it was given, even on going back.
5. **The tree says what really killed a species.** It blames me for each one that I wiped out, and
   for no other. A species' last deaths are those of its own members: the latest 30, or all if there
   are fewer.
6. **Wiping out a species kills all its members and nobody else,** and changes no plant or dial.
7. **A world that's saved, kept or rescued carries on, and goes back, exactly as it would have,** in
   every timeline, under the version that wrote it. A later version must open it, and runs it by its
   own rules. Looking at a world doesn't change it.
8. **Going back gives the very world that was there then,** at the start of that year, before any
   dial was turned or species wiped out in it. If I do the same things at the same moments, history
   repeats exactly. That's under the version that ran those years.
9. **Nothing that I do in one timeline changes another.** Erasing one costs the others nothing, not
   even the years that they shared with it. The running one is never erased.
10. **I don't lose a saved world.** Only `w`, or `y` on the way out, replaces my save, and a crash
    or a failure while writing leaves it whole. No file is replaced or removed unless this copy of
    the program wrote or loaded it. So one that's damaged, empty, not a world or another copy's has
    to be moved away before I can save there.
11. **Closing the terminal never costs me the running world,** if a file can be written beside the
    save. After a hangup or SIGTERM, the next start resumes it, however long it is and whatever
    state the terminal was in. It goes to a rescue only for the reasons that README.md gives.
12. **No number in the top two rows is cut short,** at any width. It's shown whole or left out.
13. **The numbers in the chart's legend are the latest yearly count's.**

## Other rules that a user would notice
### Animals and species
- Animals have no sexes. Any two adults of a species can mate if they're close enough in genes and
  song, and at most three places apart over dry ground. Each prefers a mate with a diet like its own.
- Close enough is at most 1,500 points. Each note that differs is 100, and a gene's whole range is
  500, or 1,500 for diet. Each gene's points are rounded down.
- A species stays whole as long as a chain of possible mates links its members. It splits at most
  once a year, at the yearly count, and the larger side keeps the name. A group of fewer than 20
  that has drifted away keeps its old name until it grows or dies.
- Species that have parted never merge again, however alike they become.
- An animal dies of old age at 50 steps, plus one for each 2% of the range of size, plus up to 23
  that depend on its number. A year is 24 steps.
- No animal swims. One that the sea reaches scrambles up to three places to a shore, or drowns.
- Company is an adult beside it that an animal could breed with. Herding protects it whenever it has
  company, and costs it in each step that it forages in company, but not when it hunts or courts.
- Animals are looked for near where they began the step, so one that has just moved can be
  overlooked as company, a mate or prey. A hunter's run is allowed for.
- Hunters leave alone animals with a diet near their own, much larger ones, and scarce ones.

### Dials and wiping out
- A dial acts at once. A notch is 3°C (to ±30), 10 m of sea (-40 to +200) or 20 points of a valley's
  moisture (to ±80). Every new island is whole, and a sea of +70 m parts its three highlands.
- Animals that are wiped out leave no meat. Their species' story gives the dials as they stood at
  `y`, and its peak is at least the number that were wiped out.
- If everything dies, the world pauses and stays empty. Its tree can still be browsed.

### The screens
- Charts keep every year for the last 200, and fewer of the older ones. Their lines, and a species'
  peak, come from the yearly count.
- In the legend, a † marks a group that's empty now. One that has animals now, but had none at the
  latest count, shows 0 for its population and no number for a trait. It comes after the groups that
  were counted, and before those with a †.
- The chart by timeline has the same years as the other views, so a line may run past the running
  year. Its † marks a group that's empty at the running date, or where that timeline stopped if
  that's earlier. The whole island's trait is the mean of its species', weighted by their numbers.
- Each notice stays for six seconds from when it appears, even if it repeats the last, unless
  another replaces it.
- Starting to follow an animal zooms in and drops to the slowest speed.

### Timelines
- `b` offers year 0 if the climate has never changed, and never a year that's earlier than is
  allowed. After a year is refused, `b` is still asking, and the next digit replaces that year.
- Timelines are numbered from 1. Every screen names the running one while there are two or more.
- Going back stays on the open screen, and resuming a timeline opens the map. Both pause, let go of
  a followed animal and select the first species. A comparison of species gives way to the tree.
- Two timelines parted in the earliest year that was gone back to on the way from one to the other,
  even if no dial was turned then. Two fates differ unless both are alive or both died in the same
  year. A species that was wiped out at the very date of the comparison has died, and one wiped out
  in the year of the parting was alive at it.
- Snapshots are never thinned, however long a timeline is. Going back quickly matters more than the
  size of the save.

### Saving and closing
- A resumed world starts paused. The cursor, the speed and the open screen aren't saved.
- `--seed` is refused if the file already holds a world. To start afresh, name another file.
- An older version can't open a file that this one has written.
- `q`, Ctrl-C and `l` ask first, unless the running world is the file's save and no unsaved world is
  kept there. Ctrl-C at the question about quitting leaves without saving.
- `w` and `l` wait up to 30 seconds for a file that another program holds. A write itself has no
  time limit.
- A save or a reload that fails pauses the world and says why. After a fault in a save, the world
  counts as unsaved, even if it did reach the file.
- `l` has to write the file to drop a kept world. If it can't, it doesn't go back.
- A world that another copy kept counts as that copy's save. So `l` loads it as a start would, and
  leaves it in the file. A second `l` then goes back to the save and drops it.
- If the running world is the save when the terminal closes, nothing is written, except to remove an
  older unsaved world of this copy's, which the next start would otherwise resume. Nor is a world
  rescued if the file already holds it, whichever copy put it there.
- After a signal, the terminal gets 2 seconds to take the last of the output. One that doesn't is
  left showing the program's screen. Further signals are ignored while the world is written.
