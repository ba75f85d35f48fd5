# Notes

## Open questions
None.

## Rules that must always hold
1. **Nobody is handed an adaptation.** An animal keeps the genes it was born with, and each of them
   is one parent's, give or take a small mutation. Only who survives and breeds changes a species.
2. **Every advantage costs something.** Whatever a trait gains is paid for in food, or in other
   weather. No trait buys a longer life for free: of the genes, only size sets the lifespan.
3. **One odd birth never adds a branch.** A new species is declared only for a whole population,
   which is 20 animals on each side of the split, and only when none of its members could breed with
   any of the species that it leaves. It doesn't wait on any other species.
4. **The tree shows true ancestry.** A species hangs under the one that its founders were born into,
   and it stays there for good, even after it dies out. The tree says what really killed it, and
   its last deaths are those of its own members: the latest 30, or all if there are fewer.
5. **A reloaded world carries on exactly as it would have,** under the version that wrote it. A
   later version must open it, and runs it by its own rules. Looking at a world doesn't change it.
   That goes for a world that's kept or rescued, too.
6. **I don't lose a saved world.** No file is replaced or removed unless this copy of the program
   wrote or loaded it, and a crash or a failure while writing leaves my save whole.
7. **Closing the terminal never costs me my save,** nor the running world if a file can be written
   beside it. After a hangup or SIGTERM, the next start resumes the running world, however long it
   is and whatever state the terminal was in. It goes to a rescue only for the reasons that
   README.md gives. Only `w`, or `y` on the way out, replaces the save.
8. **Going back gives the very world that was there then,** at the start of that year, before any
   dial was turned or species wiped out in it. If I do the same things at the same moments, history
   repeats exactly. Like rule 5, that's under the version that ran those years.
9. **Nothing that I do in one timeline changes another.** Erasing one costs the others nothing, not
   even the years that they shared with it. The running one is never erased.
10. **Every timeline that's saved, kept or rescued carries on, and goes back, exactly as it would
    have.** In these notes, a saved or running "world" is all the timelines, and which one is running.
11. **Wiping out a species kills all its members and nobody else,** and changes no plant or dial.
12. **The tree never blames anything else for a species that I wiped out,** nor me for one that I
    didn't.
13. **No number in the top two rows is cut short,** at any width. It's shown whole or left out.
14. **A new species' story names a region where no fewer of its founders lived than in any other.**
    Stories in older saves stay as they are, even on going back.
15. **The legend's numbers are the latest yearly count's.**

## Other rules that a user would notice
- Animals have no sexes. Any two adults of a species can mate if they're close enough in genes and
  song, and each prefers a mate with a diet like its own.
- Only neighbors breed. A mate is at most three places away, over dry ground.
- Close enough is at most 1,500 points. Each note that differs is 100, and a gene's whole range is
  500, or 1,500 for diet. Each gene's points are rounded down.
- Species are counted once a year. A species stays whole as long as a chain of possible mates links
  its members. When it splits, the larger side keeps the name. It splits at most once a year.
- A group of fewer than 20 that has drifted away keeps its old name until it grows or dies.
- Species that have parted never merge again, however alike they become.
- An animal dies of old age at 50 steps, plus one for each 2% of the range of size, plus up to 23
  that depend on its number. A year is 24 steps.
- No animal swims. One that the sea reaches scrambles up to three places to a shore, or drowns.
- A dial acts at once. A notch is 3°C (to ±30), 10 m of sea (-40 to +200) or 20 points of a valley's
  moisture (to ±80). Every new island is whole, and a sea of +70 m parts its three highlands.
- Company is an adult beside it that an animal could breed with. Herding protects it whenever it has
  company, and costs it in each step that it forages in company, but not when it hunts or courts.
- Animals are looked for near where they began the step, so one that has just moved can be
  overlooked as company, a mate or prey. A hunter's run is allowed for.
- Hunters leave alone animals with a diet near their own, much larger ones, and scarce ones.
- Animals that are wiped out leave no meat.
- A wiped-out species' story still gives the climate then, which is the dials as they stood at `y`.
  Its peak is at least the number that were wiped out.
- If everything dies, the world pauses and stays empty. Its tree can still be browsed.
- Charts keep every year for the last 200, and fewer of the older ones. Their numbers, and a
  species' peak, come from the yearly count. A † marks a species or a region that's empty now.
- In every view of the chart, a group that has animals now, but had none at the latest count, shows
  0 for its population and no number for a trait. It comes after the groups that were counted, and
  before those with a †.
- The chart by timeline has the same years as the other views, so a line may run past the running
  year. Its † marks a group that's empty at the running date, or where that timeline stopped if
  that's earlier. The whole island's trait is the mean of its species', weighted by their numbers.
- `b` offers the year when this history's climate last changed, or else 0. In the tree, with an
  extinct species selected, it offers 25 years before its end. An offer is never earlier than is
  allowed. After a year is refused, `b` is still asking, and the next digit replaces that year.
- Timelines are numbered from 1, and an erased number isn't reused. There are at most eight. Every
  screen names the running one while there are two or more.
- Going back stays on the open screen, and resuming a timeline opens the map. Both pause, let go of
  a followed animal and select the first species. A comparison of species gives way to the tree.
- Two timelines parted in the earliest year that was gone back to on the way from one to the other,
  even if no dial was turned then. They're compared as of the earlier of their dates. Two fates
  differ unless both are alive or both died in the same year. A species that was wiped out at the
  very date of the comparison has died, and one wiped out in the year of the parting was alive at it.
- Snapshots are never thinned, however long a timeline is. Going back quickly matters more than the
  size of the save.
- A world from before there were timelines is timeline 1, and goes back only to later years than the
  one that it was saved or kept in. An older version can't open a file that this one has written.
- Each notice stays for six seconds from when it appears, even if it repeats the last, unless
  another replaces it.
- Starting to follow an animal zooms in and drops to the slowest speed.
- A resumed world starts paused. The cursor, the speed and the open screen aren't saved.
- `q`, Ctrl-C and `l` ask first, unless the running world is the file's save and no unsaved world is
  kept there. Ctrl-C at the question about quitting leaves without saving.
- If the running world is the save when the terminal closes, nothing is written, except to remove an
  older unsaved world of this copy's, which the next start would otherwise resume.
- `l` has to write the file to drop a kept world. If it can't, it doesn't go back.
- A world that another copy kept counts as that copy's save. So `l` loads it as a start would, and
  leaves it in the file. A second `l` then goes back to the save and drops it.
- After a signal, the terminal gets 2 seconds to take the last of the output. One that doesn't is
  left showing the program's screen.
- Once the screen has closed, further signals are ignored while the running world is written.
- A world isn't rescued if the file already holds it, whichever copy put it there.
- `w` and `l` wait up to 30 seconds for a file that another program holds. A write itself has no
  time limit.
- A save or a reload that fails pauses the world and says why. After a fault in a save, the world
  counts as unsaved, even if it did reach the file.
- No save replaces a file that's damaged, empty or not a world, or a save that this copy of the
  program didn't write or load, such as another copy's. It has to be moved away first.
- `--seed` is refused if the file already holds a world. To start afresh, name another file.
