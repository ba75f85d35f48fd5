# Reviews

## 2027-01-07, at 03e6ab4
Two small bugs, both wrong numbers on the screen. No lost world, wrong history or panic was found. The code hasn't changed since the review below, so its two bugs are still open, and they're worse than these.

### Bugs
**1. At 80 columns, the top row gives the number of another island.**
- **Input.** Start `a.world --seed 482913` on an 80 by 24 terminal, and race to about year 125. Then go back to year 100. Nine in ten random islands have a number that long.
- **Right answer.** "island 482913", or else no number, or one that's plainly cut short. README.md recommends 80 by 24, and this row is the only place that gives a random island's number, which `--seed` needs to make it again.
- **What it did.** While racing, the row ended in "island 48291". After going back, it read `Year 100 · timeline 2 · gen. 62 · 993 animals · 3 species · paused · island 4829`. Nothing marks the cut, and `--seed 4829` makes a different island.

**2. When animals return to an empty region, the chart's legend gives its population from before it emptied.**
- **Input.** Race `a.world --seed 5` past year 50, and go back to year 50. Press `r` 20 times, race past year 70, and go back to year 70, which has 37 animals. Press `R` 20 times, `c`, Left twice for the population, and `1`. Watch for four seconds.
- **Right answer.** NOTES.md says that the numbers come from the yearly count, and year 70's found nobody in the vales. So they should have 0 or no number, and come below the north.
- **What it did.** With "31 animals" in the top row, the legend read "96 East Vale", "94 West Vale" and "37 the north". The first two are year 50's counts, from before the flood. That lasts until the next count, which gave 7, 2 and 47.

### For the owner to decide
- **A species can be said to have split off where none of it lived.** The story names the region at the middle of the founders' range. On island 2, untouched, the Flocking Cobbit "split from the Keen Cobbit, in West Vale" in year 319. A throwaway caller of the simulation counted 11 of its founders in the north, 13 in the south and none in West Vale. In 5 of 259 splits, the named region had under a tenth of them. Should it name the region that had most?
- **Backspace does nothing at `b` on a terminal that sends it as Ctrl-H.** The usual code, 127, works. Should both?

### What else was tried, with nothing wrong
It was in the built program, unless it says otherwise.
- Files from four older versions (0f93f4f, 5c7ba10, 8318439 and 6b5d178), each left by closing the terminal. They resumed, and then took a wipe-out, going back, the comparison, the chart, another closing and `l`.
- The ticket's race, run beside the version before timelines, reached year 1,230 against 1,200. Under `stet test --thorough`, its crash tests try 28 and 37 single faults, against 25 and 29.
- Closing the terminal, or SIGTERM, in the middle of `w`, of `y` on the way out and of going back, at 2,000 and 20,000 years. The running world was always resumed.
- After Ctrl-Z in a shell: `kill %1`, `exit`, and `bg` followed by `fg` or by closing the terminal.
- SIGKILL during a save, which leaves the save whole, and sometimes a hidden `.saving~` file. A limit on file size that stops a save, a kept world or a rescue. A file replaced while in use, a private file and a hard link.
- Four crowded islands at 2,000 years. The save grew by at most 4.8 MB in 1,000 years, and going back took at most 1.6 s. Eight timelines at 10,000 years raced at full speed on the chart, the list and the tree.
- Islands 0 to 29,999, through the throwaway caller. A sea of +60 m or +70 m leaves at least three islands on every one.
- 23,000 random keys, wipe-outs, goings back and resizes, on two older files and a tree of 2,000 years, watching standard error for a panic that the screen had survived. Pasted text, a year of 42 digits, `NO_COLOR` and odd values of `TERM`.

Not tried: a full disk, or a file or folder that the user may not write.

## 2027-01-06, at 562f0a6
Two bugs, both in keeping the running world when the program is stopped. None was found in wiping out a species.

### Bugs
**1. A signal loses the running world if the terminal has stopped taking output,** as it does when a remote connection stalls or the terminal hangs.
- **Input.** Start `a.world --seed 5` on an 80 by 24 pseudo-terminal. Press `w`, then `5`, and watch for four seconds, to about year 100. Stop reading the terminal's output, but leave it open. Five seconds later, send SIGTERM or SIGHUP.
- **Right answer.** The next start resumes the running world, unsaved. README.md says that it's kept "when the program is stopped with no chance to ask, as by a hangup or SIGTERM", and rule 7 of NOTES.md says that it isn't lost if a file can be written. When the output was still being read, the same keys gave "Resumed in year 107, unsaved. The save is of year 0."
- **What it did.** It ended six seconds after the signal, with "stopped: the grace period after a signal ran out" and a stack trace on standard error. The file was unchanged, there was no rescue, and the next start said "Resumed in year 0." A world that had never been saved left no file at all. It happened in all six tries, one of them at speed 2. Closing the stalled terminal, in place of sending a signal, did keep the world.

**2. Closing the terminal on a long world doesn't keep it in its file, so the next start silently resumes an older one.**
- **Input.** Race `a.world --seed 5` untouched for an hour, to year 86,582, and press `w`, which writes 323 MB. Race on to year 86,685, and close the terminal. No other program is using the file.
- **Right answer.** "Resumed in year 86685, unsaved. The save is of year 86582." README.md and NOTES.md allow a rescue only if the file is spoiled, is another copy's, can't be read or written, or is busy. This one was none of those, and `w` wrote it again afterward.
- **What it did.** After seven seconds, standard error said `can't save "a.world": it was stopped, so the running world is in a.world.rescued`, which nobody sees on a closed terminal. The next start said "Resumed in year 86582. Press space to carry on." The later years aren't lost, but nothing points to them. A second try left another 323 MB in `a.world.rescued-2`.
- **How long a world.** That will depend on the machine. With a save of 45,000 years, which is half an hour of racing, the first closing was kept, and the second, with no `w` between, went to a rescue. At 30,000 years both were kept.

### For the owner to decide
- **A file in a folder that doesn't exist,** such as a mistyped `nodir/a.world`, starts a new island with no warning. `w` then says why it can't save, but closing the terminal loses the world, since its rescue goes in the same folder. Rule 7 allows that. Should the start refuse such a name?
- **A start doesn't mention a rescued world beside its file.** The name goes only to standard error, which is usually the terminal that has just closed. The help page does say where to look. Should the start say so too?

### What else was tried, with nothing wrong
All of it was in the built program.
- The ticket's six cases. A wipe-out in a snapshot's year, with dials turned before and after it, and then going back to a later year and to that one. Closing the terminal on a wiped-out island, and then `l`.
- Eight timelines, with forks of forks, their list and comparison, and erasing timeline 1.
- Two islands raced past year 86,000, one with a tree of over 340 species. Going back there took 0.3 s.
- 15,000 random keys and resizes on six islands, with widths from 1 to 250 and heights from 1 to 70. Nothing panicked.
- Closing the terminal in a race, with SIGHUP ignored, and after Ctrl-Z. Four kinds of signal while `k` was asking.
- Two copies on one file. A link, a dangling link, a loop of links, a folder, an empty file, a file cut short, odd and long names, and the smallest and largest seeds.

Not tried: files from older versions, and the ticket's comparisons of racing speed and of faults in the crash tests.
