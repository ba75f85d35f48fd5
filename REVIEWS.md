# Reviews

## 2027-01-06, at 562f0a6
Two bugs, both in keeping the running world when the program is stopped. None was found in wiping out a species.

### Bugs
**1. A signal loses the running world if the terminal has stopped taking output,** as it does when a remote connection stalls or the terminal hangs.
- **Input.** Start `a.world --seed 5` on an 80 by 24 pseudo-terminal. Press `w`, then `5`, and watch for four seconds, to about year 100. Stop reading the terminal's output, but leave it open. Five seconds later, send SIGTERM or SIGHUP.
- **Right answer.** The next start resumes the running world, unsaved. README.md says that it's kept "when the program is stopped with no chance to ask, as by a hangup or SIGTERM", and rule 7 of NOTES.md says that it isn't lost if a file can be written. When the output was still being read, the same keys gave "Resumed in year 107, unsaved. The save is of year 0."
- **What it did.** It ended six seconds after the signal, with "stopped: the grace period after a signal ran out" and a stack trace on standard error. The file was unchanged, there was no rescue, and the next start said "Resumed in year 0." A world that had never been saved left no file at all. It happened in all six tries, one of them at speed 2. Closing the stalled terminal, in place of sending a signal, did keep the world.

**2. Closing the terminal on a long world doesn't keep it in its file, so the next start silently resumes an older one.**
- **Input.** Race `a.world --seed 5` untouched for an hour, to year 86,582, and press `w`, which writes 323 MB. Race on to year 86,685, and close the terminal. No other program is using the file.
- **Right answer.** "Resumed in year 86685, unsaved. The save is of year 86582." README.md and NOTES.md allow a rescue only if the file is spoiled, is another copy's, can't be read or written, or is busy. This one was none of those, and `w` wrote it again afterward.
- **What it did.** After seven seconds, standard error said `can't save "a.world": it was stopped, so the running world is in a.world.rescued`, which nobody sees on a closed terminal. The next start said "Resumed in year 86582. Press space to carry on." The later years aren't lost, but nothing points to them. A second try left another 323 MB in `a.world.rescued-2`.
- **How long a world.** That will depend on the machine. With a save of 45,000 years, which is half an hour of racing, the first closing was kept, and the second, with no `w` between, went to a rescue. At 30,000 years both were kept.

### For the owner to decide
- **A file in a folder that doesn't exist,** such as a mistyped `nodir/a.world`, starts a new island with no warning. `w` then says why it can't save, but closing the terminal loses the world, since its rescue goes in the same folder. Rule 7 allows that. Should the start refuse such a name?
- **A start doesn't mention a rescued world beside its file.** The name goes only to standard error, which is usually the terminal that has just closed. The help page does say where to look. Should the start say so too?

### What else was tried, with nothing wrong
All of it was in the built program.
- The ticket's six cases. A wipe-out in a snapshot's year, with dials turned before and after it, and then going back to a later year and to that one. Closing the terminal on a wiped-out island, and then `l`.
- Eight timelines, with forks of forks, their list and comparison, and erasing timeline 1.
- Two islands raced past year 86,000, one with a tree of over 340 species. Going back there took 0.3 s.
- 15,000 random keys and resizes on six islands, with widths from 1 to 250 and heights from 1 to 70. Nothing panicked.
- Closing the terminal in a race, with SIGHUP ignored, and after Ctrl-Z. Four kinds of signal while `k` was asking.
- Two copies on one file. A link, a dangling link, a loop of links, a folder, an empty file, a file cut short, odd and long names, and the smallest and largest seeds.

Not tried: files from older versions, and the ticket's comparisons of racing speed and of faults in the crash tests.
