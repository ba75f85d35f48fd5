# Island Evolution Sandbox
Change an island's climate, watch its creatures adapt over generations, and browse the family tree of every species that has lived there.

    stet build
    tmp/main                        # resumes island.world, or makes a new island
    tmp/main north.world --seed 4   # makes island number 4, to be saved in north.world

It's best on a color terminal of at least 80 by 24. From 100 columns, the living species are listed beside the map.

| Key | What it does |
|-|-|
| `n` `N`, `s` `S` | Cool or warm the north, or the south |
| `d` `D` | Dry or water the valley that's nearest to the cursor |
| `r` `R` | Raise or lower the sea |
| `1` to `5`, Space | Set the speed, up to 25 years a second, or pause |
| Arrows, `z` | Move the cursor, and zoom |
| `f` | Follow the nearest animal. Press it again for its child, and Esc to let go |
| `c` | Chart a trait or the population, by region or by species |
| `t` | Open the family tree. Enter there compares two species |
| `w`, `l` | Save, or go back to the last save |
| `?`, `q` | Help, and quit |

Try pressing `n` four times, then `5` and `c`, and watch the north's coats thicken. Or press `r` six times and `5`, and open the tree after a couple of centuries.

## How it works
Each animal has nine genes: size, coat, shade, diet, legs, thrift, wariness, herding and roaming. The chart says what each gains and costs. It also has a courtship song, which drifts. Two animals can breed only if their genes and songs are close enough. Diet runs from grass through berries to meat, so any hunters are the grazers' own descendants.

src/world.stet is the simulation, which knows nothing of the screen, and src/view.stet and src/keys.stet are the interface. NOTES.md has the rules.

## What's proved
- **Inheritance.** At a birth, each of the nine genes is within 4% of its range from one parent's. That mutations favor no direction, that genes stay the same for life, and that cold and drought really do select for coats and thrift are only tested.
- **Costs.** More size, coat, legs or roaming raises an animal's upkeep. More thrift or wariness lowers the share of a meal that it keeps, and more herding raises the price of company. No diet is better at both grass and meat, and a body that suffers less from some cold suffers more at 30°C. These are proved of the formulas. That the animals live by them, and that each trait brings its benefit, is only tested.
- **New species.** When a species is split, the new one has at least 20 members, all from the species that it hangs under, and none of them can breed with any animal that stays behind. That a split is noticed when it's due, and the measure of who can breed, are only tested.
- **The tree.** Every species but the first has an older parent that hadn't died out before they parted. Nothing that can be done to a tree removes a species, gives it another parent or brings it back. That extinctions are recorded on time, that the tree matches the animals' pedigrees, and how it's drawn are only tested.
- **Saving.** The bytes that are saved read back as exactly the same world, and the compiler checks that a step reads nothing but the world. That a resumed world keeps pace with one that never stopped, that a damaged file is refused, and that a crash in a save leaves a whole file are tested.

The terrain, the screens and the keys are only tested. Indexes and arithmetic that aren't proved safe are checked as the program runs.
