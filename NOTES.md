# Notes

## Rules that must always hold
1. **Nobody is handed an adaptation.** An animal keeps the genes it was born with, and each of them
   is one parent's, give or take a small mutation. Only who survives and breeds changes a species.
2. **Every advantage costs something.** No trait can be turned up or down for free.
3. **One odd birth never adds a branch.** A new species is declared only for a whole population, and
   only when none of its members could breed with any of the relatives that it leaves.
4. **The tree shows true ancestry.** A species hangs under the one that its founders were born into,
   and it stays there for good, even after it dies out.
5. **A reloaded world carries on exactly as it would have.** Looking at a world doesn't change it.
6. **I don't lose a saved world.** A save that fails leaves the last one whole, and a file that
   can't be read is left alone.
