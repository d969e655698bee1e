# Drawing Lots for Kiln Shelves

A command that computes each workshop's exact chance of each kiln position when lots decide who
chooses first, and compares ways of taking turns. SPEC.md has the brief.
