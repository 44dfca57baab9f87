# Notes

## Open questions for the owner
- **What if a later update couldn't have run in the changed past,** as when it would divide by zero? The question is then answered with that update and its line, and no differences. Treating the update as refused and carrying on would show a budget that nobody would have left that way.
- **Are lines ever added or removed?** SPEC.md speaks only of updates, so a budget's lines and columns are fixed when it's created. A line that may be needed later can start at zero.
- **How is half a cent rounded?** Away from zero, once, when a value is stored. All arithmetic before that is exact.

## Rules that must always hold
1. The differences that I'm shown are those of a full replay, to the cent, and none is missing.
2. An update is skipped only when the change can't affect it and it supplies nothing that's needed.
3. Asking a question never alters my real budget or its history.
4. Each difference names the updates that carried it, starting with the one that I changed.
5. An update that was confirmed is never lost, and a batch is recorded whole or not at all, whatever fails.
6. A damaged file is reported, and never gives me a wrong figure.
