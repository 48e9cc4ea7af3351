# Notes

## Open questions
- **Which pattern does a shared edit change, when patterns are nested?** SPEC.md says "the shared pattern". We take it to be the innermost one, which holds the item itself.
- **Is a pattern shared if its only other placement is in an unused pattern, or is trimmed so that it hides the edited item?** We say yes, so a local edit copies it and never alters that other placement.

## Rules that must always hold
1. The flat sequence is what my placements spell out, in order, whole or trimmed.
2. A local edit changes exactly one occurrence, and copies only the shared patterns on the path to it.
3. A shared edit changes every occurrence and nothing else, and I'm told each flat range that changed.
4. No pattern contains itself, directly or indirectly.
5. Detaching, merging and discarding unused patterns never change the flat sequence.
6. A call that's refused changes nothing.
