# Notes

## Open questions
- **Does a nested bundle run in the middle of its parent?** SPEC.md lets no other message slip
  between a bundle's messages, so it doesn't. In `[a, [b], c]` the order is a, c, b, even if both
  bundles are due at once. Some OSC servers run a, b, c.
- **Should the grids outlast a restart?** SPEC.md doesn't ask for it, so nothing is saved.

## Rules that must always hold
1. A pattern moves exactly the grids that it matches, and no others.
2. A bundle's messages take effect in order, and no other message slips between them.
3. No bundle runs before its own time, or before the time of a bundle around it.
4. A malformed packet changes nothing, now or later.
5. Cues that wait for later never hold up those that are due now.
6. No packet brings the server down, since the grids would be lost with it.
