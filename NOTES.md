# Notes

## Open questions
SPEC.md is a short brief. These are the readings that were chosen, and the owner may want others.
- **Does the world run in real time?** Here it doesn't. Each household has its own calendar, which only its commands advance, so nobody waits for a ship. Real time decides only when a player is absent.
- **How long is "absent"?** Here it's 24 hours without a command that changes the household.
- **Where does a family's first jar come from?** It has no ancestor in the game, so it's the root of a family tree, and the one place where strains enter the world other than flour.

## Rules that must always hold
1. Dividing or blending my jars never makes or loses a single cell of any strain.
2. A strain is in my jar only if it came from an ancestor jar, or from flour that the jar was fed.
3. However long I'm away, my starter only goes dormant, and I can always revive it just as I left it.
4. I can never lose my family's heirloom strain, so the loaf from home is never out of reach.
5. A gift arrives once, unchanged, and only with someone it was meant for.
6. Nobody else can touch my jars.
7. What the server has told me is done stays done, even if it crashes.
