# Notes

## Open questions
SPEC.md is a short brief. These are the readings that were chosen, and the owner may want others.
- **How much may strangers make the server keep?** Households and gift records are kept in memory for good, and the quotas let one household take about 8 MB. So one address, founding 100 an hour, can still fill a server, and then most commands that add data are refused for everyone. The alternatives are invitations, forgetting old records, or keeping them on disk. The limit of 50,000 ancestors, below, is a choice too: friends who swap a tenth of a jar each time reach it after some 400 gifts each.
- **Should a name come free if its key never arrived?** If the connection drops or the server crashes between saving a new household and replying, the name stays taken, though nothing has been played. Players could instead choose their own keys, or a household that's never been played could lapse.
- **May a family turn away gifts?** It can't, so a stranger's 20 parcels push an older one off the end of `quay` and `letters`. That one can still be taken by its number. The lists could have pages, or a family could send a parcel back.
- **Does the world run in real time?** Here it doesn't. Each household has its own calendar, which only its commands advance, so nobody waits for a ship. Real time decides only when a player is absent.
- **How long is "absent"?** Here it's 24 hours without a command that changes the household.
- **Where does a family's first jar come from?** It has no ancestor in the game, so it's the root of a family tree, and the one place where strains enter the world other than flour.

## Rules that must always hold
1. Dividing or blending my jars never makes or loses a single cell of any strain.
2. A strain is in my jar only if it came from an ancestor jar, or from flour that the jar was fed.
3. However long I'm away, my starter only goes dormant, and I can always revive it just as I left it.
4. I can never lose my family's heirloom strain, so the loaf from home is never out of reach.
5. A gift arrives once, unchanged, and only with someone it was meant for.
6. Nobody else can touch my jars.
7. What the server has told me is done stays done, even if it crashes.
8. Nothing that the server tells other players gives away my key, or the note of a gift that's waiting for me.

## Other rules that a player would notice
- Every household lands in Bellhaven, with a recipe drawn at random.
- A feeding, a drying, a bake and soaking dried flakes each take a day. Dividing, blending, gifts and waking a dormant jar take none.
- Only a lively jar can be fed, blended, dried or baked with. A dried or dormant one can be divided, given away or tossed, and voyages don't affect it.
- When a jar is divided, a cell that can't be shared stays behind. A division that would leave the new jar empty is refused.
- Feeding brings any jar to about 10,000 cells, so a larger one shrinks.
- Feeding never takes an heirloom below one cell, and the last jar with the family's heirloom can't be tossed or given away.
- Baking uses up no cells. A jar with fewer than 2,000 gives less rise.
- A shelf holds 8 jars, each with a different name, and a jar holds 100,000 cells. One command feeds for at most 14 days.
- A gift has to be collected in the port where it was left. It doesn't change or go dormant on the quay, and its giver can take it back until then.
- A household may have 8 gifts waiting, and may collect 1,000 in all.
- The jars that a household gives may have 50,000 ancestors in all, counting the main branches of each one's tree. A gift that's taken back doesn't count. Past that, `give` and `leave` are refused.
- Once a gift is collected, anyone can read its note and its tree, with `tree NUMBER`.
- A tree shows starters, gifts and flours, and not each division and blend. An ancestor has a share of each strain, and leaves the tree when those strains have died out or its shares are under a billionth. A jar's own ancestors are all drawn, but past 6 generations or 60 branches, a gift has only its number to go on from.
- A family's first loaf from home sends a letter to each family that gave it a gift that's in the jar.
- The lists in `who`, `homecomings`, `quay` and `letters` stop at 20. A returning player is sent the letters since their last change, even if they've seen them.
- If the disk fails so that a new household may or may not be saved, the refusal has its key.
- When the disk is full, a `revive` that has no jar to wake is refused like any other change.
- A lost key can't be replaced, and its family's name stays taken. A household may have several connections at once.
- The world holds 100,000 households. One address may try to found 100 at once, and 100 more each hour.
- A mistyped command leaves the connection open. A wrong key or a line of over 1,024 bytes closes it, and so does silence for an hour, or for five minutes before signing in. A line that has begun to arrive has five minutes to finish.
