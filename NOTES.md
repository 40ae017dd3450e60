# Notes

## Rules that must always hold
1. Dividing or blending my jars never makes or loses a single cell of any strain.
2. A strain is in my jar only if it came from an ancestor jar, or from flour that the jar was fed.
3. However long I'm away, my starter only goes dormant, and I can always revive it just as I left it.
4. I can never lose my family's heirloom strain, so the loaf from home is never out of reach.
5. A gift arrives once, unchanged, and only with someone it was meant for.
6. Nobody else can touch my jars.
7. What the server has told me is done stays done, even if it crashes.
8. Nothing that the server tells other players gives away my key, or the note of a gift that's waiting for me.
9. Once I've signed in, I can go on playing and I'm never cut off, whatever visitors and 100 other households do, even at their limits and however many connections they open. More than 100 isn't promised.
10. I can find every gift that's waiting for me, however many came after it, and none that's addressed between two other families.
11. I win each port's ribbon at most once, only by serving there a loaf that earns it, and I never lose it.
12. I'm thanked exactly once for each win that my gifts earned thanks in, and never otherwise.
13. A jar that I skim loses one strain, and keeps every cell of the others. No other jar changes.
14. A gift takes exactly as much of my room for ancestors as its tree has main branches.
15. My letters never announce a gift that's been taken back.

Rules 14 and 15 don't reach back into an old world's past, as README.md says under "Upgrading".

## Other rules that a player would notice

### Time
- Each household has its own calendar, which only its commands advance. A feeding, a skimming, a drying, a bake, serving at a feast and soaking dried flakes each take a day. Dividing, blending, gifts, wishes and waking a dormant jar take none.
- Real time decides only when a player is absent, which is after 24 hours without a command that changes the household or its wish. Being thanked doesn't end an absence.

### Jars
- A shelf holds 8 jars, each with a different name, and a jar holds 100,000 cells.
- Only a lively jar can be fed, skimmed, blended, dried, baked with or served. A dried or dormant one can be divided, given away or tossed, and voyages don't affect it.
- When a jar is divided, a cell that can't be shared stays behind. A division that would leave the new jar empty is refused.
- One command feeds for at most 14 days. Feeding shrinks a jar of over 10,000 cells, but never takes an heirloom below one cell.
- The last of a family's heirloom on its shelf can't be tossed, given away, served or skimmed off. The refusal says to divide the jar first, or if it has just one cell of the heirloom, how to grow more. In a very full jar and a harsh port, that can take two rounds.
- `skim` is refused for the first of these that applies: the jar is missing or isn't lively, it has a single strain, or the last of the heirloom would go.
- Baking uses up no cells. A jar with fewer than 2,000 gives less rise.

### Gifts and trees
- A gift has to be collected in the port where it was left. It doesn't change or go dormant on the quay, and a family can't turn it away.
- A household may have 8 gifts waiting, and may collect 1,000 in all. The jars that it gives may have 50,000 ancestors in all, counted as rule 14 says, and taking a gift back returns what it cost.
- The reply to `leave` doesn't warn that its note is public, as it's for anyone already.
- `quay before` takes any number from 1 up, and applies it to all three lists, so a player follows each list by the number at its own end.
- A tree shows starters, gifts and flours, and not each division and blend. Families' first jars and flour are the only places where strains enter the world.
- An ancestor has a share of each strain, and leaves the tree when those strains have died out or been skimmed off, or its shares are under a billionth. If a strain comes back, only what brought it back is credited.
- A jar's own ancestors, which are its tree's main branches, are all drawn. Past 6 generations or 60 branches, a gift has only its number to go on from.

### Feasts and wishes
- `serve` is refused for the first of these that applies: the family hasn't baked its loaf from home, it has this port's ribbon, the jar is missing or isn't lively, either of the feast's heirlooms is under a fifth of its cells, or it has the last of the family's heirloom.
- Serving never changes a family's nearest loaf from home, and a jar that doesn't win stays as it was.
- For thanks, a giver's gifts are added up first and rounded afterward, so two that a tree shows as 5% each may come to 9%, and earn none. The shares are the tree's own, in billionths, so exactly 9.5% of the cells can round either way.
- Families that tie in `honors` are ranked by the earliest day of their latest ribbon, and then by name.
- A family may wish for a strain that it has, and a new wish counts as the newest even if it's for the same strain. One cell of the strain in a gift ends the wish, whether the gift was left for them or for anyone.

### Letters and lists
- A family's first loaf from home sends a letter to each family whose gift is in the jar, however little of it is left. That earns no thanks.
- The lists in `who`, `homecomings`, `honors`, `wishes` and `letters` stop at 20. When a letter is withdrawn, the others keep their order, and one that had dropped out of the latest 20 doesn't return.
- A returning player is sent the letters since their last change, even if they've seen them.

### Households and connections
- Each household's recipe is drawn at random. The world holds 100,000 households. One address may try to found 100 at once, and 100 more each hour.
- A lost key can't be replaced, and its family's name stays taken. So does a name whose key never arrived.
- The connection that founded a household counts among its 8. A further `return` with the right key is refused and closed. A connection frees its place however it ends, once the server has seen that.
- A household's lines are answered one at a time, so a connection that has stopped reading a long reply holds up its others, until it reads or is closed for a minute of not reading.
- A mistyped command leaves the connection open. A wrong key or a line of over 1,024 bytes closes it, and so does silence for an hour, or for five minutes before signing in. A line that has begun to arrive has five minutes to finish.

### When the disk fails
- If a new household may or may not have been saved, the refusal has its key.
- When the disk is full, a `revive` that has no jar to wake is refused like any other change.
- If the disk can't be read, `quay` and `tree` say so, and can be tried again. A large tree may say so partway through, on its last line.
