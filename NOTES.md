# Notes

## Open questions
- Is a smaller harbor acceptable for players too? To keep rule 9, it holds 1,024 connections in 256 MB, and players share those with visitors. Busy visitors can take all that are free, and a player who isn't connected then has to wait. More memory gives more places.

## Rules that must always hold
1. Dividing or blending my jars never makes or loses a single cell of any strain.
2. A strain is in my jar only if it came from an ancestor jar, or from flour that the jar was fed.
3. However long I'm away, my starter only goes dormant, and I can always revive it just as I left it.
4. I can never lose my family's heirloom strain, so the loaf from home is never out of reach.
5. A gift arrives once, unchanged, and only with someone it was meant for.
6. Nobody else can touch my jars.
7. What the server has told me is done stays done, even if it crashes.
8. Nothing that the server tells other players gives away my key, or the note of a gift that's waiting for me.
9. Whatever 100 other households do, even at their limits, I can go on playing, and I'm never cut off, however many connections they open. Nor can visitors cut me off. More than 100 isn't promised.
10. I can find every gift that's waiting for me, however many came after it, and none that's addressed between two other families.
11. I win each port's ribbon at most once, only by serving there a loaf that earns it, and I never lose it.
12. I'm thanked exactly once for each win that my gifts earned thanks in, and never otherwise.
13. A jar that I skim loses one strain, and keeps every cell of the others. No other jar changes.
14. A gift takes exactly as much of my room for ancestors as its tree has main branches. One that was left under an earlier build keeps the charge that it had.
15. My letters never announce a gift that's been taken back, unless that happened under an earlier build.

## Other rules that a player would notice
- Each household has its own calendar, which only its commands advance. Real time decides only when a player is absent, which is after 24 hours without a command that changes the household or its wish. Being thanked doesn't end an absence.
- A family's first jar is the root of its tree, and the one place where strains enter the world other than flour.
- Every household lands in Bellhaven, with a recipe drawn at random.
- A feeding, a skimming, a drying, a bake, serving at a feast and soaking dried flakes each take a day. Dividing, blending, gifts, wishes and waking a dormant jar take none.
- Only a lively jar can be fed, skimmed, blended, dried, baked with or served. A dried or dormant one can be divided, given away or tossed, and voyages don't affect it.
- When a jar is divided, a cell that can't be shared stays behind. A division that would leave the new jar empty is refused.
- Feeding brings any jar to about 10,000 cells, so a larger one shrinks.
- Feeding never takes an heirloom below one cell, and the last jar with the family's heirloom can't be tossed, given away or served. The refusal says to divide it first, or if it has just one cell of the heirloom, how to grow more. In a very full jar and a harsh port, that can take two rounds.
- `skim` is refused for the first of these that applies: the jar is missing or isn't lively, it has a single strain, or the strain that would go is the family's heirloom and no other jar on its shelf has any. The last is rule 4's doing, and is worded as it is for `toss`.
- Baking uses up no cells. A jar with fewer than 2,000 gives less rise.
- A shelf holds 8 jars, each with a different name, and a jar holds 100,000 cells. One command feeds for at most 14 days.
- A gift has to be collected in the port where it was left. It doesn't change or go dormant on the quay, and its giver can take it back until then.
- A family can't turn a gift away.
- When an addressed gift is taken back, the letter that announced it goes, and the other letters keep their order. One that had already dropped out of the latest 20 doesn't return.
- A household may have 8 gifts waiting, and may collect 1,000 in all.
- The jars that a household gives may have 50,000 ancestors in all, counted as rule 14 says. Taking a gift back returns what it cost. Past that, `give` and `leave` are refused.
- Once a gift is collected, anyone can read its note and its tree, with `tree NUMBER`. The reply to a `give` with a note says so. `leave` doesn't, as its note is for anyone already.
- A tree shows starters, gifts and flours, and not each division and blend. An ancestor has a share of each strain, and leaves the tree when those strains have died out or been skimmed off, or its shares are under a billionth. If a strain comes back, only what brought it back is credited. A jar's own ancestors are all drawn, but past 6 generations or 60 branches, a gift has only its number to go on from.
- A family's first loaf from home sends a letter to each family that gave it a gift that's in the jar.
- `serve` is refused for the first of these that applies: the family hasn't baked its loaf from home, it has this port's ribbon, the jar is missing or isn't lively, either of the feast's heirlooms is under a fifth of its cells, or it has the last of the family's heirloom.
- Serving never changes a family's nearest loaf from home. A jar that wins leaves the game, and one that doesn't stays as it was.
- A giver's gifts are added up first and rounded afterward, so two that a tree shows as 5% each may come to 9%, and earn no thanks. The shares are the tree's own, in billionths, so exactly 9.5% of the cells can round either way.
- `honors` ranks by most ribbons, then most thanks, then the earliest day of the latest ribbon, then name.
- A new wish counts as the newest even if it's for the same strain. A family may wish for a strain that it has.
- A wish ends when its family collects another family's gift with even one cell of the strain, whether it was left for them or for anyone.
- `quay before` takes any number from 1 up, and applies it to all three lists, so a player follows each list by the number at its own end.
- The lists in `who`, `homecomings`, `honors`, `wishes` and `letters` stop at 20. A returning player is sent the letters since their last change, even if they've seen them.
- If the disk fails so that a new household may or may not be saved, the refusal has its key.
- When the disk is full, a `revive` that has no jar to wake is refused like any other change.
- If the disk can't be read, `quay` and `tree` say so, and can be tried again. A large tree may say so partway through, on its last line.
- A lost key can't be replaced, and its family's name stays taken. So does a name whose key never arrived.
- A household may have 8 connections at once, counting the one that founded it. A further `return` with the right key is refused and closed. A connection frees its place however it ends, once the server has seen that. A household's lines are answered one at a time, so a connection that has stopped reading a long reply holds up its others, until it reads or is closed for a minute of not reading.
- When the harbor is full, a visitor who has been silent for five seconds is sent away to make room for a newcomer. A player who has signed in never is.
- The world holds 100,000 households. One address may try to found 100 at once, and 100 more each hour.
- A mistyped command leaves the connection open. A wrong key or a line of over 1,024 bytes closes it, and so does silence for an hour, or for five minutes before signing in. A line that has begun to arrive has five minutes to finish.
