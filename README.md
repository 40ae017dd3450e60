# The Traveling Starter

A game for many players over TCP. You've emigrated with one jar of your family's sourdough starter, and the crossing has changed it. Sail between six ports whose warmth and flour favor different strains, and feed, dry, divide, blend and swap jars until a loaf tastes like the one from home.

## Running it

    stet build
    tmp/main --listen 127.0.0.1:9000 --data data

The world is saved in the data folder. Players connect with any line-by-line client, such as `nc 127.0.0.1 9000`. Nothing is encrypted, so a key can be read by anyone on the path.

## Playing

Type `new okafor`, with a family name of your own, and keep the `return` line that you're given. Then try these, and `help` for the rest:

    home
    bake mother
    strains
    divide mother smoky
    dry mother
    sail skarvik
    feed smoky 6
    revive mother
    spoon 30% of smoky into mother
    bake mother
    tree mother

- **The loaf from home** came from your heirloom strain, which you still have, and two wild ones, which you have to work out and find. A loaf that's 90% like it counts. `homecomings` ranks families by the days that they took.
- **Feeding** grows a jar back to about 10,000 cells. The strains that like the port gain ground, the flour adds its own, and wild strains that don't suit it die out.
- **Voyages** thin a lively jar, by how far the ship's hold is from each strain's favorite warmth. **Drying** thins it once, mostly sparing heirlooms, and then it travels safely.
- **Gifts** wait on a quay, for one family or for anyone. `who` shows what the others long for, and a neighbor's jar can save you weeks at sea. `tree` shows whose gifts live on in a jar:

      What lives in mother came from:
      |-- 57% the Cy family's starter from home (embermoss, bellows, tawnycap)
      `-- 43% gift 2, from the Bo family in Bellhaven
          |-- 29% the Bo family's starter from home (embermoss, bellows, tawnycap)
          `-- 14% gift 1, from the Ann family in Bellhaven
              | "For the road"
              `-- 14% the Ann family's starter from home (embermoss, bellows, tawnycap)

- **While you're away** your jars go dormant, and `revive` brings them back.

Each reply ends with an empty line, and a refusal begins with `!`. A letter about a gift can come between replies, and begins with `*`.

## What's proved

- Dividing, blending and spooning leave a household with exactly as many cells of every strain as it had.
- A strain comes into a household only in a gift that it collects, or with the local flour when it feeds a jar. Feeding adds strains only to the jar that's fed, a new jar has only its parent's strains, and drying and voyages neither add a strain nor wipe one out.
- After 24 hours' absence no jar is lively, and none has lost a cell. The rules never refuse to revive a jar on your shelf, and reviving leaves it lively with the same cells.
- A household always has a jar with its heirloom strain in it.
- A parcel holds exactly the cells that left the giver's shelf, and adds exactly those to the collector's. Collecting removes it from the quay. One that's addressed to a family goes only to them, or back to its giver.
- A player's command never changes another household's jars.

The proofs about saved rows assume that the store's tables work as documented.

## What's only tested

- That a line is parsed as the right command, that a key opens only its own household, and all that the replies say.
- That dividing, blending and giving succeed when they should, and that a blended jar has only the strains of the two that went into it.
- The shares in family trees, which random play checks for an ancestor of every strain in every jar.
- That a lone player can recover each of the 120 family recipes, even from the last cell of the heirloom.
- That confirmed changes survive crashes and disk faults, and that only one of several players racing for a gift or a name gets it.

## How it's built

| In src/ | What it has |
|-|-|
| almanac, flavor, home, voyage | The fixed facts: strains, flours, ports, recipes and weather |
| culture, loaf, descent, jar | What's in a jar, how it bakes, and where it came from |
| household, quay, mailbox, world | The saved state, and the rules for changing it |
| protocol, names, refusal, commands, gifts, queries | From a line to a change or an answer. None of it waits |
| kitchen, tasting, tree, neighbors, guide, layout | The text that players read |
| main, talk | The listener, sign-in and each connection |
