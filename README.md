# The Traveling Starter

A game for many players over TCP. You've emigrated with one jar of your family's sourdough starter, and the crossing has changed it. Sail between six ports whose warmth and flour favor different strains, and feed, dry, divide, blend and swap jars until a loaf tastes like the one from home. Then bake for the ports' feasts, which no family can do alone.

## Running it

    stet build
    tmp/main --listen 127.0.0.1:9000 --data data

The world is saved in the data folder. Players connect with any line-by-line client, such as `nc 127.0.0.1 9000`. Nothing is encrypted, so a key can be read by anyone on the path.

### Sizing a server

`STET_MEMORY=256M` sets the server's limit on memory. Changes that add data are refused once three quarters of it is in use. This is the most that one household can cost, with eight jars of 1,000 ancestors, 1,000 gifts collected, 50,000 ancestors given, and the longest names and notes:

| | At most | What it is |
|-|-|-|
| Memory | 1.5 MB | 0.6 MB for its shelf and letters, 0.15 MB for a tree that it isn't reading, and about 90 KB for each of 8 connections that it floods |
| Disk | 18 MB | 4.5 MB of rows, and the older copies that the store hasn't yet merged or rewritten |

The store itself needs about 80 MB for its caches and the work in hand, and holds up to 350 MB of the disk in reserve. It refuses most changes until it has that room. So 100 such households fit in 256 MB of memory and 2.2 GB of disk. In slow/a_full_world_fits_in_256_mb.py they've taken up to about 180 MB and 525 MB at the peaks that it measures.

A household may have 8 connections at once. The harbor holds 4 connections for each MB of the memory limit, so 1,024 in 256 MB, or fewer if the process runs short of files. Players and visitors who haven't signed in share those places, so 100 households with 8 connections each leave 224. When they're all taken, a visitor who has been silent for five seconds makes way for a newcomer, and otherwise the newcomer is told that the harbor is full. So a crowd of busy visitors can keep a player from connecting, but can't cut off one who has signed in.

The first start on data from before the feasts reads every gift once, to count it. With 100 such households that takes about 7 seconds, and 40 MB of memory beyond the world's own. Data from before gifts were kept on disk is moved there too. Earlier builds can't open either afterward, nor any world in which this build has sent a letter, so take a backup.

Two things in an older world stay as they are. A gift that was already left keeps its charge for ancestors, which may be more than its tree shows, and taking it back returns all of that. And a letter stays if the gift that it announces had already been taken back.

## Playing

Type `new okafor`, with a family name of your own, and keep the `return` line that you're given. Then try these, and `help` for the rest:

    home
    bake mother
    strains
    divide mother smoky
    dry mother
    sail skarvik
    feed smoky 6
    revive mother
    spoon 30% of smoky into mother
    bake mother
    tree mother

- **The loaf from home** came from your heirloom strain, which you still have, and two wild ones, which you have to work out and find. A loaf that's 90% like it counts. `homecomings` ranks families by the days that they took.
- **Feeding** grows a jar back to about 10,000 cells. The strains that like the port gain ground, the flour adds its own, and wild strains that don't suit it die out.
- **Skimming.** `skim JAR` throws out every cell of a lively jar's commonest strain, and takes a day. Of strains that tie, the one that `strains` lists first goes. What's skimmed off no longer counts in the jar's tree, or for thanks. You can't skim a jar that has a single strain, or skim off the last of your heirloom.
- **Voyages** thin a lively jar, by how far the ship's hold is from each strain's favorite warmth. **Drying** thins it once, mostly sparing heirlooms, and then it travels safely.
- **Gifts** wait on a quay, for one family or for anyone. `who` shows what the others long for, and a neighbor's jar can save you weeks at sea. `tree` shows whose gifts live on in a jar:

      What lives in mother came from:
      |-- 57% the Cy family's starter from home (embermoss, bellows, tawnycap)
      `-- 43% gift 2, from the Bo family in Bellhaven
          |-- 29% the Bo family's starter from home (embermoss, bellows, tawnycap)
          `-- 14% gift 1, from the Ann family in Bellhaven
              | "For the road"
              `-- 14% the Ann family's starter from home (embermoss, bellows, tawnycap)

- **Notes.** Once a gift is collected, anyone can read its note with `tree NUMBER`, as the reply to `give` warns.
- **Taking back.** A giver can `take` a gift that's still waiting. If it was for a family, the letter that announced it leaves their `letters`, and they're sent one that says it was taken back. They keep only the newest of those from each giver.
- **`quay`** lists the newest 20 gifts of each kind. `quay before NUMBER` lists those with lower numbers, and a list that's cut says which number to type.
- **Addressing a gift.** These rules hold in either case of letters, and the game guesses no further:
  - `give JAR to FAMILY [NOTE]` and `give JAR to the NAME family [NOTE]` both give the jar to that family. In the second, the note is what follows "family".
  - Any other `give` that has "the" where the family belongs gets the usage line. So does one that has "for" straight after the jar.
  - A family called The is reached by `give JAR to the the family`, and one called For by `give JAR to for`.
  - `leave JAR [NOTE]` is for anyone, so it's refused if the first word of its note is "for" or "to".
- **Feasts.** Each port's feast loaf comes from two heirlooms and a wild strain that you have to work out. `feasts` lists them. Once you've baked your loaf from home, `serve JAR` bakes for the port that you're in, with a jar that's at least a fifth each of its heirlooms. A loaf that's 90% like the feast loaf wins the port's ribbon, and the port keeps the jar.
- **Thanks.** A win sends thanks and a letter to each family whose gifts, among the main branches of the jar's tree, come to 10% of it. `honors` ranks families by their ribbons, and then their thanks.
- **Wishes.** `wish STRAIN` asks everyone for a strain, until you collect another family's gift that has it, wish for another, or type `wish nothing`. `wishes` shows your own, and the newest 20 that you could grant.
- **While you're away** your jars go dormant, and `revive` brings them back.

Each reply ends with an empty line, and a refusal begins with `!`. A letter about a gift can come between replies, and begins with `*`.

## What's proved

These are proved of what each command saves, from the point where its line has been parsed:

- **Dividing, blending and spooning** move the asked share of each strain from one named jar to the other, rounded down. No cell is made or lost, and no third jar gains or loses any. Renaming a jar keeps all of its cells.
- **Skimming** takes a day, and throws out every cell of one lively jar's commonest strain. Of strains that tie, the one that's listed first goes. The jar stays lively and keeps every cell of the others, and no other jar changes.
- **Ancestry.** A strain comes into a jar in only three ways: from a jar that it's divided from or that's poured into it, with the local flour when it's fed, or in the gift that it arrived as. Drying and voyages neither add a strain nor wipe one out. Which wild strains each flour brings is only tested.
- **Other jars.** Apart from a voyage, a command changes the cells of only the jars that it names. Baking and reviving change none.
- **Reviving.** The rules never refuse `revive`, or `revive JAR` for a jar on your shelf. Plain `revive` leaves every jar lively but the dried ones, and `revive JAR` leaves that jar lively. Every command that succeeds, these included, begins the 24 hours again.
- **The heirloom.** A household always has a jar with its own heirloom strain in it, and no two of its jars have the same name.
- **Gifts.** Giving and collecting keep the total of every strain on the shelf and the quays. A parcel, which is a gift that's waiting on a quay, has exactly the cells of the jar that was given, and arrives with them, in the port where it was left. Collecting removes it from the quay. Unless its giver is taking it back, that also records the jar, giver, receiver, port and note. A parcel that's addressed to a family goes only to them, or back to its giver. No other command touches a parcel or a record.
- **Ribbons.** `serve` succeeds only for a family that's on record as having baked its loaf from home, and lacks this port's ribbon. It then gives them that ribbon exactly when the jar is at least a fifth each of the port's heirlooms, and its loaf is 90% like the feast loaf. No other command gives, changes or takes away anyone's ribbon. Deciding that a family has baked its loaf from home is only tested. So are the feasts' recipes, and how a loaf and its likeness are worked out.
- **Thanks.** A win adds exactly one thanks for each family that the main branches of the jar's tree credit with at least 9.5% of it, which rounds to 10%. No other command changes anyone's thanks.
- **Other households.** A command never changes another household's jars, and founding a household never replaces one.

None of this proves that a tree is right. Whose gifts it credits, and with how much, is only tested, after a skim as at any other time. So is a new family's starting with no ribbons or thanks.

These are proved of one part of the server, and the code around that part is only tested:

- Bringing a household up to date after 24 hours' absence leaves no jar lively, and loses no cell. That every reply and command does so first is tested.
- A connection runs commands and queries only for a family that it founded, or for which it passed the check of a key. The check itself is tested: that it compares the whole hash, that near misses are refused, and that a new key is the one whose hash is saved.
- Leaving a parcel adds to its giver's count of ancestors exactly the number of main branches that are worked out for the jar's tree, and the parcel lists that many. Taking one back subtracts as many as it lists, and its being collected changes nothing. That `tree` then prints a line for each of those branches is tested.
- When a parcel is left for a family, only they get the letter about it. A third family that tries to take it is refused as if it weren't there.

The store's rules are proved for every change that's saved, and are also checked at run time: a household is never removed and keeps its key and recipe, a parcel doesn't change on the quay, a gift's record is never changed or removed, a family never loses a ribbon or thanks, and a new parcel never takes its giver's count of ancestors past 50,000.

That count is kept in a ledger, along with each family's count of gifts and each parcel's address. It's proved that a new world's ledger agrees with a recount of the parcels and gifts themselves, and that every saved change keeps it so. Building the ledger for a world that an earlier build saved is only tested. As long as the ledger agrees, these are proved:

- No saved parcel takes its giver past 50,000 ancestors.
- The quay hands a parcel to anyone it's meant for who is in its port, has room and a free name for it, and has collected fewer than 1,000 gifts. That `take` then succeeds is tested.
- `quay` lists no gift that's addressed between two other families.

The compiler checks that only commands and founding save a household, and that no module but household.stet can read a key's hash.

The proofs cover calls that return, so they don't rule out a panic, which would end that connection and save nothing. They assume that the store works as documented, which includes discarding a refused change. A change that the rules allow can still fail if the disk is broken, or if it or the memory is full.

## What's only tested

- That a line is parsed as the right command, which includes whom a gift is for, and all that the replies and letters say.
- That commands other than `revive` succeed when they should, and the amounts by which feeding, drying and voyages change a jar.
- The branches and shares in family trees. Random play, with a different recipe for each family and in every port, checks that every strain in every jar has an ancestor that really had it, and that a tree has a branch for each ancestor that lives on.
- That what's skimmed off earns no branch, thanks or letter, even if its strain comes back, and takes none of a giver's room for ancestors.
- That no reply to a signed-in player depends on a key, and that none to a third family depends on the note of an uncollected gift. Each is tested by playing one game in two worlds that differ only in that secret. Timing isn't compared.
- That a lone player can recover each of the 120 family recipes, even from the last cell of the heirloom.
- That confirmed changes survive crashes and disk faults, and that leaving a gift, collecting one or winning a ribbon happens entirely or not at all.
- That a visitor whose household is saved is told its key, if the server is still running to say so.
- That a note stays inside one line of a reply, so it can't pass for a letter or a refusal.
- That a command wakes only the connections that it has a letter for, and that a tree isn't slowed much by ancestors that it has no room to draw.
- That a family can find every gift that's waiting for it, and that `quay before` isn't slowed by the newer ones.
- That `letters` never announces a gift that's been taken back, and that each other letter is sent once and in order. Random giving is compared with a plain model.
- That a giver is warned whenever their note will become public, and that the advice for a jar with the last of an heirloom works.
- That a household has at most 8 connections, and that each frees its place however it ends.
- That others can play, in 256 MB, while 100 households fill every quota, work at once, stop reading, or flood the server from any number of connections, signed in or not. A player who is halfway through a line, or slow to read a large tree, isn't cut off either. The scripts in slow/ do that at full size, and those in test/ do smaller versions.
- That a world that an earlier build saved opens, reads as it did, and keeps its homecomings and its counts of gifts.
- That the ledger still agrees with a recount after power failures, in random play.
- The order of `honors`, and all the rules for wishes. Each list is compared with a plain model, and asks for under twice the memory when there are 20,000 rows that it doesn't show.
- That `revive` still wakes a jar when the disk is full. It uses the store's reserve, which is about a megabyte, and fails once that's spent.
- That only one of several players racing for a gift or a name gets it, and that several connections to one household lose none of each other's changes.
- The limits in NOTES.md, such as those on silence, lines, lists and founding.

## How it's built

| In src/ | What it has |
|-|-|
| almanac, flavor, home, feast, voyage | The fixed facts: strains, flours, ports, recipes, feasts and weather |
| culture, loaf, descent, jar | What's in a jar, how it bakes, and where it came from |
| household, quay, ledger, honors, wishes, mailbox, world | The saved state, and the rules for changing it. Parcels and gifts are on disk, and the rest is in memory |
| protocol, names, refusal, commands, gifts, feasting, queries | From a line to a change or an answer |
| kitchen, tasting, tree, neighbors, guide, layout | The text that players read |
| main, talk | The listener, sign-in and each connection |

`stet test --scripts` runs the scripts in test/ on the built server. Those in slow/ take minutes and are run by hand, as slow/a_full_world_fits_in_256_mb.py says.
