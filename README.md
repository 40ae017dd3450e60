# The Traveling Starter

This is a game about sourdough for many players, who join it over TCP with any line-by-line client.

Your family has emigrated with one jar of its starter, and the crossing has changed what lives in it. Your aim is to bake the loaf from home again. You sail between six ports, whose warmth and flour favor different strains of yeast and bacteria, and you feed, dry, divide, blend and swap jars until a loaf tastes right. After that you can bake for the ports' feasts, which no family can do alone.

## Starting a server

    stet build
    tmp/main --listen 127.0.0.1:9000 --data data

The server saves its world in the folder `data`. To join it, run this in another terminal:

    nc 127.0.0.1 9000

Nothing is encrypted, so anyone on the path can read a player's key.

## A first game

Type `new okafor`, or a family name of your own. You land in Bellhaven with one jar, called mother. The reply has a line that begins with `return`. Keep it, because it holds your key, and is the only way back to your kitchen.

Then type these lines, one at a time:

    home
    bake mother
    strains
    divide mother smoky
    dry mother
    sail skarvik
    feed smoky 6
    revive mother
    spoon 30% of smoky into mother
    bake mother
    tree mother

The first three show the loaf that you remember, how far your jar is from it, and what each strain tastes of. You then divide the jar, and dry one half so that it travels safely. In Skarvik you feed the other half on rye, which brings a smoky yeast, and stir some of that into the first. The second bake tells you whether that helped, and `tree` shows where the jar's cells came from. Each family has its own recipe, so your next steps will differ from your neighbor's.

Type `help` to see every command, and `quit` to leave. Each reply ends with an empty line, and a refusal begins with `!`. A letter can come between replies, and begins with `*`.

## How the game works

### Finding the loaf from home

The loaf from home came from three strains. One is your family's heirloom, which you still have and can never lose. The other two are wild, and you have to work out which they are, and find them in the ports' flours. A loaf that's 90% like it counts, and `homecomings` ranks families by the days that they took.

- Feeding grows a jar back to about 10,000 cells. The strains that like the port gain ground, the flour adds its own, and wild strains that don't suit it die out.
- A voyage thins a lively jar, by how far the ship's hold is from each strain's favorite warmth. Drying thins it once, mostly sparing heirlooms, and then it travels safely.
- `skim JAR` throws out every cell of a lively jar's commonest strain. Of strains that tie, the one that `strains` lists first goes. What's skimmed off no longer counts in the jar's tree, or for thanks.
- While you're away your jars go dormant, and `revive` brings them back as you left them.

### Gifts

A neighbor's jar can save you weeks at sea. `who` shows what the other families long for. `give JAR to FAMILY [NOTE]` leaves a jar on this port's quay for one of them, and `leave JAR [NOTE]` leaves it for anyone.

`quay` lists the newest 20 gifts of each kind, and `take NUMBER` collects one. `quay before NUMBER` lists those with lower numbers, and a list that's cut says which number to type. Once a gift is collected, anyone can read its note with `tree NUMBER`, as the reply to `give` warns.

`tree JAR` shows whose gifts live on in a jar. This one belongs to Cy, whose gift from Bo had some of Ann's starter in it:

    What lives in mother came from:
    |-- 57% the Cy family's starter from home (embermoss, bellows, tawnycap)
    `-- 43% gift 2, from the Bo family in Bellhaven
        |-- 29% the Bo family's starter from home (embermoss, bellows, tawnycap)
        `-- 14% gift 1, from the Ann family in Bellhaven
            | "For the road"
            `-- 14% the Ann family's starter from home (embermoss, bellows, tawnycap)

You can `take` back a gift of your own that's still waiting. If it was for a family, the letter that announced it leaves their `letters`, and they're sent one that says it was taken back. They keep only the newest of those from each giver.

`wish STRAIN` asks everyone for a strain, until you collect another family's gift that has it, wish for another, or type `wish nothing`. `wishes` shows your own, and the newest 20 that you could grant.

The game doesn't guess whom a gift is for. These rules hold in either case of letters:

- `give JAR to the NAME family [NOTE]` works too, and the note is what follows "family".
- Any other `give` that has "the" where the family belongs gets the usage line. So does one that has "for" straight after the jar.
- A family called The is reached by `give JAR to the the family`, and one called For by `give JAR to for`.
- `leave` is refused if the first word of its note is "for" or "to".

### Feasts

Each port's feast loaf comes from two heirlooms and a wild strain that you have to work out, and `feasts` lists them. Once you've baked your loaf from home, `serve JAR` bakes for the port that you're in, with a jar that's at least a fifth each of its heirlooms. A loaf that's 90% like the feast loaf wins the port's ribbon, and the port keeps the jar.

A win sends thanks and a letter to each family whose gifts, among the main branches of the jar's tree, come to 10% of it. `honors` ranks families by their ribbons, and then by their thanks.

NOTES.md has the finer rules, and the limits.

## What's proved

The compiler proves the following for every input. The proofs cover calls that return, so they don't rule out a panic, which would end that connection and save nothing. They assume that the store works as documented, which includes discarding a refused change. A change that the rules allow can still fail if the disk is broken, or if it or the memory is full.

Unless it says otherwise, each sentence is about what a command saves, from the point where its line has been parsed. A gift that's still waiting on a quay is called a parcel.

### Jars

- Dividing, blending and spooning move the asked share of each strain from one named jar to the other, rounded down. No cell is made or lost, and no third jar gains or loses any. Renaming a jar keeps all of its cells.
- A strain comes into a jar in only three ways: from a jar that it's divided from or that's poured into it, with the local flour when it's fed, or in the gift that it arrived as. Drying and voyages neither add a strain nor wipe one out.
- Skimming takes a day, and throws out every cell of one lively jar's commonest strain, or of the first that's listed if several tie. The jar stays lively and keeps every cell of the others, and no other jar changes.
- Apart from a voyage, a command changes the cells of only the jars that it names. Baking and reviving change none.
- A household always has a jar with its own heirloom in it, and no two of its jars have the same name.
- The function that brings a household up to date after 24 hours' absence leaves no jar lively, and loses no cell.
- The rules never refuse `revive`, or `revive JAR` for a jar on your shelf. The first leaves every jar lively but the dried ones, and the second leaves that jar lively. Every command that succeeds begins the 24 hours again.

### Gifts

- Giving and collecting keep the total of every strain on the shelf and the quays. A parcel has exactly the cells of the jar that was given, and arrives with them, in the port where it was left.
- A parcel that's addressed to a family goes only to them, or back to its giver.
- Collecting removes a parcel from the quay. Unless its giver is taking it back, that also records the jar, giver, receiver, port and note. No other command touches a parcel or a record.
- No saved parcel takes its giver past 50,000 ancestors in all.

The next three are proved of the functions that handle gifts, and the code around those is only tested.

- Only the family that a parcel is addressed to is sent the letter that announces it. `quay` lists it for no third family, and one that tries to take it is refused as if it weren't there.
- The quay hands a parcel to anyone it's meant for who is in its port, has room and a free name for it, and has collected fewer than 1,000 gifts.
- Leaving a parcel adds to its giver's count of ancestors exactly the number of main branches that are worked out for the jar, and the parcel lists that many. Taking one back subtracts as many as it lists, and its being collected changes nothing.

The limits on gifts, and the lists in `quay`, are read from a ledger, so their proofs rely on its agreeing with a recount of the parcels and gifts themselves. It's proved that a new world's ledger does, and that every saved change keeps it so.

### Ribbons and thanks

- `serve` succeeds only for a family that's on record as having baked its loaf from home, and lacks this port's ribbon. It then gives them that ribbon exactly when the jar is at least a fifth each of the port's heirlooms, and its loaf is 90% like the feast loaf.
- A win adds exactly one thanks for each family that the jar's main branches credit with at least 9.5% of it, which rounds to 10%.
- No other command changes anyone's ribbons or thanks.

### Households

- A connection runs commands and queries only for a family that it founded, or for which it passed the check of a key.
- A command never changes another household's jars, and founding a household never replaces one.
- The compiler checks that only commands and founding save a household, and that no module but household.stet can read a key's hash.

Some rules are proved of every change that's saved, whatever makes it, and are also checked at run time. A household is never removed, and keeps its key and recipe. A parcel doesn't change on the quay, and a new one fits in its giver's room for ancestors. A gift's record is never changed or removed, and a family never loses a ribbon or thanks.

## What's only tested

**The game's own workings.** Tests check that a line is parsed as the right command, which includes whom a gift is for, and all that the replies and letters say. They check that commands other than `revive` succeed when they should, and that each reply and command first brings an absent household up to date. Which wild strains each flour brings is only tested, and so are the amounts by which feeding, drying and voyages change a jar. So are the recipes, how a loaf and its likeness are worked out, and deciding that a family has baked its loaf from home. A test player recovers each of the 120 family recipes alone, even from the last cell of the heirloom, and another follows the advice that's given for that cell.

**Trees.** Nothing proves that a tree is right. Whose gifts it credits, and with how much, is only tested. Random play in every port checks that every strain in every jar has an ancestor that really had it, and that `tree` prints a main branch for each ancestor that lives on. What's skimmed off earns no branch, thanks or letter, even if its strain comes back, and takes none of a giver's room for ancestors.

**Letters and lists.** Tests check that `letters` never announces a gift that's been taken back, that each other letter is sent once and in order, and that none comes in the middle of a tree. They check that a family can find every gift that's waiting for it. Letters, `honors` and `wishes` are each compared with a plain model in random play. That a new family starts with no ribbons or thanks is only tested too.

**Keys and notes.** The check of a key isn't proved. Tests show that the whole of its hash is compared, that near misses are refused, and that a new key is the one whose hash is saved. No reply to a signed-in player depends on a key, and none to a third family depends on the note of a parcel. Each of those is tested by playing one game in two worlds that differ only in that secret, though timing isn't compared. Other tests check that a giver is warned whenever their note will become public, and that a note stays inside one line, so that it can't pass for a letter or a refusal.

**Crashes and bad disks.** Simulations check that confirmed changes survive, and that leaving a gift, collecting one or winning a ribbon happens entirely or not at all. The ledger is recounted after power failures. A visitor whose household is saved is told its key, if the server is still running to say so. On a full disk `revive` still wakes a jar, until it has spent the store's reserve of about a megabyte.

**Players who act at once.** Tests check that only one of several players racing for a gift or a name gets it, and that several connections to one household lose none of each other's changes. They also check the limits in NOTES.md, such as those on connections, silence, lines, lists and founding.

**Load.** Scripts check that others can play, in 256 MB, while 100 households fill every quota, work at once, stop reading, or flood the server from any number of connections, signed in or not. A player who is halfway through a line, or slow to read a large tree, isn't cut off either. The scripts in slow/ do that at full size, and those in test/ do smaller versions. Other tests check that a command wakes only the connections that it has a letter for, and that `tree`, `quay before`, `honors` and `wishes` do little or no more work for what they don't show.

**Old worlds.** Three saved worlds are opened, and have to read as they did and keep their homecomings and their counts of gifts. That the ledger which is built for an old world is true is only tested.

## Sizing a server

`STET_MEMORY=256M` sets the server's limit on memory. Changes that add data are refused once three quarters of it is in use. This is the most that one household can cost, with eight jars of 1,000 ancestors, 1,000 gifts collected, 50,000 ancestors given, and the longest names and notes:

| | At most | What it is |
|-|-|-|
| Memory | 1.5 MB | 0.6 MB for its shelf and letters, 0.15 MB for a tree that it isn't reading, and about 90 KB for each of 8 connections that it floods |
| Disk | 18 MB | 4.5 MB of rows, and the older copies that the store hasn't yet merged or rewritten |

The store itself needs about 80 MB for its caches and the work in hand, and holds up to 350 MB of the disk in reserve. It refuses most changes until it has that room. So 100 such households fit in 256 MB of memory and 2.2 GB of disk. In slow/a_full_world_fits_in_256_mb.py they've taken up to about 180 MB and 535 MB at the peaks that it measures.

A household may have 8 connections at once. The server, which players know as the harbor, holds 4 connections for each MB of the memory limit, so 1,024 in 256 MB, or fewer if the process runs short of files. Players and visitors who haven't signed in share those places, so 100 households with 8 connections each leave 224. When they're all taken, a visitor who has been silent for five seconds makes way for a newcomer, and otherwise the newcomer is told that the harbor is full. So a crowd of busy visitors can keep a player from connecting, but can't cut off one who has signed in.

## Upgrading

The server opens any older world, and gives it what it lacks. Take a backup first, because the server that saved the world may not be able to open it afterward.

| A world that lacks | What happens | The server that saved it can't open it |
|-|-|-|
| Tables of gifts on disk | Its first start moves the gifts there, and tags each with its giver, port and note. | After that start |
| The ledger, which came with the feasts | Its first start reads every gift once, to count it. With 100 full households that takes about 7 seconds, and 40 MB of memory beyond the world's own. | After that start |
| Numbers on its letters | Its letters are kept, and new ones are numbered. | Once a letter has been sent |

Two things stay as they are in a world that lacked numbers on its letters. A gift that was already left keeps its charge for ancestors, which may be more than its tree shows, and taking it back returns all of that. And a letter stays if the gift that it announces had already been taken back.

## Finding your way in the code

| In src/ | What it has |
|-|-|
| almanac, flavor, home, feast, voyage | The fixed facts: strains, flours, ports, recipes, feasts and weather |
| culture, loaf, descent, branch, jar | What's in a jar, how it bakes, and where it came from |
| household, quay, ledger, honors, wishes, world | The saved state, and the rules for changing it. Parcels and gifts are on disk, and the rest is in memory |
| mailbox | All that letters say, which ones they replace, and how they're kept |
| protocol, names, refusal, commands, gifts, feasting, thanks, queries | From a line to a change or an answer |
| promises | The terms of the claims about what each command saves |
| kitchen, tasting, tree, neighbors, guide, trouble, layout | The text that players read |
| main, talk, door, wire, delivery, answers | The listener and each connection: signing in, reading lines, sending letters, and taking turns at the store |
| old_worlds/ | What only an old world's first start needs |
| scenes/ | Tests that run the whole server on a simulated network, disk and clock |

`stet prove` proves the claims. `stet test --scripts` runs the tests, and then the scripts in test/ on the built server. Each script is named for what it checks, and test/helpers/ has what they share. Those in slow/ take minutes and are run by hand, as their first lines say.
