# Reviews

## 2027-01-07, of commit 0e78234

One bug was found. No cell, gift or confirmed change was lost in anything that was tried.

### Bug: a giver is charged for ancestors that aren't in the gift's tree

**Input.** On a fresh server, found two families whose heirlooms differ. Call them Ann and Bo.

1. Do this 99 times, which puts 99 gifts of one cell each in Bo's mother. N is the gift's number.

       Ann: divide mother a 1
       Ann: divide a pinch 4
       Ann: blend a into mother
       Ann: give pinch to bo
       Bo:  take N p
       Bo:  blend p into mother

2. Do this until Bo is refused. Spare has none of Ann's cells, and `tree spare` has one branch, "100% the Bo family's starter from home".

       Bo:  divide mother a 1
       Bo:  divide a spare 4
       Bo:  blend a into mother
       Bo:  give spare to ann
       Ann: take N x
       Ann: toss x

**Right answer.** Bo's 501st gift is left on the quay. NOTES.md allows his gifts 50,000 ancestors, "counting the main branches of each one's tree", and he has given 500.

**What it did.** It answered "! The trees of your gifts have room for only 50,000 ancestors in all." So each gift of one branch cost him 100. They've all been collected, so he can never give again.

### For the owner to decide

These aren't counted as bugs, but each could hurt a player. All were seen on the built server.

1. **`skim` has a refusal that its ticket doesn't list.** A new family's `skim mother` answers "! mother has the last of your dewbell. Divide it first." That keeps rule 4 in NOTES.md. Is it what you want?
2. **"Divide it first" can be advice that doesn't work.** Long feeding in Bellhaven left a mother with one cell of dewbell. That cell stays behind in any division, so `toss mother` gave the same advice after `divide mother x 99`.
3. **A stranger can send a family any number of letters, at no cost.** Giving one jar and taking it back 20 times filled the receiver's `letters` with the stranger's note, and pushed out the earlier letter. The receiver can't stop it.
4. **A note to one family becomes public once it's collected.** A third family read one with `tree NUMBER`. NOTES.md says so, but neither `help` nor the reply to `give` warns the writer.
5. **A gift that's nearly addressed goes to anyone.** Both `leave spare For: bo` and `leave spare "for bo"` leave the jar for whoever comes first.
6. **A gift of one cell ends a wish,** and the reply to `take` doesn't say that it has ended.
7. **Nothing is encrypted.** The key travels as plain text in every `return` line, and no command replaces one that's been stolen or lost.
8. **One household may hold thousands of connections.** In 256 MB, on loopback, one held 6,551 of the 6,553 slots. Connected players went on playing, and callers from new addresses got in. But a second connection from a bystander's address was told "! The harbor is full." The listener's manual gives Internet addresses a tighter limit, which couldn't be tried here.

### What was tried

- About 30,000 random commands, in 20 games of four families with kills and restarts, against a separate model. Which commands were refused, every day and cell count, and the main branches of every tree agreed. Jars had names such as `to`, `into` and `the`.
- Numbers at and past their limits, unfinished commands, and notes with control characters, joined emoji, bad UTF-8, and 100 and 101 characters.
- A letter arriving in the middle of a line, 200 commands sent at once, and a last line with no ending, which wasn't run.
- An old saved world: dividing, sailing with and reviving dormant jars, serving twice, thanks, and skimming a tie.
- Five kills while eight families were feeding. Every confirmed day was kept.
- Each data file cut short, and the folder reached through a link, replaced while in use, and opened by a second server. It either answered as before or refused with a reason.
- Two households at their largest. The eight requests that were timed each took under 5 ms.

### What's called proved

In a scratch copy, `stet prove` still passed with all four of these slips. README.md now says where those proofs stop.

| The slip | What README.md had called proved |
|-|-|
| Any loaf that's *at most* 90% like home counts as the loaf from home | `serve` succeeds only for a family that has baked its loaf from home |
| Every collected jar is credited to gift 1 | A win thanks each family whose gifts are 9.5% of the jar's tree |
| Every flour brings vixen, whatever `ports` lists | A strain comes by feeding only with the local flour |
| Founding a household gives it one thanks | Nothing but a win changes anyone's thanks |

## 2027-01-07, a second review, of commit 5ef6447

This looked where the first review didn't, and found one more bug. No confirmed change was lost. What's called proved wasn't checked again.

### Bug: other households can get a bystander's connection reset

**Input.** Start a fresh server with `STET_MEMORY=256M`, and found Ann, Bo and Cy, each from its own address. Ann is the bystander. She sends `feed mother` ten times a second, and reads each reply.

1. Bo opens 6,400 more connections with his `return` line, 64 from each of 100 loopback addresses. All are let in. He reads nothing after the greeting.
2. Cy does `divide mother x`, and then repeats `give x to bo NOTE` and `take N x`. The note is 100 emoji, and N is the gift's number.
3. Six seconds later, Bo sends 6,000 lines of `feed mother` down each connection.

The 100 households that README.md sizes a server for can do it too, with fewer connections:

1. Fill them as slow/fullest.py does, and restart the server in 256 MB.
2. Each sends `tree mother` 30 times from an address of its own, and doesn't read the replies.
3. Five seconds later, they take turns opening more connections, which only sign in, until one fails. That took 23 to 47 each.

**Right answer.** Every one of Ann's commands is answered. Rule 9 in NOTES.md says "Whatever 100 other households do, even at their limits, I can go on playing." She was already signed in, and did none of the things for which NOTES.md closes a connection.

**What it did.** It reset Ann's connection, with no reply and no goodbye, in four of five runs of each input. The log said "task stopped: Memory". In the worst run of each she was cut off six times, and some of her tries to `return` were reset too. She always got back in within seconds. After a kill and a restart she had exactly the days that had been confirmed.

### For the owner to decide

These aren't counted as bugs, but each could hurt a player. All were seen on the built server.

1. **Strangers can close the world to newcomers for good.** From 1,000 loopback addresses, founding all 100,000 households took 25 seconds. After that, `new` answers "! The ports have no room for another household.", and no household is ever removed. At the allowed rate, one address would need six weeks.
2. **One person can play several families, and fill `honors` alone.** One script at one address won 138 ribbons, and all the thanks that went with them.
3. **A gift that's taken back leaves a letter that's no longer true.** The receiver's `letters` still says where it was left, and no other letter follows. Unless they check `quay` first, they can spend days sailing there for nothing, and those days count in `homecomings`.

### What was tried

- The whole game, twice, with 24 families, against a separate model of loaves and honors. That came to 43 homecomings, 238 ribbons across all six ports, and 20 jars that were served and lost. Every likeness and verdict agreed, and so did `honors` after a kill and a restart. Each wish was shown to the family that could grant it, and ended with the gift.
- A world of 100,000 households, each with a wish. It took 65 MB and restarted in a quarter of a second. `who`, `wishes`, `quay` and a tree with gifts from 1,000 different families each took under 2 ms.
- Both old saved worlds, killed 90 times at random during or just after their first starts. They then gave their old replies, and the one from before the feasts kept its limits on gifts and ancestors exactly.
- 6,000 connections that were idle, or all sending commands, or all being sent letters. None of those alone cut off a bystander, or got her a refusal.
- A client that sends its lines and then closes its half of the connection, and taking back a gift onto a full shelf, which is refused.
