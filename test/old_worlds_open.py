#!/usr/bin/env python3
# Opens old worlds, expects the replies that they gave when they were saved, and plays on. Each is
# named for what it lacks.
import json
import shutil
import tarfile
from pathlib import Path

from helpers.hogs import NOTE
from helpers.players import Player, Server, pass_a_pinch

SAVED = Path(__file__).parent / "old_worlds"


def expect_old_replies(world):
    players = []
    for saved in json.loads((SAVED / world / "replies.json").read_text()):
        player = Player(saved["family"], way_back=saved["way_back"])
        for line, reply in saved["replies"].items():
            assert player.send(line) == reply, f"{player.family}: {line}"
        players.append(player)
    return players


def reopen(world, play_on):
    with tarfile.open(next((SAVED / world).glob("data.tar.*"))) as archive:
        archive.extractall()

    with Server(memory="256M") as server:
        expect_old_replies(world)
        server.kill_and_restart()
        play_on(server, *expect_old_replies(world))
    shutil.rmtree("data")


# Every table was kept in memory. Gifts 1 and 2 are collected and blended in, and 3 and 4 are
# waiting. Every jar is dried, so that none has gone dormant since.
def pass_on_an_old_gift(_server, ann, _bo, cy):
    ann.do("take 3 bos")
    assert ann.give("bos", "cy") == 5
    cy.do("take 5 anns")
    tree = cy.do("tree anns")
    assert all(f"% gift {number}, from the " in tree for number in [5, 3, 1]), tree


# Ann has baked her loaf from home. The saltlark in her fair is 480 cells from Bo twice, 940 from
# Cy, and 1,600 from Di, who had it from Ed. Everyone has been away since.
def win_with_an_old_jar(server, ann, bo, cy, di, ed):
    for player in [ann, bo, cy, di, ed]:
        assert player.do("honors") == "No family has won a ribbon yet.\n"
        assert player.do("wishes") == "Nobody else wishes for a strain that you have.\n"

    assert ann.do("revive", "serve fair").endswith("gives you its ribbon, on day 51.\n")
    ann.do("wish saltlark")
    server.kill_and_restart()

    rows = [line.split() for line in ann.again().do("honors").splitlines()[2:-1]]
    assert rows == [["Ann", "1", "0"], ["Bo", "0", "1"], ["Di", "0", "1"]], rows
    letter = "* The Ann family won Bellhaven's ribbon, and your gift was in it."
    assert [it.again().do("letters").count(letter) for it in [bo, cy, di, ed]] == [1, 0, 1, 0]
    assert bo.again().do("wishes").split()[-3:] == ["Ann", "Bellhaven", "saltlark"]


# Ann first collects as many gifts as she may, which come to a hundredth of her jar.
def win_with_the_largest_tree(_server, ann, _bo, _cy, di, ed):
    ann.do("revive")
    ed.do("revive")
    for count in range(996):
        if count % 100 == 0:
            ed.do("feed mother")
        pass_a_pinch("mother", ed, ann, NOTE)

    ann.do("feed mother", "spoon 1% of mother into fair")
    assert ann.do("tree fair").count("% gift ") == 1000
    assert "gives you its ribbon" in ann.do("serve fair")
    assert di.do("honors").endswith(" 1 thanks.\n") and ed.do("honors").endswith(" 0 thanks.\n")


# The dewbell goes first, as it's listed before the saltlark that it ties with. Then the four gifts
# go, which leaves nothing of them in the tree.
def skim_an_old_jar(server, ann, *_others):
    assert ann.do("revive", "skim fair").startswith("You skim the dewbell off fair.\n")
    assert ann.do("tree fair").count("\n|-- ") == 4
    assert ann.do("skim fair").startswith("You skim the saltlark off fair.\n")
    lines = ["look", "look fair", "tree fair"]
    replies = [ann.do(line) for line in lines]
    assert replies[0].startswith("Day 52,") and "gift" not in replies[2], replies
    server.kill_and_restart()
    assert [ann.again().do(line) for line in lines] == replies


# In the same world, Flo has collected 1,000 gifts, and given exactly 50,000 ancestors. The last 250
# of those are in parcel 1207.
def meet_the_old_limits(_server, *_players):
    flo = Player("flo", way_back="return flo key-of-flo")
    assert flo.send("take 7") == "! Your family tree has room for only 1,000 gifts.\n"
    no_room = "! The trees of your gifts have room for only 50,000 ancestors in all.\n"
    assert flo.send("leave spare") == no_room
    flo.do("take 1207 back", "leave spare")
    assert flo.send("leave back") == no_room


# Bo has collected gift 1 from Ann. Her gift 2 and his gift 3 are waiting for Cy, and gift 4, which
# she took back, is still announced. Gift 3 and Bo's spare list gift 1, though they have none of it.
def take_back_old_gifts(server, ann, bo, cy):
    *others, announcement, bos, stale = cy.do("letters").splitlines()
    assert announcement.startswith("* The Ann family left gift 2 for you")
    ann.do("take 2 back")
    letter = "* The Ann family took back gift 2. To see what's waiting: quay"
    assert cy.read_any() == f"{letter}\n"
    server.kill_and_restart()
    bo, cy = bo.again(), cy.again()
    assert cy.do("letters").splitlines() == others + [bos, stale, letter]

    tree = bo.do("tree spare")
    bo.do("take 3 back")
    cy.do(f"take {bo.give('spare', 'cy')}")
    assert cy.do("tree 5").splitlines()[1:] == tree.splitlines()[1:]


reopen("no_tags", pass_on_an_old_gift)
reopen("no_ledger", win_with_an_old_jar)
reopen("no_ledger", win_with_the_largest_tree)
reopen("no_ledger", skim_an_old_jar)
reopen("no_ledger", meet_the_old_limits)
reopen("no_letter_numbers", take_back_old_gifts)
