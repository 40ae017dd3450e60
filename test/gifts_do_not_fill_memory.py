#!/usr/bin/env python3
# gifts_do_not_fill_memory.py [HOUSEHOLDS MEMORY]
#
# Households give jars with long histories until each has used up its quota of ancestors, which
# wouldn't fit in memory. Other families can still play and be founded, and no tree has changed.
import sys
from concurrent.futures import ThreadPoolExecutor

from helpers.players import Player, Server, gift_number, pass_a_pinch

HOUSEHOLDS, MEMORY = sys.argv[1:] or ["24", "64M"]
PAIRS = int(HOUSEHOLDS) // 2
NO_ROOM = "! The trees of your gifts have room for only 50,000 ancestors in all.\n"


def give_until_refused(giver, receiver):
    for count in range(200):
        giver.do("divide mother pinch 1")
        reply = giver.send(f"give pinch to {receiver.family}")
        if reply == NO_ROOM:
            assert count == 199
            return giver.do("toss pinch")
        receiver.do(f"take {gift_number(reply)} pinch", "toss pinch")
    raise AssertionError("the quota was never reached")


def play(pair):
    both_ways = [pair, pair[::-1]]
    for giver, receiver in both_ways:
        for _ in range(249 - receiver.do("tree mother").count("% gift ")):
            pass_a_pinch("plain", giver, receiver)
    for giver, receiver in both_ways:
        give_until_refused(giver, receiver)


with Server(memory=MEMORY) as server:
    ann = Player("ann")
    pairs = [(Player(f"first-{i}"), Player(f"second-{i}")) for i in range(PAIRS)]
    for pair in pairs:
        for player in pair:
            player.do("divide mother plain")

    pass_a_pinch("plain", *pairs[0])
    first_tree = ann.do("tree 1")
    with ThreadPoolExecutor(PAIRS) as pool:
        list(pool.map(play, pairs))

    ann.do("feed mother", "divide mother spare")
    cy = Player("cy")
    cy.do(f"take {ann.give('spare', 'cy')}")
    assert ann.do("tree 1") == first_tree

    server.kill_and_restart()
    ann = ann.again()
    ann.do("feed mother", "divide mother spare")
    assert ann.do("tree 1") == first_tree
