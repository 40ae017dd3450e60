#!/usr/bin/env python3
# Bo is sent a letter while the server is waiting for him to read one of the largest trees. It comes
# once, between two whole trees.
import time

from helpers.hogs import NOTE
from helpers.players import Player, Server, pass_a_pinch

with Server():
    ann, bo = Player("ann"), Player("bo")
    for count in range(1000):
        if count % 100 == 0:
            ann.do("feed mother")
        pass_a_pinch("mother", ann, bo, NOTE)
    tree = bo.do("tree mother")
    assert tree.count(NOTE) == 1000

    bo.socket.sendall(b"tree mother\n" * 30)
    time.sleep(1)
    ann.do("divide mother x")
    assert ann.give("x", "bo") == 1001

    received = [bo.read_any() for _ in range(31)]
    assert received.count(tree) == 30
    assert received.count("* The Ann family left gift 1001 for you in Bellhaven.\n") == 1
    bo.socket.sendall(b"look\n")
    assert bo.read_any().startswith("Day 1,")
