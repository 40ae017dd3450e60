#!/usr/bin/env python3
# Visitors fill the harbor, and go quiet. They give way to a newcomer, and a quiet player doesn't.
import time

from helpers.hogs import barge_in
from helpers.players import Player, Server

with Server(memory="256M"):
    ann = Player("ann")
    time.sleep(1)
    visitors = []
    for _ in range(1100):
        visitors.append(barge_in("127.0.0.1", "help\n"))
        time.sleep(0.001)
    time.sleep(7)

    ann_again, bo = ann.again(), Player("bo")
    for player in [ann, ann_again, bo]:
        player.do("look")
