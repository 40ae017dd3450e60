#!/usr/bin/env python3
# The sieges of slow/fullest.py, with about a fifth of the memory and the households.
from hogs import fill
from players import Player, Server
from sieges import FLOODS, expect_nobody_cut_off

with Server(memory="48M") as server:
    ann, bo = Player("ann"), Player("bo")
    crowd = [Player(f"family-{i}") for i in range(22)]
    fill([bo, crowd[0]])
    fill(crowd[1:3])
    for name, flood in FLOODS.items():
        print(f"A siege of {name}", flush=True)
        expect_nobody_cut_off(server, ann, bo, crowd, flood)
