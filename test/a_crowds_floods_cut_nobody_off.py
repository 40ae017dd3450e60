#!/usr/bin/env python3
# Rule 9: whatever a crowd of households floods the server with, no bystander is cut off. This has
# about a fifth of the memory and the households of slow/a_full_world_fits_in_256_mb.py.
from helpers.floods import FLOODS, expect_nobody_cut_off
from helpers.hogs import fill
from helpers.players import Player, Server

with Server(memory="48M") as server:
    ann, bo = Player("ann"), Player("bo")
    crowd = [Player(f"family-{i}") for i in range(22)]
    fill([bo, crowd[0]])
    fill(crowd[1:3])
    for name, flood in FLOODS.items():
        print(f"A flood of {name}", flush=True)
        expect_nobody_cut_off(server, ann, bo, crowd, flood)
