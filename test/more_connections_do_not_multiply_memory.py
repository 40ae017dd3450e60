#!/usr/bin/env python3
# Two of the largest households open all the connections that they may. That mustn't multiply the
# memory that they take, so even with 64 MB a bystander can play.
from helpers.hogs import fill, play_beside, stop_reading
from helpers.players import Player, Server

with Server(memory="64M"):
    ann, pair = Player("ann"), [Player("bo"), Player("cy")]
    fill(pair)
    crowd = [player.again() for player in pair * 7]
    play_beside(ann, lambda player: player.do("revive", "tree mother", "quay"), crowd)
    play_beside(ann, stop_reading, crowd)
