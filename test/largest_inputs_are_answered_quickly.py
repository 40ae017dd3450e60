#!/usr/bin/env python3
# Runs the built server with the largest household that its quotas allow, and with many players.
import time
import timeit
from concurrent.futures import ThreadPoolExecutor

from helpers.hogs import NOTE
from helpers.players import Player, Server, gift_number, pass_a_pinch

MAX_GIFTS = 1000
CROWD = 90


# The best of many tries is hardly affected by what else the machine is doing.
def best_time(player, line):
    return min(timeit.repeat(lambda: player.do(line), number=1, repeat=200))


def fill_a_shelf_with_gifts():
    ann, bo = Player("ann"), Player("bo")
    ann.do("feed mother")
    for number in range(1, MAX_GIFTS + 1):
        pass_a_pinch("mother", ann, bo, NOTE)
        if number % 100 == 0:
            ann.do("feed mother")
    for jar in "abcdefg":
        bo.do(f"divide mother {jar} 10")

    for line in ["feed a 14", "spoon 50% of a into b", "sail marabel", "dry c", "revive c",
                 "bake b", "skim e", "leave d", "quay", "who", "letters", "look", "tree mother"]:
        started = time.monotonic()
        reply = bo.do(line)
        print(f"{line}: {1000 * (time.monotonic() - started):.0f} ms")
    assert reply.count(", from the Ann family") == MAX_GIFTS
    return ann, bo


# Cy and Di have trees of the same size, but half of Cy's gifts have a thousand ancestors of their
# own, which there's no room to draw.
def compare_long_and_short_histories(ann, bo):
    cy, di = Player("cy"), Player("di")
    for player in [ann, cy, di]:
        player.do("sail marabel")
    for player, givers in [(cy, [ann, bo]), (di, [ann, ann])]:
        for giver in givers * 40:
            pass_a_pinch("mother", giver, player)

    def times(player):
        player.do("divide mother spare")
        passed_on = player.give("spare", "ann")
        ann.do(f"take {passed_on} spare", "toss spare")
        lines = ["tree mother", f"tree {passed_on}", "look", "look mother", "quay", "letters"]
        return [(line, best_time(player, line)) for line in lines]

    slow = [(line, long, short) for (line, long), (_, short) in zip(times(cy), times(di))
            if long > 3 * short + 0.0001]
    assert not slow, slow


def crowd_the_quay():
    players = [Player(f"family-{i}") for i in range(CROWD)]
    number = gift_number(players[0].do("divide mother prize", "leave prize"))
    with ThreadPoolExecutor(CROWD) as pool:
        replies = list(pool.map(lambda player: player.send(f"take {number}"), players))
    assert sum(not reply.startswith("!") for reply in replies) == 1
    return players


# Finding the oldest parcel takes no longer once there are 700 newer ones on top of it.
def dig_through_the_quay(players):
    oldest = gift_number(players[0].do("divide mother spare", "leave spare"))
    line = f"quay before {oldest + 1}"
    reply, alone = players[1].do(line), best_time(players[1], line)
    for player in players[2:]:
        player.do(*["divide mother spare 10", "leave spare"] * 8)
    assert players[1].do(line) == reply and f"\n  {oldest}. " in reply
    buried = best_time(players[1], line)
    assert buried < 2 * alone + 0.0001, (buried, alone)


def send_a_long_line(players):
    assert players[1].send("x" * 5000) == "! That line was too long.\n"
    players[2].do("look")


with Server():
    compare_long_and_short_histories(*fill_a_shelf_with_gifts())
    crowd = crowd_the_quay()
    dig_through_the_quay(crowd)
    send_a_long_line(crowd)
