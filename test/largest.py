#!/usr/bin/env python3
# Runs the built server with the largest household that its quotas allow, and with many players.
# The test runner sets PROGRAM and PORT.
import os
import socket
import subprocess
import time
import timeit
from concurrent.futures import ThreadPoolExecutor

PORT = int(os.environ["PORT"])
MAX_GIFTS = 1000
CROWD = 90


class Player:
    def __init__(self, family):
        self.socket = socket.create_connection(("127.0.0.1", PORT), timeout=60)
        self.lines = self.socket.makefile(encoding="utf-8")
        self.read()
        self.do(f"new {family}")

    # Returns the next reply, and skips any letters.
    def read(self):
        reply = ""
        while (line := self.lines.readline()) != "\n":
            assert line, "the server closed the connection"
            reply += line
        return self.read() if reply.startswith("* ") else reply

    def send(self, line):
        self.socket.sendall(f"{line}\r\n".encode())
        return self.read()

    def do(self, *lines):
        for line in lines:
            reply = self.send(line)
            assert not reply.startswith("!"), f"{line}: {reply}"
        return reply

    def give(self, jar, family):
        return self.do(f"give {jar} to {family}").split()[-1].rstrip(".")

    # The best of many tries is hardly affected by what else the machine is doing.
    def best_time(self, line):
        return min(timeit.repeat(lambda: self.do(line), number=1, repeat=200))


def fill_a_shelf_with_gifts():
    ann, bo = Player("ann"), Player("bo")
    ann.do("feed mother")
    for number in range(1, MAX_GIFTS + 1):
        ann.do("divide mother pinch 1", f"give pinch to bo {'🍞' * 100}")
        bo.do(f"take {number} pinch", "blend pinch into mother")
        if number % 100 == 0:
            ann.do("feed mother")
    for jar in "abcdefg":
        bo.do(f"divide mother {jar} 10")

    for line in ["feed a 14", "spoon 50% of a into b", "sail marabel", "dry c", "revive c",
                 "bake b", "leave d", "quay", "who", "letters", "look", "tree mother"]:
        started = time.monotonic()
        reply = bo.do(line)
        print(f"{line}: {1000 * (time.monotonic() - started):.0f} ms")
    assert reply.count(", from the Ann family") == MAX_GIFTS
    return ann, bo


# Cy and Di have trees of the same size, but half of Cy's gifts have a thousand ancestors of their
# own, which there's no room to draw.
def compare_long_and_short_histories(ann, bo):
    cy, di = Player("cy"), Player("di")
    for player in [ann, cy, di]:
        player.do("sail marabel")
    for player, family, givers in [(cy, "cy", [ann, bo]), (di, "di", [ann, ann])]:
        for giver in givers * 40:
            giver.do("divide mother pinch 1")
            player.do(f"take {giver.give('pinch', family)} pinch", "blend pinch into mother")

    def times(player):
        player.do("divide mother spare")
        passed_on = player.give("spare", "ann")
        ann.do(f"take {passed_on} spare", "toss spare")
        lines = ["tree mother", f"tree {passed_on}", "look", "look mother", "quay", "letters"]
        return [(line, player.best_time(line)) for line in lines]

    slow = [(line, long, short) for (line, long), (_, short) in zip(times(cy), times(di))
            if long > 3 * short + 0.0001]
    assert not slow, slow


def crowd_the_quay():
    players = [Player(f"family-{i}") for i in range(CROWD)]
    left = players[0].do("divide mother prize", "leave prize")
    number = left.split()[-1].rstrip(".")
    with ThreadPoolExecutor(CROWD) as pool:
        replies = list(pool.map(lambda player: player.send(f"take {number}"), players))
    assert sum(not reply.startswith("!") for reply in replies) == 1

    assert players[1].send("x" * 5000) == "! That line was too long.\n"
    players[2].do("look")


command = [os.environ["PROGRAM"], "--listen", f"127.0.0.1:{PORT}"]
server = subprocess.Popen(command, stdout=subprocess.PIPE)
try:
    assert server.stdout.readline().startswith(b"listening on")
    compare_long_and_short_histories(*fill_a_shelf_with_gifts())
    crowd_the_quay()
finally:
    server.terminate()
    exit_code = server.wait(30)
assert exit_code == 0
