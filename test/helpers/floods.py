# Each way that's known for a connection to make the server hold memory, done by a whole crowd.
import time
from functools import partial

from helpers.hogs import barge_in, play_beside, push

# The server's buffer for a connection grows while lines come as fast as it can answer them.
LONG_LINES = ("x".ljust(1000) + "\n") * 200

FLOODS = {
    "trees": "tree mother\n" * 30,
    "commands": "feed mother\n" * 6000,
    "long lines, then unread replies": LONG_LINES + "tree mother\nhelp\n" * 6000,
    "long lines, then half a line": LONG_LINES + "x" * 900,
}


# Every household floods 8 connections. Then it floods 60 more, signed in or not.
def flood_from_all(crowd, flood):
    doors = [(f"127.0.1.{1 + at}", f"{player.way_back}\n") for at, player in enumerate(crowd)]
    connections = [barge_in(*door) for door in doors * 8]
    for connection in connections[:len(doors)]:
        push(connection, "tree mother\n")
    time.sleep(1)
    for connection in connections:
        push(connection, flood)
    time.sleep(3)

    for address, way_back in doors * 30:
        connections += [barge_in(address, way_back + flood), barge_in(address, flood)]
    time.sleep(3)
    for connection in connections:
        connection.close()


# Through a flood, one bystander plays, and has another connection that's halfway through a line.
# The other has asked for more of the largest trees than the network can hold, and is slow to read.
def expect_nobody_cut_off(server, player, reader, crowd, flood):
    server.kill_and_restart()
    player, typist, reader = player.again(), player.again(), reader.again()
    tree = reader.do("tree mother")
    typist.socket.sendall(b"loo")
    reader.socket.sendall(b"tree mother\n" * 10)

    play_beside(player, partial(flood_from_all, crowd), [flood])
    assert typist.do("k").startswith("Day ")
    assert all(reader.read() == tree for _ in range(10))
