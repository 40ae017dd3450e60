#!/usr/bin/env python3
# Opens a world that was saved when every table was kept in memory, and expects the replies that it
# gave then. Gifts 1 and 2 are collected and blended in, and 3 and 4 are waiting. Every jar is
# dried, so that none has gone dormant since.
import json
import tarfile
from pathlib import Path

from players import Player, Server

SAVED = Path(__file__).parent / "old_world"


def expect_old_replies():
    players = []
    for saved in json.loads((SAVED / "replies.json").read_text()):
        player = Player(saved["family"], way_back=saved["way_back"])
        for line, reply in saved["replies"].items():
            assert player.send(line) == reply, f"{player.family}: {line}"
        players.append(player)
    return players


with tarfile.open(SAVED / "data.tar.gz") as archive:
    archive.extractall()

with Server(memory="256M") as server:
    expect_old_replies()
    server.kill_and_restart()
    ann, bo, cy = expect_old_replies()

    ann.do("take 3 bos")
    assert ann.give("bos", "cy") == 5
    cy.do("take 5 anns")
    tree = cy.do("tree anns")
    assert all(f"% gift {number}, from the " in tree for number in [5, 3, 1]), tree
