#!/usr/bin/env python3
# With 256 MB, 100 households take all the room that the limits allow, and then keep the server as
# busy as they can. A bystander plays throughout. It takes about five minutes, and prints the peaks
# that README.md gives. After `stet build`, run this in an empty folder:
#
#   PROGRAM=PROJECT/tmp/main PORT=9000 PROJECT/slow/a_full_world_fits_in_256_mb.py
import sys
from pathlib import Path

sys.path.append(str(Path(__file__).parent.parent / "test"))
from helpers.floods import FLOODS, expect_nobody_cut_off
from helpers.hogs import JARS, fill, play_beside, stop_reading
from helpers.players import Player, Server, gift_number


# Each of these commands replaces a long list of ancestors, or reads several.
def churn(player):
    for _ in range(3):
        assert player.do("tree mother").count("% gift ") == 1000
        player.do("quay", "who", "sail dunmere", "sail bellhaven")
        player.do(*[f"spoon 1% of mother into {jar}" for jar in JARS])
        parcel = player.do("quay").split("Left by you:")[1].split(".")[0]
        player.do(f"blend {JARS[0]} into mother", f"take {parcel.strip()} parcel")
        gift_number(player.do("leave parcel"))
        player.do(f"divide mother {JARS[0]} 10")


def report(server, moment):
    status = Path(f"/proc/{server.process.pid}/status").read_text()
    peak = int(status.split("VmHWM:")[1].split()[0])
    disk = sum(file.stat().st_size for file in Path("data").rglob("*") if file.is_file())
    print(f"{moment}: {peak >> 10} MB of memory at most, {disk >> 20} MB on disk", flush=True)


with Server(memory="256M") as server:
    ann = Player("ann")
    crowd = [Player(f"family-{i}-".ljust(16, "x"), "127.0.0.2") for i in range(100)]
    play_beside(ann, fill, list(zip(crowd[::2], crowd[1::2])))
    report(server, "full")
    play_beside(ann, churn, crowd)
    report(server, "busy")

    server.kill_and_restart()
    report(server, "restarted")
    ann, connections = ann.again(), [player.again() for player in crowd * 8]
    play_beside(ann, lambda player: player.do("revive", "tree mother", "quay"), connections)
    play_beside(ann, stop_reading, connections)
    report(server, "with 800 connections")

    cy = Player("cy")
    ann.do("divide mother spare")
    cy.do(f"take {ann.give('spare', 'cy')}")

    bo = Player("bo")
    fill([bo, Player("di")])
    for name, flood in FLOODS.items():
        expect_nobody_cut_off(server, ann, bo, crowd, flood)
        report(server, f"flooded with {name}")
