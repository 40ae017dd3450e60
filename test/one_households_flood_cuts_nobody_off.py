#!/usr/bin/env python3
# Rule 9: in 256 MB, Ann plays on while Bo tries 6,400 connections, is sent letters, and floods
# them all.
import time

from helpers.hogs import NOTE, barge_in, play_beside, push
from helpers.players import Player, Server


def flood(bo):
    connections = [barge_in(f"127.0.1.{1 + i % 100}", f"{bo.way_back}\n") for i in range(6400)]
    time.sleep(6)
    for connection in connections:
        push(connection, "feed mother\n" * 6000)
    time.sleep(6)


def write_letters(cy):
    cy.do("divide mother x")
    end = time.monotonic() + 12
    while time.monotonic() < end:
        cy.do(f"take {cy.give('x', 'bo', NOTE)} x")


with Server(memory="256M"):
    ann, bo, cy = Player("ann"), Player("bo", "127.0.0.2"), Player("cy", "127.0.0.3")
    play_beside(ann, lambda job: job(), [lambda: flood(bo), lambda: write_letters(cy)])
