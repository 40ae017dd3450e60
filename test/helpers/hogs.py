# Households that take all that they can of the server, within its limits.
import socket
import time
from concurrent.futures import ThreadPoolExecutor, wait
from contextlib import suppress

from helpers.players import PORT, pass_a_pinch

NOTE = "🍞" * 100
JARS = [f"jar-{i}".ljust(16, "x") for i in range(7)]
LARGE_GIFTS = 39  # With eight parcels and the small gifts, that's nearly 50,000 ancestors.


# Each of two households collects 1,000 gifts with the longest notes, and ends with eight jars and
# eight parcels that descend from them all.
def fill(pair):
    both_ways = [pair, pair[::-1]]
    for player in pair:
        player.do("feed mother", "divide mother plain")
    for count in range(1000 - LARGE_GIFTS):
        for giver, receiver in both_ways:
            if count % 100 == 99:
                giver.do("feed plain")
            pass_a_pinch("plain", giver, receiver, NOTE)
    for _ in range(LARGE_GIFTS):
        for giver, receiver in both_ways:
            pass_a_pinch("mother", giver, receiver, NOTE)

    for giver, receiver in both_ways:
        giver.do("toss plain")
        for _ in range(8):
            giver.do("divide mother parcel 5")
            giver.give("parcel", receiver.family, NOTE)

        # Spooning gives each jar a list of ancestors that it can't share with another.
        for jar in JARS:
            giver.do(f"divide mother {jar} 10", f"spoon 1% of mother into {jar}")


# Asks for more trees than the network can hold, and reads none of them.
def stop_reading(player):
    player.socket.sendall(b"tree mother\n" * 30)
    time.sleep(10)


# Sends what the network will take at once, unless the server has hung up.
def push(connection, text):
    with suppress(ConnectionError, BlockingIOError):
        connection.send(text.encode())


# Opens a connection that sends `text`, and never reads.
def barge_in(address, text):
    connection = socket.socket()
    connection.setsockopt(socket.SOL_SOCKET, socket.SO_SNDBUF, 1 << 20)
    connection.bind((address, 0))
    with suppress(ConnectionError):
        connection.connect(("127.0.0.1", PORT))
    connection.setblocking(False)
    push(connection, text)
    return connection


# Runs the job on all the items at once. Meanwhile, nothing that the bystander does may be refused.
def play_beside(bystander, job, items):
    with ThreadPoolExecutor(len(items)) as pool:
        jobs = [pool.submit(job, item) for item in items]
        while wait(jobs, timeout=0.1).not_done:
            bystander.do("feed mother", "divide mother spare", "tree spare", "toss spare")
    for done in jobs:
        done.result()
