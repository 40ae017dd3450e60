# What the scripts share: the built server, and a player's client. The test runner sets PROGRAM and
# PORT.
import os
import resource
import socket
import subprocess

PORT = int(os.environ["PORT"])

# A crowd needs thousands of sockets.
_, most_files = resource.getrlimit(resource.RLIMIT_NOFILE)
resource.setrlimit(resource.RLIMIT_NOFILE, (most_files, most_files))


class Server:
    def __init__(self, memory=None):
        self.env = os.environ | ({"STET_MEMORY": memory} if memory else {})

    def start(self):
        command = [os.environ["PROGRAM"], "--listen", f"127.0.0.1:{PORT}", "--data", "data"]
        self.process = subprocess.Popen(command, stdout=subprocess.PIPE, env=self.env)
        assert self.process.stdout.readline().startswith(b"listening on")

    def kill_and_restart(self):
        self.process.kill()
        self.process.wait()
        self.start()

    def __enter__(self):
        self.start()
        return self

    def __exit__(self, failure, *_):
        self.process.terminate()
        exit_code = self.process.wait(30)
        assert failure or exit_code == 0


class Player:
    # Founds a household, unless it's given the `return` line of one.
    def __init__(self, family, address="127.0.0.1", way_back=None):
        self.family, self.address = family, address
        self.socket = socket.create_connection(("127.0.0.1", PORT), 60, (address, 0))
        self.lines = self.socket.makefile(encoding="utf-8")
        self.read()
        greeting = self.do(way_back or f"new {family}").splitlines()
        self.way_back = way_back or next(it for it in greeting if it.startswith("  return "))

    # Returns a new connection to the same household.
    def again(self):
        return Player(self.family, self.address, self.way_back)

    # Returns all that comes before the next empty line, which is a reply or some letters.
    def read_any(self):
        text = ""
        while (line := self.lines.readline()) != "\n":
            assert line, "the server closed the connection"
            text += line
        return text

    # Returns the next reply, and skips any letters.
    def read(self):
        while (reply := self.read_any()).startswith("* "):
            pass
        return reply

    def send(self, line):
        self.socket.sendall(f"{line}\r\n".encode())
        return self.read()

    def do(self, *lines):
        for line in lines:
            reply = self.send(line)
            assert not reply.startswith("!"), f"{self.family}: {line}: {reply}"
        return reply

    def give(self, jar, family, note=""):
        return gift_number(self.do(f"give {jar} to {family} {note}"))


def gift_number(reply):
    assert reply.startswith("You leave"), reply
    return int(reply.splitlines()[0].split()[-1].rstrip("."))


# Adds one gift to the receiver's mother, which is a hundredth of the giver's jar.
def pass_a_pinch(jar, giver, receiver, note=""):
    giver.do(f"divide {jar} pinch 1")
    number = giver.give("pinch", receiver.family, note)
    receiver.do(f"take {number} pinch", "blend pinch into mother")
