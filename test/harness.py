"""What the scripts share. The test runner sets PROGRAM and PORT."""
import json
import os
import socket
import subprocess
from contextlib import contextmanager
from pathlib import Path

PORT = int(os.environ["PORT"])
TOKEN = os.urandom(16).hex()
ROOT = Path(__file__).parent.parent
EXAMPLE = json.loads((ROOT / "example/products.json").read_text())["products"]


def product(name, stages, test="assay", **options):
    return {"name": name, "tests": [{"name": test, "unit": "mg", "stages": stages, **options}]}


@contextmanager
def server_process(products, data, port, settings):
    with open("products.json", "w") as file:
        json.dump({"products": products}, file)
    command = [os.environ["PROGRAM"], "--listen", f"127.0.0.1:{port}", "--products", "products.json"]
    environment = {**os.environ, "TOKENS": f"lab:{TOKEN}", **settings}
    with subprocess.Popen(command + ["--data", data], env=environment, stdout=subprocess.PIPE) as server:
        try:
            yield server
        finally:
            server.kill()


@contextmanager
def running_server(products, data="data", **settings):
    """The server is killed when the block ends, so a second block finds its data as after a crash."""
    with server_process(products, data, PORT, settings) as server:
        assert server.stdout.readline().startswith(b"listening")
        yield server


def stop_cleanly(server):
    server.terminate()
    assert server.wait(60) == 0


def refused_start(products, data="data", port=PORT, **settings):
    """Returns the exit code of a server that mustn't get as far as listening."""
    with server_process(products, data, port, settings) as server:
        assert server.communicate(timeout=60)[0] == b""
        return server.returncode


def line(**message):
    return json.dumps({"jsonrpc": "2.0", **message}).encode() + b"\n"


def release_line(batch, product, **options):
    return line(id=batch, method="release", params={"batch": batch, "product": product, **options})


class Client:
    def __init__(self):
        self.socket = socket.create_connection(("127.0.0.1", PORT), timeout=60)
        self.lines = self.socket.makefile()
        self.send(id=0, method="sign_in", params={"token": TOKEN})
        assert self.receive()["result"] == {"name": "lab"}

    def send(self, **message):
        self.socket.sendall(line(**message))

    def receive(self):
        return json.loads(self.lines.readline())

    def close(self):
        self.lines.close()
        self.socket.close()

    def release(self, batch, product, **options):
        self.socket.sendall(release_line(batch, product, **options))

    def report(self, batch):
        self.send(id="report", method="report", params={"batch": batch})
        return self.receive().get("result")

    def withdraw(self, batch):
        self.send(id="withdraw", method="withdraw", params={"batch": batch})
        return self.receive()

    def next_response(self, measure):
        """Answers callbacks until a call ends."""
        while "method" in (message := self.receive()):
            if message["method"] == "measure":
                self.send(id=message["id"], result=measure(message["params"]))
        return message
