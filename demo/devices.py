"""Pretends to be a rig's devices, as PROTOCOL.md describes them, for ten minutes.

Each device is at http://127.0.0.1:PORT/DEVICE, and starts with its channels from SHOW.
"""
import argparse
import json
import threading
import time
from http.server import BaseHTTPRequestHandler, ThreadingHTTPServer


class Device:
    def __init__(self):
        self.revision = f"booted-{time.time_ns()}"
        self.channels = {}
        self.busy = threading.Lock()  # A device handles one request at a time.

    def write(self, write, locked, step):
        if write["if_revision"] != self.revision:
            return 409, {}
        self.revision = write["revision"]
        refused = {}
        for name, channel in write["channels"].items():
            if name in locked and channel["gain"] != self.channels[name].get("gain", 0):
                refused[name] = "its gain is locked"
            elif any(round(part.get("gain", 0) * 100) % round(step * 100)
                     for part in [channel, *channel.get("from", {}).values()]):
                refused[name] = "a gain is between its steps"
            else:
                self.channels[name] = channel
        time.sleep(write["fade_ms"] / 1000)
        return 200, {"refused": refused}


class Handler(BaseHTTPRequestHandler):
    def do_GET(self):
        device = devices[self.path.split("/")[1]]
        with device.busy:
            self.answer(200, {"revision": device.revision, "channels": device.channels})

    def do_POST(self):
        name = self.path.split("/")[1]
        write = json.loads(self.rfile.read(int(self.headers["content-length"])))
        locked = [full.split("/", 1)[1] for full in options.lock if full.startswith(name + "/")]
        with devices[name].busy:
            self.answer(*devices[name].write(write, locked, steps.get(name, 0.01)))

    def answer(self, status, value):
        body = json.dumps(value).encode()
        self.send_response(status)
        self.send_header("content-length", str(len(body)))
        self.end_headers()
        self.wfile.write(body)

    def log_message(self, *_):
        pass


parser = argparse.ArgumentParser(description=__doc__)
parser.add_argument("show", metavar="SHOW")
parser.add_argument("--port", type=int, default=7400)
parser.add_argument("--lock", action="append", default=[], metavar="DEVICE/CHANNEL",
                    help="refuse to change this channel's gain")
parser.add_argument("--step", action="append", default=[], metavar="DEVICE=DB",
                    help="refuse any gain between this device's steps")
options = parser.parse_args()
steps = {name: float(step) for name, step in (option.split("=") for option in options.step)}

devices = {}
with open(options.show) as show:
    for full_name, settings in json.load(show).items():
        device_name, channel_name = full_name.split("/", 1)
        devices.setdefault(device_name, Device()).channels[channel_name] = settings

ThreadingHTTPServer.request_queue_size = 128
server = ThreadingHTTPServer(("127.0.0.1", options.port), Handler)
threading.Thread(target=server.serve_forever, daemon=True).start()
print("listening", flush=True)
time.sleep(600)
