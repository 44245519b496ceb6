#!/usr/bin/env python3
"""Runs the built program on the demo that README.md shows."""
import pathlib
import signal
import time

from harness import DEMO, PORT, devices, load, start


def test_demo():
    first, second = DEMO / "first-band.json", DEMO / "second-band.json"
    pathlib.Path("rig.json").write_text((DEMO / "rig.json").read_text().replace("7400", PORT))
    with devices(first):
        assert load(second) == (0, ["ready", "ready", "unchanged"])
        assert load(second) == (0, ["unchanged"] * 3)

    with devices(first, "--lock", "stage/vocal"):
        assert load(second) == (1, ["unchanged", "ready", "unchanged"])

    with devices(first):
        process = start(second, "--fade", "5s")
        time.sleep(2.5)
        process.send_signal(signal.SIGINT)
        assert process.communicate()[0].count("still muted") == 2
        assert process.returncode == -signal.SIGINT
        assert load(second) == (0, ["ready", "ready", "unchanged"])


test_demo()
