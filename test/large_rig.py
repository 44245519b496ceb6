#!/usr/bin/env python3
"""Runs the built program on a rig of 41 devices, and prints how long each job takes."""
import json
import os
import pathlib
import resource
import time

from harness import PORT, devices, load, start


def save(name, value):
    pathlib.Path(name).write_text(json.dumps(value))


def seconds_of_work(show, expected):
    """A load's processor time, which a busy machine affects less than the time on the clock."""
    before = resource.getrusage(resource.RUSAGE_CHILDREN).ru_utime
    assert load(show) == expected
    return resource.getrusage(resource.RUSAGE_CHILDREN).ru_utime - before


def festival(gain):
    """A rig of 41 devices, with 512 inputs that each go to 64 buses, and 128 outputs."""
    inputs = [f"box{n // 64}/{n}" for n in range(512)]
    show = {name: {"gain": gain} for name in inputs}
    for n in range(64):
        show[f"desk/{n}"] = {"from": {name: {"gain": -gain} for name in inputs}}
    for n in range(128):
        show[f"amp{n // 4}/{n}"] = {"gain": -gain, "from": {f"desk/{n // 2}": {}}}
    return show


def save_festival(first, show, playing=(), **fields):
    save("first.json", first)
    save("second.json", show)
    save("rig.json", {
        "devices": {name: f"http://127.0.0.1:{PORT}/{name}" for name in (n.split("/")[0] for n in show)},
        "outputs": [name for name in show if name.startswith("amp")],
        "max_gain": 30,
        "playing": playing,
    } | fields)


def test_festival():
    save_festival(festival(10), festival(20))
    with devices("first.json"):
        began = time.monotonic()
        assert load("second.json") == (0, ["ready"] * 128)
        print(f"the large rig took {time.monotonic() - began:.1f} s")

    with devices("first.json", "--lock", "box0/0"):
        assert load("second.json") == (1, ["unchanged"] * 128)


def test_festival_way_back():
    """The rig file is in another folder, which the limits in package.stet have to allow for."""
    save_festival(festival(10), festival(20))
    os.mkdir("venue")
    rig = "venue/rig.json"
    save(rig, json.loads(pathlib.Path("rig.json").read_text()) | {"way_back": True})

    def saved(name):
        assert start(name, "--save", rig=rig).communicate()[0] == "saved 704 channels\n"
        return pathlib.Path(name).read_text()

    with devices("first.json"):
        began = time.monotonic()
        before = saved("before.json")
        print(f"saving the large rig took {time.monotonic() - began:.1f} s")
        assert load("before.json", rig=rig) == (0, ["unchanged"] * 128)
        assert os.listdir("venue") == ["rig.json"]

        process = start("second.json", "--fade", "2s", rig=rig)
        while not os.path.exists(rig + ".back"):
            assert process.poll() is None
            time.sleep(0.05)
        time.sleep(1)
        process.kill()
        process.communicate()

        boxes = [f"--except=box{n}" for n in range(8)]
        assert load("second.json", *boxes, rig=rig)[0] == 0
        began = time.monotonic()
        assert load("--back", rig=rig) == (0, ["ready"] * 128)
        print(f"going back took {time.monotonic() - began:.1f} s")
        assert saved("after.json") == before

    def kept():
        return json.loads(pathlib.Path(rig + ".back").read_text()) | {"last_load": None}

    earlier = kept()
    with devices("first.json", "--lock", "box0/0"):
        assert load("second.json", rig=rig) == (1, ["unchanged"] * 128)
        assert kept() == earlier


MUSIC = [["box0/0", f"desk/{n // 2}", f"amp{n // 4}/{n}"] for n in range(128)]


def with_music(gain, others=0):
    show = festival(others)
    show["box0/0"]["gain"] = gain
    for n in range(64):
        show[f"desk/{n}"]["from"]["box0/0"]["gain"] = 0
    for n in range(128):
        show[f"amp{n // 4}/{n}"]["gain"] = -gain
    return show


def test_festival_trade():
    """The music plays at every output, and 30 dB moves from the amplifiers to its source."""
    save_festival(with_music(0), with_music(30), MUSIC)
    with devices("first.json"):
        began = time.monotonic()
        work = seconds_of_work("second.json", (0, ["ready"] * 128))
        print(f"the large trade took {time.monotonic() - began:.1f} s, with {work:.1f} s of work")


def test_festival_retry():
    """An earlier run left the music 3 dB down at every output, so it has to come up first."""
    dipped = with_music(0)
    for name in dipped:
        if name.startswith("amp"):
            dipped[name]["gain"] = -3

    save_festival(dipped, with_music(30), MUSIC)
    with devices("first.json"):
        plan = start("second.json", "--dry-run").communicate()[0]
        assert plan.startswith("turn up    box0/0: level to 3.00 dB\n")
        work = seconds_of_work("second.json", (0, ["ready"] * 128))
        print(f"the rest of the large trade took {work:.1f} s of work")


def test_festival_steps():
    """Every gain in the show is rounded, and the trade's equal parts fall between the steps."""
    steps = {"desk": 0.5} | {f"box{n}": 1 for n in range(8)} | {f"amp{n}": 2 for n in range(32)}
    save_festival(with_music(0), with_music(27.9, others=5.3), MUSIC, gain_steps=steps)
    with devices("first.json", *(f"--step={name}={step}" for name, step in steps.items())):
        work = seconds_of_work("second.json", (0, ["ready"] * 128))
        print(f"the large trade on gain steps took {work:.1f} s of work")
        assert load("second.json") == (0, ["unchanged"] * 128)

        save_festival({}, with_music(0), MUSIC, gain_steps=steps | {"box0": 4})
        work = seconds_of_work("second.json", (2, []))
        print(f"refusing it for steps that are too coarse took {work:.1f} s of work")


def test_many_refusals():
    """A recorder has a track for each input, and each refusal is heard in a place of its own."""
    def tracks(gain):
        return {f"rec/{n}": {"gain": gain, "from": {f"box{n // 64}/{n}": {}}} for n in range(512)}

    save_festival(festival(10) | tracks(0), festival(10) | tracks(1))
    with devices("first.json"):
        to_load = seconds_of_work("second.json", (0, ["unchanged"] * 128))

    with devices("first.json", *(f"--lock={name}" for name in tracks(0))):
        to_restore = seconds_of_work("second.json", (1, ["unchanged"] * 128))

    assert to_restore < 4 * to_load, f"{to_restore:.1f} s to restore, and {to_load:.1f} s to load"


test_festival()
test_festival_way_back()
test_festival_trade()
test_festival_retry()
test_festival_steps()
test_many_refusals()
