# What a device has to do

A device, or a bridge in front of one, answers two HTTP requests. It handles one request at a time,
so a read never sees a fade that's under way. It ignores a field that it doesn't know.

## `GET /channels`

    {"revision": "a41", "channels": {
      "main": {"gain": -3, "muted": false, "from": {"stage/vocal": {"gain": 0, "muted": false}}}
    }}

This lists every channel that can pass a signal, with what it really has now. `from` lists every
send into the channel, including a fixed cable from another device. A source is named by its device
in the rig file, a slash and its channel. Gains are decibels, with at most two decimal places.

`revision` is any text. Whenever the settings change in another way than by a write, as from the
front panel or by a restart, the device makes up one that it has never had before.

## `POST /channels`

    {"if_revision": "a41", "revision": "f9c2-1", "fade_ms": 1000, "channels": {"main": {…}}}

If the device's revision isn't `if_revision`, it changes nothing and answers 409. Otherwise it takes
`revision` as its own, even if `channels` is empty or it refuses them all. Then it replaces the
settings of each channel that's named, or else refuses that channel and leaves it as it was.

What can be heard moves steadily to its new level over `fade_ms`, from silence if it's being
unmuted, and to silence if it's being muted. When that's over, the device answers 200:

    {"refused": {"main": "the gain is out of range"}}
