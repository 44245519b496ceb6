# Load the Show Quietly

`quiet-load RIG SHOW` loads a band's routing and levels into a mixer, stage boxes and amplifiers,
all at once, while the house music keeps playing. It mutes just the sends and channels that change,
changes them, reads every device back, and then fades up. Where a device refuses, the old setup
comes back. Devices are reached over HTTP, as [PROTOCOL.md](PROTOCOL.md) describes.

## Try it

    stet build
    python3 demo/devices.py demo/first-band.json &     # pretend devices, for ten minutes
    sleep 1
    tmp/main demo/rig.json demo/second-band.json --dry-run
    tmp/main demo/rig.json demo/second-band.json

The first run prints the plan, and the second prints this:

    amp/house  ready
    amp/wedge  ready
    amp/foyer  unchanged

To see a refusal, start the devices with `--lock stage/vocal`. The command's other options are
`--fade 1s` and `--timeout 2s`, which is how long a device has for each of three tries.

## The files

The rig file ([demo/rig.json](demo/rig.json)) has these. A channel is named `DEVICE/CHANNEL`.

| Field | What it is |
|-|-|
| `devices` | Each device's name and http:// address |
| `outputs` | The channels to report on |
| `max_gain` | The most gain, in dB, that any unmuted path may have |
| `playing` | Optional. Paths that mustn't be interrupted, each a list of channels from the source on |
| `unplugged` | Optional. Devices that are gone, though others still have sends from them |

A show ([demo/second-band.json](demo/second-band.json)) gives each channel a `gain`, whether it's
`muted`, and its sends in `from`, each with its own `gain` and `muted`. What's left out of a channel
is 0 dB, unmuted and no sends. A channel that's left out of the show stays as it is.

## The list of outputs

| State | What it means |
|-|-|
| `ready` | It and all that feeds it have been read back with the show's settings |
| `unchanged` | It has the setup that it had. The line says so if the show wanted another |
| `still muted` | A change that feeds it hasn't been faded up. Paths that don't change still play, and so may its other changes |
| `unconfirmed` | A device is in an unknown or wrong state, so the output may be sounding |

The exit code is 0 if the whole show is loaded, 1 if it isn't, 2 if nothing was changed because the
load couldn't begin, and 3 if the list couldn't be printed. After a failure or Ctrl-C, run the same
command again, and it finishes the load.

## What's proved, and what's tested

A load goes in rounds, each sent to all the devices at once.

**Checked before every round, by checks that are proved.** A round that fails one isn't sent. They
cover every order in which the devices may obey, and writes that were never confirmed. They assume
that devices keep to PROTOCOL.md, and that nobody else changes them during the round.
- No mix of the present and written settings has an unmuted loop, or a path over the gain limit. A
  round of mutes is exempt, since it's proved to make nothing louder.
- No such mix breaks a playing path.

**Proved.**
- Only a fade-up makes anything louder than it was last read.
- The function that chooses a channel's mutes leaves nothing louder than it is in either setup. If
  the channel is unmuted in both with the same gain, it leaves the sends that they share alone.

**Only tested,** on generated rigs against a slow model, on simulated devices with lost, late and
refused requests, kills and a second engineer, and on a rig of 41 devices and 33,000 sends, which
loads in about a second plus its fades:
- Nothing is faded up at an output until every device that feeds it has confirmed its settings.
- A safe show passes those checks and gets loaded, and a path that it doesn't change is never muted.
- The old setup is restored after a refusal, and the list of outputs is true.
- The files are read, and the checked rounds are sent and read back, correctly.

It has never been run against real audio equipment.
