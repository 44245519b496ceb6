# Load the Show Quietly

This program is for a sound engineer who has minutes between bands. `quiet-load RIG SHOW` loads the
next band's routing and levels into a mixer, stage boxes and amplifiers, all at once, while the
house music keeps playing. It mutes only what has to change, changes it, reads every device back,
and then fades up. Where a device refuses a change, it puts the old setup back. At the end it lists
which outputs are ready, unchanged or still muted.

It talks to devices over HTTP, as [PROTOCOL.md](PROTOCOL.md) describes, and has never been run
against real audio equipment. Before you use it at a show, read
[what you can rely on](#what-you-can-rely-on) and the [limits](#limits).

## Try it

Run these commands in the project's folder. They build the program as `tmp/main`, start some pretend
devices that have the first band's setup, and change over to the second band.

    stet build
    python3 demo/devices.py demo/first-band.json &
    sleep 1
    tmp/main demo/rig.json demo/second-band.json --dry-run
    tmp/main demo/rig.json demo/second-band.json
    kill $!

The run with `--dry-run` prints the plan and changes nothing. The next run loads the show, and
prints this:

    amp/house  ready
    amp/wedge  ready
    amp/foyer  unchanged

To see a device refuse a change, add `--lock stage/vocal` to the line that starts the devices.

Each fade takes a second, unless you give another time, as in `--fade 3s`. A device has three tries
of two seconds each to answer, and `--timeout 5s` would give it longer.

## The files

A channel is an input, a bus or an output, and is named `DEVICE/CHANNEL`. A send feeds one channel
into another. A path is a chain of channels and sends, and its total gain is the sum of theirs. A
gain is from -1000 to 1000 dB, with at most two decimal places.

The rig file, such as [demo/rig.json](demo/rig.json), describes the equipment. It has these fields.

| Field | What it is |
|-|-|
| `devices` | Each device's name and http:// address |
| `outputs` | The channels to report on |
| `max_gain` | The most gain, in dB, that any unmuted path may have |
| `playing` | Optional. Paths that mustn't be interrupted or fall to -60 dB, each a list of channels from the source on |
| `unplugged` | Optional. Devices that are gone, though others still have sends from them |
| `way_back` | Optional. If it's `true`, a load keeps the settings that it replaces, for `--back` |
| `gain_steps` | Optional. For devices that only take some gains, the step between them in dB, as in `{"stage": 1, "desk": 0.5}` |

A show, such as [demo/second-band.json](demo/second-band.json), gives each channel a `gain`, whether
it's `muted`, and its sends in `from`, each with its own `gain` and `muted`. What's left out of a
channel is 0 dB, unmuted and no sends. A channel that's left out of the show stays as it is.

A show may only name a send whose source no device has if the channel has that send already, and
either the show mutes it or its device is listed as `unplugged`. So a dead cable can stay. `--back`
also restores such a send to a channel that no longer has it.

## The list of outputs

Each output gets one of these states.

| State | What it means |
|-|-|
| `ready` | It and all that feeds it have been read back with the show's settings. The line adds `without spare` if the unplugged device `spare` would be heard there |
| `unchanged` | It has the setup that this run found. The line says so if the show wanted another, and names any mutes that the show would have lifted, and any device feeding it that no longer answers |
| `still muted` | It doesn't play all that it did, or a change that feeds it hasn't been faded up. Paths that don't change still play, and so may its other changes |
| `unconfirmed` | A device is in an unknown or wrong state, or a change is unfinished with no path to the output muted, so it may be sounding |

A muted `ready` output has the remark `muted, as the show says` if the show mutes it and `--except`
doesn't leave it out, and otherwise `muted, as it was`.

The exit code is 0 if the whole show is loaded, 1 if it isn't, 2 if the command was refused and
nothing was changed, and 3 if the list couldn't be printed or the way back couldn't be marked as
finished. After Ctrl-C, or once a faulty device is put right, run the same command again, and it
finishes the load, apart from the cases under [Limits](#limits).

## Devices with gain steps

A device in `gain_steps` only takes whole multiples of its step, for its channels' own gains and for
the sends into them. A step is from 0.01 to 10 dB, with at most two decimal places, and its device
has to be in `devices` or `unplugged`. A device that isn't listed takes any gain.

A load or a dry run rounds each of the show's gains to the nearest step, and a tie to the lower. The
file is left alone, but the rounded gains then count as the show's. One warning names the channels,
apart from any that `--except` leaves out:

    quiet-load: rounded to their devices' steps: desk/main, stage/vocal

A gain that the device has already isn't rounded, and nor are those that `--back` puts back. A
device that reads back other settings than it was sent has still refused them. To try it, give the
demo's devices `--step stage=1`.

## Saving a soundcheck

`quiet-load RIG SHOW --save` reads the devices, and stores every channel's settings in SHOW, as they
all were at one moment. It only replaces a file with `--replace`, and never the rig file or its way
back. It's refused if the rig is still changing after three tries, or couldn't begin a load. Playing
paths needn't play, but a warning names any that the saved channels break.

## Going back

With `"way_back": true`, a load first keeps the settings of the channels that it's to change, in a
file with the rig file's name plus `.back`. `quiet-load RIG --back` loads those as a show, and can
be repeated.

That file is called the way back. A load is unfinished until one ends with exit code 0. Meanwhile,
later loads only add channels to what's kept, so `--back` still leads to the setup from before the
first. They warn of kept channels that they leave out and that now differ. No load begins if the way
back is damaged. Remove it to start afresh.

When a load ends without finishing, the way back forgets each channel that this load added to it and
has confirmed to be as it found it. If that's true of every channel that the load was to change, as
after a clean refusal, the way back is as it was before that load. Neither happens if the load is
killed, or another has begun meanwhile.

## Leaving channels out

`--except NAME` leaves a channel or a whole device out of a save, a load or `--back`, and may be
repeated. If such a channel lacks the show's settings, each `ready` or `unchanged` output that it
is or feeds says so, as in `amp/house  ready  except stage/vocal`. A device that no longer answers
also has to be moved to `unplugged`, and its channels taken out of `outputs` and `playing`.

## Trading gain under the music

A show may turn one level on a playing path up, and another down. This is called a trade, and a
large one goes in stages. In each stage, some levels go down, the devices are read back, and others
come up. The stages are small enough that wherever the load stops, the music's total gain is no more
than 3 dB below the lower of its old and new totals, and isn't above the higher. The stages keep to
`gain_steps` and share one fade between them, and a restore takes the same stages back. `--dry-run`
lists them as `turn down` and `turn up`.

Running a stopped show again doesn't take the music lower than the first run was allowed to, apart
from the cases under [Limits](#limits). Where it has to, a trade in stages turns up before it turns
down. So the music stays at or above its floor, which is 3 dB below the show's total, or the total
that the run found if that's lower.

## What you can rely on

A load sends its changes in rounds, and reads the devices back after each. The proofs below cover
every order in which the devices might obey a round, and writes that were never answered. They hold
for `--back` and `--except` too. They assume that the devices keep to PROTOCOL.md and report their
settings truly, and that nobody else changes them during a round.

**These are checked before each round is sent, and the checks are proved right.** A round that fails
a check isn't sent.
- The load never makes an unmuted loop, or takes a path over `max_gain`. A round that only mutes or
  turns down skips this check, since it's proved to make nothing louder.
- The load never breaks a playing path, or takes it down to -60 dB. If a faulty device has already
  put the path in doubt, the load takes nothing more from it.
- A playing path's total gain stays from 3 dB below the lower of its old and new totals up to the
  higher. Here the old total is the one that this run found. The check is dropped for a path once a
  channel on it reads back settings that are neither what it was sent nor what it had.
- A device in `gain_steps` is only sent a gain between its steps if it has had that gain during this
  run, or the show asks for it after rounding.

**These are proved.**
- Nothing is unmuted or turned up until every device that feeds a place where it would be heard has
  just been read back with the right settings. Only mutes and levels on playing paths may still
  differ then.
- A channel that's to stay unmuted at its present gain is never muted or turned up or down, and nor
  is a send into it that's already right.
- When a channel refuses a change, the load heads back to the old setup for that change, and for
  every other that's heard in the same place. Nothing but a refusal makes it turn back.
- If an output is judged `ready`, it and all that feeds it were read back with the show's settings.
  If it's judged `unchanged`, they were read back with the old ones. One that's `still muted` plays
  nothing that it isn't meant to end up with, and no louder, except for an unfinished trade's
  levels.
- A dry run and a save write nothing to any device.
- Rounding takes a gain to the nearest step, unless the device has that gain already.
- With a way back, a load hands over the old settings of the channels that it's to change before its
  first round. It drops nothing that an unfinished load kept, and `--back` doesn't change what's
  kept. A load that ends unfinished only forgets channels that it added and has confirmed to be as
  it found them. A load is only marked as finished if its list gave exit code 0.

**These are only tested.** The proofs say what can't happen, and a program that never loaded
anything would meet them. The tests run generated rigs against a slow model, and run the whole
command against simulated devices that refuse, go silent, take part of a write or round a gain. They
add lost requests, kills, power cuts and a second engineer.
- A safe show gets loaded, within the limits below, and loading it again changes nothing. A trade
  adds at most two fades.
- After a refusal, the old setup really comes back. A change only stays muted if the load was
  stopped, or it's heard in the same place as a faulty device or a trade that's waiting for one.
- Running a stopped show again finishes it, and the music keeps to the first run's range, within the
  limits below.
- An output that's `still muted` really has something muted or turned down, and one is only
  `unconfirmed` for the reasons in the table of states.
- A saved show is a setup that the rig really had. It's written whole or not at all.
- The way back's file is read and written correctly, even with kills, power cuts and overlapping
  runs, and forgets channels when it should. `--back` then restores the old setup, within the limits
  below.
- The files are read correctly, so that the checks get the right show, limit, playing paths and
  steps, and a load rounds its show while `--back` doesn't. Each device gets its own part of a
  round, and its answers are gathered correctly. The plan, the list, the warnings and the exit code
  are right.
- A pretend rig of 41 devices and 33,000 sends loads in about a second plus its fades, or two with a
  trade of 30 dB.

## Limits

**Equipment**
- The program has never been run against real audio equipment. It only speaks the protocol in
  PROTOCOL.md, so real equipment needs a bridge.
- It only knows the paths inside the rig. It can't see sound that travels through the air, from a
  speaker to a microphone.
- It can't mend a rig that already has a loop or too much gain. A load is refused then, even of a
  show that would put things right.
- A device that rounds gains needs to be in `gain_steps`. Otherwise a trade may send it any
  hundredth of a decibel, and it can refuse a show whose own gains it could take. A level on a
  playing path can't be muted while it's tried, so a gain that's rounded there is heard until it's
  restored, and can pass `max_gain` or leave the music's range by that much.
- A rig with more devices than the limit on open files (`ulimit -n`) can stop a load halfway.

**Trades**
- A show is refused if `gain_steps` are too coarse to keep the music in its range and every path
  within `max_gain`. In the tests, steps of up to 1 dB never stop a trade on one short playing path
  that's well above -60 dB. If a trade is refused, leave one of the levels as it is, or load the
  show while the path isn't marked as playing.
- The search for an order of gain steps gives up after backing out of 50,000 moves, and then calls
  the steps too coarse, even if some order would do. That can happen with as few as five like zones,
  and where many playing paths cross, even on steps of 1 dB. Where paths cross, reordering `playing`
  can help.
- A trade that's stopped on steps of over 1 dB can have both the show and `--back` refused, with any
  other changes still muted. That's because each run counts the music's range from the total that it
  finds. Running `--back --except` one of the trade's channels, and then `--back`, can be a way out.
- A trade may find no order that keeps the music at its floor. That can happen on steps of over
  1 dB, or where each level that could come up would take another playing path above its range, or
  any path over `max_gain`. The run then goes as little below the floor as it can, in halves of a
  decibel, and at most 3 dB below the total that it found. Later runs count from where that one
  leaves the music.
- A trade under music near -60 dB needs many small stages, and can take a minute or more. If the
  music has no room to dip at all, the show is refused.

**The way back**
- The way back goes by the rig file's name, so a link to the rig file has its own.
- Any load with exit code 0 finishes an unfinished one, even if it has nothing to change, or leaves
  that one's mutes in place. The next load that changes something then replaces what was kept.
- Without a way back, a channel that one run left muted stays muted until a show names it. Later
  runs don't remark on it unless it's an output.
