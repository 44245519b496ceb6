# Reviews

## 2027-01-09, of 150d897

### What was tried
All of it ran the built program against pretend devices on HTTP.
- About 14,000 random rigs with gain steps, each loaded with a refusal, a dead device, a change by
  hand, Ctrl-C, a kill or no fault. Then came `--back`, half of the time after a second run. None
  had a loop, too much gain, music out of range, a gain between steps, a wrong `ready` or
  `unchanged`, or a panic.
- About 44,000 dry runs of trades across 2 to 16 zones. None took over 2 s, and none with steps of
  up to 1 dB was refused.
- Odd steps, broken JSON, odd channel names, links, pipes, a full disk for the list, a way back
  that's cut short, two loads at once, and a save during a load.
- One device with 120,000 sends, which was saved, loaded and put back in under 2 s each.

### Bugs, worst first

**1. `--back` is refused if the load dropped a send from a device that's unplugged.**

The rig has `"way_back": true` and `"unplugged": ["spare"]`. desk/main has sends from stage/vocal,
desk/music and spare/out, all at 0 dB, and feeds amp/house. Load this show, and then run `--back`:

    {"desk/main": {"from": {"stage/vocal": {"gain": -5}, "desk/music": {}}}}

- Right: the settings from before the load come back, at least all that can be heard. README.md
  says that `--back` loads them, and rule 8 that they're never lost. The file is the program's own.
- Seen: the load exits with 0 and no warning. `--back` exits with 2, and says
  `"rig.json.back": the show names spare/out, which no device has`. So do `--back --except spare`
  and `--back --except spare/out`.
- If the load is killed after its change round, `--back` is refused too, and the vocal's send stays
  muted. `--back --except desk/main` runs, but leaves that whole channel as it is.
- It also happens if the source was a working device, which died during the load and was then moved
  to `unplugged`, as README.md advises.

**2. The list says `muted, as the show says` of an output that the show doesn't mute.**

amp/wedge is an output, is fed by stage/vocal at 20 dB, and is muted. Load this show with
`--except amp/wedge`:

    {"stage/vocal": {"gain": 22}, "amp/wedge": {"muted": false, "from": {"stage/vocal": {}}}}

- Right: the line doesn't put the mute down to the show, which says the opposite (rule 7).
- Seen: `amp/wedge  ready  muted, as the show says; except amp/wedge`, with exit code 0.
- Or begin with amp/wedge unmuted, kill a load of a new gain for it after the mutes, and load
  `{"stage/vocal": {"gain": 22}}`. That prints `amp/wedge  ready  muted, as the show says`, with exit
  code 0. No show asked for that mute, and the engineer is told that the dead wedge is meant.

### For the owner to decide
Each of these was seen. They follow from the rules as written, but could hurt.

1. **Coarse steps can refuse `--back` as well as a second run, and sometimes both.** NOTES.md only
   names the second run. desk/music > amp/house is playing, with both at 0 dB. The show takes them to
   -12 and 8 dB, and changes stage/vocal, which also feeds amp/house. With steps of 3 dB on the desk
   and 4 on the amp, kill the load at -6 and 4 dB. The show and `--back` are then both refused as too
   coarse, and the vocal stays muted. With steps of 2 and 3 dB and a show of -8 and 9 dB, a kill at
   -6 and 6 dB refuses just `--back`. Should such a trade begin?
2. **The search gives up on a rig of 12 channels.** desk/music > desk/main > dsp/N > amp/N is playing
   in each zone N, all at 0 dB, with `"gain_steps": {"desk": 2, "amp": 3}`. The show sets desk/main to
   8 dB, each dsp/N to -2 and each amp/N to -6. Four zones load. Five are refused as too coarse,
   though the zones are alike and the same order would do. The message doesn't say that it gave up.
3. **A rig file that's reached by a link has a second way back.** With today.json a link to rig.json,
   load a vocal of 25 dB over 20 by rig.json, and then one of 30 dB by today.json. `rig.json --back`
   gives 20 dB and not 25, with no warning.
4. **A load that changes nothing can end the way back's protection.** Kill a load with stage/vocal
   muted, and load `{}`, which warns once and finishes it. The next load replaces what was kept, so
   `--back` leaves the vocal muted, and says `ready`.
5. **Without a way back, a killed load's mutes go unremarked.** A show that doesn't name the muted
   vocal prints `amp/house  ready`, and a save stores the mute with no warning.
6. **A whole-decibel device that isn't in `gain_steps` can undo a show of whole decibels.** A trade
   of 7 dB sent such an amplifier 12.33 dB, which it rounded, so the old setup came back.
