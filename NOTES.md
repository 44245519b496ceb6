# Notes

## Open questions
- **Does a load with nothing to change still finish an unfinished one?** It leaves every channel as
  it found it, so the way back could be meant to stay unfinished. Taken as yes, since it ends with
  exit code 0. Otherwise running a show again couldn't finish a load that was killed in its last
  fade.
- **Is "every channel confirmed as it found it" every channel of the rig?** Taken as every one that
  the load was to change. So a change by hand elsewhere doesn't cost the earlier way back. One
  counts as confirmed if it was last read so and has no write in flight, even if its device then
  stopped answering.

## Rules that must always hold
1. The rig never has an unmuted loop, in whatever order the devices obey.
2. No unmuted path ever has more gain than the limit.
3. A path that's marked as playing is never interrupted. Its total gain is never more than 3 dB
   below the lower of its totals before the run and in the show, and never above the higher. The one
   exception is a device that takes other settings than it was sent. Running a stopped show again
   never takes it lower than the first run was allowed to, within the limit that README.md gives.
4. Nothing comes up at an output, not even a step of a trade, until every device that feeds it has
   confirmed its settings.
5. A path that the show doesn't change is never muted.
6. When a device refuses, the outputs that depend on the refused change get the old setup back.
7. The list of outputs tells the truth. It never blames a mute on a show that didn't ask for it.
8. With a way back, however a load is stopped or killed, and whatever runs follow or overlap it
   before one finishes, the old settings of every channel that it may have left changed are kept.
9. A saved show is a setup that the rig really had, and loading it straight away changes nothing.
10. `--back` and `--except` keep every rule of a load.
11. A device in `gain_steps` is never sent a gain between its steps, even during a trade, unless
    that gain came from the device itself.
12. Once a show is loaded, loading it again changes nothing, even if it was rounded.

## Other rules
- The command speaks only the protocol in PROTOCOL.md, so real equipment needs a bridge to it.
- A path is any chain of unmuted channels and sends, and its gain is the sum of theirs. So a cut
  before or after a boost doesn't excuse it. A loop counts however low its gain is.
- Sound that travels through the air, from a speaker to a microphone, isn't part of any path.
- A gain is from -1000 to 1000 dB, with at most two decimal places. If its nearest step is beyond
  those ends, it's rounded to the last step within them.
- A show is judged by its rounded gains, so rounding can take it over the limit, or its music down
  to -60 dB. The warning comes before such a refusal too. A save rounds nothing.
- A load doesn't begin unless every device can be read, and every path marked as playing plays.
- A load doesn't begin if the show sets, or the outputs list, a channel that no device has, even one
  on an unplugged device. Nor does it if a device has an unmuted send from an unknown one that isn't
  unplugged, even for a show that would mute it.
- A load doesn't begin if the present setup has a loop or too much gain, even for a show that would
  mend it. The refusal names the path.
- A show may change a level on a playing path. The level glides, and is never muted. It counts as an
  interruption if a level, or the path's total, is -60 dB or less.
- A level on a playing path is the one kind of setting that's heard before it's read back. Unless
  it's traded in steps, it goes down with the mutes, or up with the fade. If the fade is held back,
  the path plays on at its lower levels. Its output is listed as `still muted` or `unconfirmed`, or
  as `unchanged` if nothing that feeds it was muted or turned down.
- The plan and a refusal say `turn down`, and not `mute`, of a channel whose playing levels go down
  with the mutes, unless it or a send into it is muted too.
- A trade only goes in steps if making it at once would dip by more than 3 dB, or to -60 dB, or from
  within 3 dB of the show's total to more than 3 dB below it. Trades that are heard in the same
  place move together, and stop together.
- A trade stops where it is if one of its devices is unconfirmed, or its next step would come up
  where such a device is heard. Changes stay muted if they'd be heard with its unfinished levels.
  A level that was rounded above its step is still turned down.
- A step dips by at most half of the way to -60 dB, so that a second run has room too. Unless
  `gain_steps` is in its way, a trade is only refused if that, or 3 dB, is no more than 0.01 dB for
  each level that changes on the path.
- A trade's levels keep to `gain_steps`, and each only moves toward its goal. A device that isn't
  listed may be sent any hundredth of a decibel, and so can refuse a trade whose ends it could take.
- The search for an order of gain steps gives up after backing out of 50,000 moves, so a trade of
  many levels with coarse steps may be refused even though some order would do.
- A trade begins even if its gain steps might keep a second run from finishing it. That run's range
  counts from the total that it finds, so it can be narrower than the first's. With steps of 5 dB, a
  run that's to take one level down 15 dB and another up 10 can be stopped 5 dB down, and then the
  rest is refused, with any other changes still muted.
- On gain steps, or where a trade begins with a step up, a path that isn't playing may have more
  gain during the trade than before or after it, though never more than the limit.
- An output whose trade has stopped halfway, with nothing muted, is `unconfirmed`, even if every
  device answers.
- A run can't tell whether the music is in an earlier run's dip. So any trade that finds it below
  the show's total may begin with a step up, even in a first run.
- A channel that reads back other settings than it was sent has refused them, even if it only took
  a part of them or rounded a gain. A level on a playing path can't be muted while it's tried, so
  there a rounded gain is heard until it's restored, and can break rule 2 or 3 by that much.
- A refusal restores every change that's heard in the same place as the refused one, on any device,
  so that no output is left with half of each setup.
- If a device is left with a loop or too much gain that can't be muted, or a playing path that's too
  quiet, the load stops before any round that could make things worse.
- A device that stops answering, or refuses the old setup too, is unconfirmed. Changes stay muted if
  they could be heard on it or on anything that it feeds, even where they also feed other outputs.
  A device that stops answering doesn't cause a restore.
- A device that stops answering may or may not have obeyed. An output whose sound that leaves in
  doubt is `unconfirmed`, and is never called muted.
- An output that plays all that it did, and has nothing waiting to be faded up, is never
  `still muted`. A change behind a mute that stays isn't waiting to be heard at a live output.
- If a device that the show doesn't need stops answering, its outputs are `unchanged`, with a remark
  to check it, and the exit code can be 0.
- If someone else changes a device, by hand or with another run, the load stops where it is, even if
  that channel has nothing to do with the show. The changes stay muted until it's run again.
- Ctrl-C, SIGTERM or a closed terminal stops the load after the round that's under way, and restores
  nothing. A second Ctrl-C stops it at once, with no list.
- The old setup is whatever a run finds, including an earlier run's mutes, and is never taken from
  the way back. So a refusal in a second run restores those mutes. Without a way back, a channel
  that one run left muted stays muted until a show names it, with no remark unless it's an output.
- A refused command has exit code 2, names any file at fault, and changes no setting or file.
- A SHOW that's a folder, or the rig file itself, is refused before the rig file is read.
- Each of a save's three tries reads every device twice. Any change between the two spoils the try,
  even one that's undone again, or is on a channel that's left out.
- Names in a saved show, and in an `except` remark, are in the order of their bytes.
- A save never takes the way back's name, even if that file doesn't exist or `way_back` is off.
- A save warns of a way back that's damaged or can't be read, and goes ahead.
- With `way_back` off, a `.back` file is ignored, so there's nothing to go back to.
- A dry run is refused if the way back is damaged, and gives a load's warning of kept channels. It
  finishes no load.
- A load with nothing to change only needs to write the way back if there's a load to finish.
- A load is refused if another begins between its reading the way back and writing it, since the
  settings that it would keep may be out of date. So is `--back`, if a channel that it's to change
  is forgotten in that time.
- `--except` doesn't excuse a device from being read. A dead one has to be listed as unplugged.
- A name for `--except` may be the source of a send, or its device, even if no device has it.
- If a show is loaded but the way back can't be marked as finished, the list is printed with a
  message, and the exit code is 3.
- If the way back can't be written when a load ends unfinished, it forgets nothing. There's a
  warning, and the exit code is the same.
- A load that ends with 0 doesn't finish another that began while it was ending. The way back stays
  unfinished until a load ends after that one.
- If a part of a playing path is left out of a save, the saved channels only break it by its total
  if that's -60 dB or less with the omitted levels at 0 dB, or as they are if higher.
