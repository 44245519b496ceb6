# Notes

## Open questions
- **What is an output whose trade has stopped halfway, with nothing muted?** Taken as `unconfirmed`,
  even if every device answers. It's neither ready nor unchanged, and it may be fully up.
- **Should a trade's steps suit a device that only has whole or half decibels?** Taken as no, since
  rounding is a refusal. A step may be any hundredth of a decibel, so such a device can refuse a
  trade whose two ends it could take. Avoiding that needs each device's step size.
- **May a show mute a send that's open now, from a device that the rig file doesn't list at all?**
  Taken as no. The show may name it, but the present setup is refused first, since a loop could pass
  through that device unseen. Listing the device as unplugged lets the load begin.

## Rules that must always hold
1. The rig never has an unmuted loop, in whatever order the devices obey.
2. No unmuted path ever has more gain than the limit.
3. A path that's marked as playing is never interrupted. Its total gain is never more than 3 dB
   below the lower of its totals before the run and in the show, and never above the higher. The one
   exception is a device that takes other settings than it was sent.
4. Nothing comes up at an output, not even a step of a trade, until every device that feeds it has
   confirmed its settings.
5. A path that the show doesn't change is never muted.
6. When a device refuses, the outputs that depend on the refused change get the old setup back.
7. The list of outputs tells the truth.

## Other rules
- The command speaks only the protocol in PROTOCOL.md, so real equipment needs a bridge to it.
- A path is any chain of unmuted channels and sends, and its gain is the sum of theirs. So a cut
  before or after a boost doesn't excuse it. A loop counts however low its gain is.
- Sound that travels through the air, from a speaker to a microphone, isn't part of any path.
- A gain is from -1000 to 1000 dB, with at most two decimal places.
- A load doesn't begin unless every device can be read, and every path marked as playing plays.
- A load doesn't begin if the show sets, or the outputs list, a channel that no device has, even one
  on an unplugged device. Nor does it if a device has an unmuted send from an unknown one that isn't
  unplugged.
- A load doesn't begin if the present setup has a loop or too much gain, even for a show that would
  mend it. The refusal names the path.
- A show may change a level on a playing path. The level glides, and is never muted. It counts as an
  interruption if a level, or the path's total, is -60 dB or less.
- A level on a playing path is the one kind of setting that's heard before it's read back. Unless
  it's traded in steps, it goes down with the mutes, or up with the fade. If the fade is held back,
  the path plays on at its lower levels. Its output is listed as `still muted` or `unconfirmed`, or
  as `unchanged` if nothing that feeds it was muted or turned down.
- A trade only goes in steps if making it at once would dip by more than 3 dB, or to -60 dB. Trades
  that are heard in the same place move together, and stop together.
- A trade stops where it is if one of its devices is unconfirmed, or its next step would come up
  where such a device is heard. Changes stay muted if they'd be heard with its unfinished levels.
  A level that was rounded above its step is still turned down.
- A step dips by at most half of the way to -60 dB, so that a second run has room too. A trade is
  only refused if that, or 3 dB, is no more than 0.01 dB for each level that changes on the path.
- A second run's 3 dB count from the total that it finds, which may be in the first run's dip.
- A channel that reads back other settings than it was sent has refused them, even if it only took
  a part of them or rounded a gain. A level on a playing path can't be muted while it's tried, so
  there a rounded gain is heard until it's restored, and can break rule 2 or 3 by that much.
- A refusal restores every change that's heard in the same place as the refused one, on any device,
  so that no output is left with half of each setup.
- If a device is left with a loop or too much gain that can't be muted, or a playing path that's too
  quiet, the load stops before any round that could make things worse.
- A device that stops answering, or refuses the old setup too, is unconfirmed. Changes stay muted if
  they could be heard on it or on anything that it feeds, even where they also feed other outputs.
  A device that stops answering doesn't cause a restore.
- A device that stops answering may or may not have obeyed. An output whose sound that leaves in
  doubt is `unconfirmed`, and is never called muted.
- An output that plays all that it did, and has nothing waiting to be faded up, is never
  `still muted`. A change behind a mute that stays isn't waiting to be heard at a live output.
- If a device that the show doesn't need stops answering, its outputs are `unchanged`, with a remark
  to check it, and the exit code can be 0.
- If someone else changes a device, by hand or with another run, the load stops where it is, even if
  that channel has nothing to do with the show. The changes stay muted until it's run again.
- Ctrl-C, SIGTERM or a closed terminal stops the load after the round that's under way, and restores
  nothing. A second Ctrl-C stops it at once, with no list.
- Nothing is saved between runs. The old setup is whatever a run finds, including an earlier run's
  mutes. So a refusal in a second run restores those, and a channel that one run left muted stays
  muted, with no remark, until a show names it.
