# Notes

## Open questions
- **Which devices?** SPEC.md names no maker or protocol. The command speaks a small HTTP protocol of
  its own, so real equipment needs a bridge to it.
- **May a show change a level on a playing path?** Taken as yes: the level glides, and is never
  muted. A level of -60 dB or less counts as an interruption, so that show is refused.
- **How much is restored when a device refuses?** Taken as every change that's heard in the same
  place as the refused one, on any device, so that no output is left with half of each setup.
- **What if an output is not ready, unchanged or still muted?** A device that stops answering may or
  may not have obeyed. Calling its outputs muted could hurt someone, so they're listed as
  `unconfirmed`, a fourth state that SPEC.md doesn't have.
- **What if the present setup already has a loop, or too much gain?** The load is refused and names
  the path, since its first intermediate routing would break the rule.

## Rules that must always hold
1. The rig never has an unmuted loop, in whatever order the devices obey.
2. No unmuted path ever has more gain than the limit.
3. A path that's marked as playing is never interrupted.
4. Nothing is faded up at an output until every device that feeds it has confirmed its settings.
5. A path that the show doesn't change is never muted.
6. When a device refuses, the outputs that depend on the refused change get the old setup back.
7. The list of outputs tells the truth.
