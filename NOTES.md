# Notes

## Open questions
- **Does the deceleration limit also bind the cue?** SPEC.md gives it only for stops. Here it binds
  every change of speed, and a steeper cue is refused before anything starts. A cue that braked
  harder than the limit could reach a state from which no stop keeps both that limit and the soft
  travel limits.
- **Is a reported position ever a fault?** SPEC.md doesn't say so, and gives no tolerance. So the
  timeline shows it, but nothing judges it, and a stop begins from the last commanded position and
  speed.

## Rules that must always hold
1. No axis is ever commanded past its soft travel limits, in the cue or in a stop.
2. No tick changes an axis's speed by more than its own deceleration limit.
3. Every stop reaches zero speed.
4. Once any axis has faulted or gone silent, no axis gets another cue position. Only stop commands
   follow.
5. A faulted axis is killed, and is sent nothing more.
6. An axis that doesn't answer within its silence window counts as faulted.
7. Every other axis has had its whole stop before the runner reports the fault.
