# Notes

## Open questions
- **Which price applies when windows overlap?** SPEC.md doesn't say. Here a price with an end beats
  one without, so a new regular price can't cut an advertised discount short. After that the later
  start wins, and then the sooner end. The cheaper price gets no preference.
- **Can a label keep time?** The server can't reach a label that's offline, so a label is assumed to
  have a clock, and to blank itself at the moment that came with its price.
- **Who may connect?** SPEC.md doesn't say. Here staff and labels each need a token.

## Rules that must always hold
1. A label is only ever sent a price whose window holds that moment, and never one that has ended.
2. A label is told when its price stops applying, so it needn't show it a moment longer, even if
   it's offline by then.
3. A label that reconnects is corrected before it's sent anything else.
4. An acknowledgment confirms only the push whose number it carries. No number is used twice, so an
   old one never confirms a newer push.
5. A label that may be showing the wrong thing is on the staff's list.
6. A schedule edit that was answered with OK survives a restart, a crash or a power failure.
7. Only staff can change a price.
