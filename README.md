# Reaching for a Foothold

A web page that steps two inverse kinematics methods, side by side, as they bend a robot's leg toward a target. It shows each move that they intend, the error that remains, and what stalls them: a joint limit, a straight knee, a twitch, or rounding to whole degrees.

It's written in Stet, whose pages are experimental. It has only been tried in Chromium.

    stet run --watch                   # serves it, and prints the address (needs Node 22.15 or later)
    stet prove --thorough              # proves its claims
    stet test --thorough --scripts     # runs its tests, some of them in Chromium
    stet release                       # writes the site to site/dist

## Using it

1. Pick an example, or enter your own leg: two to four joints, each with its limits and the length of the segment below it.
2. Drag the green target in either view, and both legs follow. Escape calls a drag off.
3. Rewind, and step or play. The pale leg is the next pose, a solid arrow is one joint's turn, and a red dashed one is the part that a limit refuses.
4. If a method stalls, drag the squares to bend the starting pose, and play again. The strip under the views says whether any pose could land, and offers one.
5. Copy the angles, as in `54, -40, 37`. They're hip first. Any step can be copied, and the page says whether those angles land.

The browser remembers the setup. "My leg" brings back the latest one whose lengths or limits weren't an example's.

## The rules that it keeps

**Segments never change length.** Proved: every pose of an attempt, including the frames between steps, has the starting pose's lengths and limits, and bending the starting pose doesn't change them.

**No shown pose breaks a joint limit.** Proved: a `Leg` can't be made with a joint outside its limits, and its exported angles are the nearest whole degrees and are within them too. Every pose is drawn from a `Leg`. A saved one is checked as it's read.

**Success is declared only if the exported angles land.** Proved: at every step, an attempt says that it has landed exactly when that pose's whole-degree angles put the foot within tolerance.

**A stall is never presented as proof that the target is unreachable.** An attempt has no such outcome, and each stall says that it shows nothing about reach. "Out of reach" comes only from a separate search. Proved: if the search says so, no whole-degree pose within the limits lands, and any pose that it offers is within the limits and lands. That it reaches an answer is only tested. It has a budget, which a leg with four joints can use up near the edge of its reach, and the page then says "undecided".

It's also proved that coordinate descent asks to turn at most one joint in a step.

The proofs find the foot with a table of sines to nine places. That this is within 3 nanometers of ordinary trigonometry is only tested. So are the two methods' arithmetic, the cause that's given for a stall, the shaded region, the distances that are printed, and all that the page draws, says, copies and saves. The page tests read the drawings back into millimeters.

## Where the brief was silent

- **Angles are the joints' own.** At 0° the hip points straight down and any other joint is straight, and positive is counterclockwise. A servo whose center is 90°, or that's mounted backward, needs that allowed for in the firmware.
- **Both methods are the plain ones,** which clamp at a limit and don't plan round it, since their stalls are the point. Damped least squares scales a step down until no joint turns more than 20°.
- **An attempt stalls** when every joint is back within 0.005° of where it was one to four rounds earlier. Otherwise it's stopped after 300 steps.
- **Lengths are kept to 0.1 mm,** and limits to whole degrees. A limit that's moved past the other pushes it along. Errors are rounded up, so that a miss doesn't read as within tolerance.
- **Nothing collides.** The leg can pass through itself and the body.

## The code

| In site/src | |
|-|-|
| rules/ | The leg, the methods, attempts and the search, with all the claims. Start at leg.stet and attempt.stet. |
| drawing/ | Plain functions that turn those into shapes and words. |
| state/ | The setup and its history, playback, dragging and keys. |
| views/ | The markup, each file with its own styles. |
| *.tests | The page tests. |

It uses Stet's look, icons, toasts, tooltips, shortcuts and extra/undo. These parts were left:

- widgets/range_slider, since limits are exact numbers from a datasheet, and 361 degrees don't fit a sidebar's slider.
- extra/zoomable, since a drag in the picture has to move the target and not pan. The Close-up switch and the magnifier do that job.
- extra/data_table, since nothing here is a table. The joints are a form, and the angles are gauges.
