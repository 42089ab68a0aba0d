# Reaching for a Foothold

A web page that steps two inverse kinematics methods, side by side, as they bend a robot's leg toward a target. It can plan a whole stride of such targets. It shows each move that they intend, the error that remains, and what stalls them: a joint limit, a servo's travel, a straight knee, a twitch, or rounding to whole degrees.

It's written in Stet, whose pages are experimental. It has only been tried in Chromium.

    stet run --watch                   # serves it, and prints the address (needs Node 22.15 or later)
    stet prove --thorough              # proves its claims
    stet test --thorough --scripts     # runs its tests, some of them in Chromium
    stet release                       # writes the site to site/dist

## Using it

1. Pick an example, or enter your own leg: two to four joints, each with its limits and the length of the segment below it.
2. Drag the green target in either view, and both legs follow. Escape calls a drag off.
3. Rewind, and step or play. The pale leg is the next pose, a solid arrow is one joint's turn, and a red dashed one is the part that a limit refuses.
4. If a method stalls, drag the squares to bend the starting pose, and play again. The strip under the views says whether any pose could land, and offers one, which is drawn in green.
5. Copy the angles, as in `54, -40, 37`. They're hip first, and are servo numbers if you've set those up (below). Any step can be copied, and the page says whether those angles land. During play you get the angles on the gauges, which are those of the last step that was reached.

The browser remembers the setup. "My leg" brings back the latest one whose lengths, limits or servo settings weren't an example's. Changing any of those on an example starts a new leg, and the ones before it all stay under "Earlier legs". Legs that are just the same are listed once, and changing one of them leaves the other.

## Planning a stride

A setup has one to twelve footholds, which share the tolerance. The fields, dragging, playback, chart, verdict and "Copy angles" concern the selected one. Select one from the list beside the playback controls, in a side view, or in the table. That isn't an edit.

- **Each method follows on** from its own last whole-degree angles at the foothold before, landed or not. Bending the starting pose at a later foothold, or "Start from this pose", gives it one of its own, for both methods, and "Follow on" takes that away. A bend begins from the pose in the view that you drag, and the sliders show least squares'.
- **"Add a foothold"** puts one after the selected one, in the same place. If you remove the first, the next inherits its starting pose, unless it has its own. A change to the leg applies to every starting pose.
- **The table** has a row for each foothold, when there are several. A row's turn is the largest plain difference of any joint from the row before, and the first row's is from the last. A tie goes to the joint that's nearest the hip.
- **"Copy stride"** copies a method's rows, one to a line, whichever step is showing. Its notice is a success if they all land, and otherwise names the footholds that don't.
- **Walk** loops both legs through their rows and traces the foot's whole path, until you stop it, edit, select or use playback. Meanwhile no single pose is called landed or offered for copying.

Undo, a reload and the kept legs cover the whole stride. A setup that was saved before there were strides opens as one foothold.

## Servo numbers

Each joint has two settings, folded away under "Servos". **Servo zero** is the number that puts the joint at 0°, which is a whole number from 0 to 180, or blank. Any other entry is refused with a notice, and the old one comes back. **Reversed** says that the servo is mounted backward, and does nothing while the zero is blank.

- **A joint's servo number** is its zero plus its whole-degree angle, or its zero minus that angle if it's reversed. With a blank zero, it's just the angle.
- **Every "Copy angles" and "Copy stride" copies servo numbers,** and a notice that quotes a copy quotes those. The gauge of a joint that has a zero shows its number beside its angle. All else is in the joints' own angles, including the limits, the sliders, the table and the search's pose.
- **Changing a setting is a change to the leg,** so Undo, a reload and the kept legs cover it. The examples, a new joint and whatever was saved before there were settings have a blank zero, and aren't reversed.
- **A joint with a zero keeps to its range,** which is the angles within its limits whose servo numbers are from 0 to 180. Every answer, slider and drawing is as if that range had been typed as the limits, and a narrower one moves every starting pose inside it. The limits that you typed stay as they are, and count in full again once the zero is cleared. A joint with a blank zero goes by its limits alone, and gets no warning.
- **Where a servo narrows a range,** a line above that joint's fields says so. A step or a stall that's stopped at that end blames the servo's travel, where it would have blamed a limit. A typed limit still gets the blame if the servo ends there too.
- **A zero, a reversal or a limit that would leave a joint no angle** is refused with a notice, and changes nothing.
- **A leg that was saved or kept before there were ranges** opens with its starting poses moved inside them. If a joint would have no angle, its zero opens blank. The page as it was then can't read what this one saves.

## The rules that it keeps

The proofs cover the rules behind the page, and what its Copy buttons write. **The page around them is only tested:** what it draws, says and saves, that each control makes the right edit, and that each button and view is given the right method, pose and target. That goes for every rule below.

A pose *lands* if its whole-degree angles put the foot within tolerance.

**Segments never change length.** Proved for every pose of an attempt or a walk, including the frames between steps.

**No shown pose breaks a joint limit, or has a number outside 0 to 180 at a joint with a zero.** Proved for every pose, for the nearest whole degrees, which are what's exported, and for all that the Copy buttons write. It's also proved that a range leaves out no whole angle that the limits and the servo both allow. A saved pose is checked as it's read. It's only tested that an older one opens, and that the attempts and drawings are just as they'd be with the range typed as the limits.

**Success is declared only if the exported angles land.** Proved: at every step, an attempt counts as landed exactly when that step's pose lands. The rounding of a typed tolerance is only tested.

**Every Copy button gives the same numbers for the same pose, and they're the ones on its gauges.** Proved: "Copy angles" writes only the servo numbers for its pose's whole-degree angles, and "Copy stride" only those for its method's rows, one to a line. With every zero blank, they're just the angles. The page writes nothing else to the clipboard. It's only tested that the gauges show the same numbers, and that a zero outside 0 to 180 is refused.

**A copy is called a success only if all of it lands.** Proved: a notice is marked as a success only if the browser made the copy, and the pose lands (or every row lands on its own foothold). If the browser refuses, the notice is an error that gives the numbers, and doesn't begin with "Copied". It's only tested that a press gives a copy and a notice at all, that a good copy is called a success, and that "Copied…" quotes the right numbers and footholds. The test of a refusal uses a stand-in for the clipboard.

**A stall is never presented as proof that the target is unreachable.** "Out of reach" comes only from a separate search. Proved: if the search says so, no whole-degree pose within the ranges lands, and any pose that it offers is within them and lands. It's only tested that the search reaches an answer, and that each stall says it shows nothing about reach. The search has a budget, and the page says "undecided" if that runs out. A leg with four joints can use it up near the edge of its reach, or well inside it if the tolerance is tiny beside the leg.

**A failure comes with advice, unless the search has ruled the target out.** Proved: there's advice exactly when an attempt has stalled or been stopped, and the search hasn't said "out of reach". So it stays while the target is undecided or not yet searched.

**Entering one limit never changes the other, and an entry that's refused changes nothing.** Proved: a limit, a zero or a reversal is refused exactly when it would leave its joint no angle, as a minimum above the maximum does. One that's taken leaves the joint's other entries as they were. That a refusal leaves the fields, the kept legs and Undo alone is only tested.

**Changing a foothold's place or starting pose never changes the angles at an earlier one.** Proved, for both methods. It's also proved that an attempt which follows on starts at exactly its method's row before, and any other at its foothold's own pose.

**No run of changes to a new leg loses a leg that you've left.** Proved for any run of changes that begins at an example's leg, even if the new leg matches a kept one on the way. It's also proved that going back to a kept leg loses none, and that each is listed. Which legs count as your own is only tested, as is whether a step of Undo or Redo is a change or a going back.

**A press goes to what you saw under it, whether or not you had just typed a number.** This is only tested, in Chromium, with a mouse and an emulated finger. Each kind of control has to do the same with and without Enter, and each kind of handle has to take its own foothold or joint.

These are proved too:

- **An attempt's poses form a chain.** Step 0 is the starting pose. Each later one is the pose before it, turned as the method asked and stopped at the ends of its ranges. Coordinate descent changes at most one joint from each pose to the next, and takes them in turn from the foot up.
- **A frame lies between its two steps,** at every joint, and a leg whose attempt is over holds still. That it moves evenly is only tested.
- **An attempt that doesn't land ends at its first stall,** as that's defined below, or else after 300 steps. Coordinate descent doesn't stall before every joint has had a turn.
- **An edit changes only what it names.** That covers a length, a limit, a servo's setting, the tolerance, a foothold's place or starting pose, and adding or removing a joint or a foothold. There are two exceptions: a narrower range moves its joint inside it in every starting pose, and a foothold that becomes the first inherits a starting pose if it has none. A bend turns only its own joint, and a new joint has a blank zero and isn't reversed. Changing the damping is only tested.
- **Each method has an attempt at each foothold,** with the setup's leg and damping, and that foothold's target. Its list of misses is just the footholds whose rows don't land.
- **A row's turn** is the largest plain difference of any joint from the row before, or from the last row for the first. A tie goes to the joint nearest the hip. A method's largest turn is the largest of those.
- **A walk goes from one row to the next,** and from the last to the first, and every joint stays between its two angles. That it turns evenly is only tested, as are the trace, what ends a walk, and that no pose is judged or offered meanwhile.

The proofs find the foot with a table of sines to nine places. That this is within 3 nanometers of ordinary trigonometry is only tested. So are the two methods' arithmetic, the cause that's given for a stall, the shaded region and the distances that are printed. It isn't proved that the code never panics: indexes, and the ranges of the numbers that come from the page, are checked as it runs. The proofs about the Copy buttons rely on Stet's experimental model of a page.

The page tests read the drawings back into millimeters and degrees, press each Copy button, and judge what they get by their own trigonometry (auditing.tests). They do that during play, for each example and 16 random legs, in the middle of drags, and after random entries in two tabs. They also compare the table and "Copy stride" with a plain model after random changes to a stride, compare the kept legs with another, and read back the legs of random strides as they walk.

## Where the brief was silent

- **Angles are the joints' own.** At 0° the hip points straight down and any other joint is straight, and positive is counterclockwise.
- **Both methods are the plain ones,** which clamp at a limit and don't plan round it, since their stalls are the point. Damped least squares scales a step down until no joint turns more than 20°.
- **An attempt stalls** when every joint is back within 0.005° of where it was one to four rounds earlier. Otherwise it's stopped after 300 steps.
- **Lengths are kept to the nearest 0.1 mm,** a tolerance is rounded down to that, and limits are whole degrees. A number takes effect at Enter, when you leave its field, when you start a drag, or as you let go of a button, just before that acts. A limit that crosses the other is refused, and the old number comes back. Its notice stays for six seconds, or until you click it or that joint's limits or zero change. Equal limits lock the joint. Errors are rounded up, so that a miss doesn't read as within tolerance.
- **The answer is in sight on a laptop.** In a window of 1366 by 768, a leg of up to three joints shows both side views, outcomes and sets of angles, the search's verdict, the list of footholds and every field but the servos', without scrolling. Their fold is in sight, and opens downward. The table is below, and on a phone or a tablet its rows are cards. A shorter window shrinks the side views until it's about 700 pixels high, and then scrolls. In such windows, the notice after a copy is at the bottom left, clear of the verdict.
- **The selection isn't saved or undone.** A reload, an example or a kept leg selects the first foothold. Removing one selects the one that takes its number, or else the last. Selecting rewinds, unless the attempts were at their end.
- **A press goes to what you saw under it,** even if it enters a number that moves the page. A handle that the number has moved is dragged from its new place, and a press on bare paper brings the target to the place that was drawn there. A button that the number takes away or disables does nothing.
- **A click in a side view selects, and a drag selects and moves.** A press on a number always takes its foothold, so bend a square that's under one by its slider, or from just outside the number. Where other handles crowd each other, the nearest is taken. A pose that follows on has its last square on the foothold before, so a click there selects that foothold, and a drag bends. A bend that turns nothing, as against a limit, leaves a foothold following on.
- **With one foothold** there's no table, "Copy stride" or Walk, and the side views don't number or mark it.
- **A walk starts at the first foothold,** and takes 1.2 seconds from each row to the next. Any press that could start a drag ends it. The search's pose is held back meanwhile, but the table and "Copy stride" stay. Close-up frames the whole stride, with its walk.
- **The search takes the selected foothold at once,** and the others one to a frame, pausing for a drag. Until then the table says "Not searched yet".
- **A stride on an example's leg isn't a kept leg,** just as a moved target isn't. Picking another example replaces it, and only Undo brings it back.
- **Changing a servo's setting acts as any edit does.** It ends a walk, and rewinds unless the attempts were at their end. Reversing a joint makes an example's leg your own even while its zero is blank. "Earlier legs" lists each leg's settings.
- **Nothing collides.** The leg can pass through itself and the body.

## Known shortcomings

- An English browser drops a decimal comma without a notice, so `0,5` becomes 5.0.
- On a phone, scrolling from a "Starts at" slider rewinds both methods.
- A click on the selected foothold that slips by a pixel moves it.
- The built page needs a static host, and doesn't open from a file.

## The code

| In site/src | |
|-|-|
| rules/ | The leg, the methods, attempts, strides, the search and the kept legs, with all the claims but those about copying and advice. Start at leg.stet, attempt.stet and stride.stet. |
| drawing/ | Plain functions that turn those into shapes and words. |
| state/ | The setup and its history, the selection, playback and Walk, dragging, a number that's typed without Enter, keys and the clipboard. |
| views/ | The markup, each file with its own styles. |
| *.tests | The page tests. |

It uses Stet's look, icons, menus, toasts, tooltips, shortcuts, extra/data_table and extra/undo. These parts were left:

- widgets/range_slider, since limits are exact numbers from a datasheet, and 361 degrees don't fit a sidebar's slider.
- extra/zoomable, since a drag in the picture has to move the target and not pan. The Close-up switch and the magnifier do that job.
- widgets/dialog and the menus' popover for the servos' settings, since a dialog would block Undo and the Copy buttons, and a popover would cover other fields. They're in the browser's own details element.
- widgets/tabs for the list of footholds, since twelve don't fit beside the playback controls. It's the browser's own select.
