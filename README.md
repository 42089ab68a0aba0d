# Reaching for a Foothold

This web page is for someone whose walking robot twitches short of its footholds. It steps two inverse kinematics methods side by side, cyclic coordinate descent and damped least squares, as they bend a leg toward a target or through a whole stride of them. It shows each move that they intend, the error that remains, and what stalls them: a joint limit, a servo's travel, a straight knee, a twitch, or rounding to whole degrees. Then it gives you the numbers to send to your servos.

## From a leg to servo numbers

The page is written in Stet, whose pages are experimental, and it has only been tried in Chromium. With Node 22.15 or later, run this in the project's folder, and open the address that it prints.

    stet run --watch

It opens on "An easy step", which has a hip, a knee and an ankle. Press Enter after each number below.

1. **Enter your leg.** Under "Leg", give the hip a length of 80, the knee 100 and the ankle 50, and give the knee a minimum of -120.
2. **Place the foot.** Under "Target", enter 100 for Forward and 180 for Down. Both methods now say "Landed". You can also drag the green target in either side view, and both legs follow.
3. **Describe your servos.** Unfold "Servos", and enter zeros of 90, 160 and 90. A zero is the number that puts its joint at 0°. This ankle's servo is mounted backward, so tick its "Reversed".
4. **Press "Copy angles" under "Damped least squares".** Its joints are at 56°, -58° and 48°, so you get `146, 102, 42`, hip first. That's 90 + 56, 160 - 58 and 90 - 48.

To watch a method work, press "Rewind", and then "Step" or "Play". If one stalls, drag the squares to bend its starting pose, and play again. The strip under the side views says whether a separate search found any pose that lands, and offers it. To plan a stride, press "Add a foothold". "Reading the drawings", at the foot of the page, explains each mark.

## What is proved, and what is only tested

A pose *lands* if its whole-degree angles put the foot within tolerance. A joint's *limits* are the minimum and maximum that you type. Its servo's *travel* is the angles whose servo numbers are from 0 to 180. Its *range* is what both allow. A method's *row* is its last whole-degree angles at a foothold of a stride.

The proofs cover the rules behind the page, and what its Copy buttons write. **The page around them is only tested:** what it draws, says and saves, that each control makes the right edit, and that each button and view is given the right method, pose and target. That goes for every row here.

| Subject | Proved | Only tested |
|-|-|-|
| Lengths | No segment changes length in any pose of an attempt or a walk, even between steps. | |
| Ranges | No pose, whole-degree angle or copy breaks a limit or a servo's travel. A range leaves out no whole angle that both allow. | Attempts and drawings are as if the range had been typed as the limits. |
| Landing | At every step, an attempt counts as landed exactly when that step's pose lands. | The table of sines that finds the foot is within 3 nanometers of trigonometry. A typed tolerance is rounded down, and the printed distances are right. |
| Copies | "Copy angles" writes only its pose's servo numbers, and "Copy stride" only those of its method's rows, one to a line. With every zero blank, they're just the angles. Nothing else is written to the clipboard. | A press copies at all, and the gauges show the same numbers. |
| A copy's notice | It's a success only if the browser made the copy and all of it lands. If the browser refuses, it's an error that gives the numbers, and doesn't begin with "Copied". | A notice appears, calls a good copy a success, and quotes the right numbers and footholds. A refusal is tested with a stand-in for the clipboard. |
| Reach | If the search says "out of reach", no whole-degree pose within the ranges lands. Any pose that it offers is within them, and lands. | The search comes to an answer, and the shaded region is about right. Each stall says that it shows nothing about reach. |
| Steps | Step 0 is the starting pose. Each later pose is the one before, turned as the method asked and stopped at the ends of its ranges. Coordinate descent turns at most one joint at a step, from the foot up. | The two methods' arithmetic is right. |
| Stalls | An attempt that doesn't land ends at its first stall, or else after 300 steps. Coordinate descent doesn't stall before every joint has had a turn. There's advice exactly when an attempt has failed and the search hasn't said "out of reach". | The cause that's given is right. |
| Motion | A frame lies between its two steps at every joint, and a leg whose attempt is over holds still. A walk goes from each row to the next and from the last to the first, with every joint between its two angles. | The joints turn evenly, and a walk is traced, ended and left unjudged as described below. |
| Edits | An edit of a length, a limit, a servo, the tolerance, a foothold or the number of joints changes only what it names. The exceptions are that a narrower range moves every starting pose inside it, and that a foothold which becomes the first may inherit a starting pose. A bend turns only its own joint. A new joint has a blank zero, and isn't reversed. | Changing the damping changes nothing else. |
| Refusals | A limit, a zero or a reversal is refused exactly when it would leave its joint no angle. | The reason that's given is right, and a zero outside 0 to 180 is refused. A refusal leaves the fields, the kept legs and Undo alone. |
| Strides | Each method has an attempt at each foothold, with the setup's leg and damping. It starts from that foothold's own pose, or else from exactly the method's row before. Changing a foothold's place or starting pose never changes an earlier row. The misses are just the rows that don't land. The turns are as defined below, and a method's largest turn is the largest of them. | |
| Kept legs | No run of changes that begins at an example's leg loses a leg that you've left, even if the two match on the way. Going back to a kept leg loses none, and each is listed. | The right legs count as your own, and Undo and Redo tell a change from a going back. |
| Saving | A setup that's put in its saved form, and taken out again, is the same. | The browser gets the right text, and older saves open. |
| Presses | | A press goes to what you saw under it. That's tested in Chromium, with a mouse and an emulated finger. |

It isn't proved that the code never panics. Indexes, the numbers that come from the page and saved poses are checked as it runs. The proofs about the Copy buttons rely on Stet's experimental model of a page.

The page tests read the drawings back, press each Copy button, and judge what they get by their own trigonometry, during play, drags, walks and random entries in two tabs. They also compare the fields, the table and the kept legs with plain models.

## The finer rules

### The leg and its servos

- A leg has two to four joints, each with its limits and the length of the segment below it. At 0° the hip points straight down and any other joint is straight. Positive is counterclockwise.
- Lengths and places are kept to the nearest 0.1 mm, and a tolerance is rounded down to that. Limits are whole degrees, and equal ones lock the joint. Errors are rounded up, so that a miss doesn't read as within tolerance.
- A zero is a whole number from 0 to 180, or blank. A joint's servo number is its zero plus its whole-degree angle, or minus that angle if it's reversed. With a blank zero it's just the angle, "Reversed" does nothing, and the joint goes by its limits alone, with no warning. The examples have blank zeros, and aren't reversed.
- Copies and their notices give servo numbers, and a gauge shows one if its joint has a zero. Everything else is in the joints' own angles.
- Every answer, slider and drawing goes by the ranges. The limits stay as you typed them, and count in full again once a zero is cleared. Where a servo narrows a range, a line above the joint's fields says so.
- Changing a servo's setting is a change to the leg like any other, and a change to the leg applies to every starting pose.

### Attempts and the search

- Both methods are the plain ones, which stop at the end of a range and don't plan round it, since their stalls are the point. Least squares scales a step down until no joint turns more than 20°.
- An attempt stalls when every joint is back within 0.005° of where it was one to four rounds earlier.
- A step or a stall that's stopped at a range's end blames the servo's travel if that ends short of the limit, and otherwise blames the limit.
- Any step can be copied, and the page says whether it lands. During play you get the angles on the gauges, which are those of the last step that was reached.
- An edit, or selecting another foothold, rewinds the attempts unless they were at their end. A bend always rewinds them.
- "Out of reach" comes only from the search, and never from a stall. The search says "undecided" if its budget runs out. A leg with four joints can use that up near the edge of its reach, or well inside it if the tolerance is tiny beside the leg.
- The search takes the selected foothold at once, and the others one to a frame, pausing for a drag. Until then the table says "Not searched yet".

### Strides

- A setup has one to twelve footholds, which share the tolerance. With one, there's no table, "Copy stride" or Walk, and the side views don't number or mark it.
- The fields, dragging, playback, chart, verdict and "Copy angles" concern the selected foothold. Select one in the list beside the playback controls, in a side view or in the table. That isn't an edit, and isn't saved or undone. A reload, an example or a kept leg selects the first.
- Each method follows on from its own row at the foothold before, landed or not. A bend, or "Start from this pose", gives a foothold its own starting pose for both methods, and "Follow on" takes that away. A bend begins from the pose in the view that you drag, and the sliders show least squares'. One that turns nothing leaves a foothold following on.
- "Add a foothold" puts one after the selected one, in the same place. Removing one selects the one that takes its number, or else the last. If you remove the first, the next inherits its starting pose, unless it has its own.
- The table has a line for each foothold. A row's turn is the largest plain difference of any joint from the row before, and the first row's is from the last. A tie goes to the joint nearest the hip.
- "Copy stride" copies a method's rows whichever step is showing, and its notice names any footholds that they miss.
- Walk loops both legs through their rows from the first, taking 1.2 seconds from each to the next, and traces the foot's whole path. It ends when you stop it, edit, select, use playback or make any press that could start a drag. Meanwhile no single pose is called landed or offered, not even the search's, but the table and "Copy stride" stay. Close-up frames the whole stride, with its walk.

### Entries and presses

- A number takes effect at Enter, when you leave its field, when you start a drag, or as you let go of a button, just before that acts.
- An entry that's out of bounds, or would leave a joint no angle, as a minimum above the maximum does, is refused with a notice, and the old value comes back. The notice stays for six seconds, or until you click it or type. One about a limit also goes when that joint's limits or zero change.
- A press goes to what you saw under it, even if it enters a number that moves the page. A handle that has moved is dragged from its new place, and a press on bare paper brings the target to the place that was drawn there, unless it's a finger's. A button that the number takes away or disables does nothing.
- A click in a side view selects, a drag selects and moves, and Escape calls a drag off. A press on a number always takes its foothold, so bend a square that's under one by its slider, or from just outside the number. Where a stride's other handles crowd each other, the nearest is taken. A pose that follows on has its last square on the foothold before, so a click there selects that foothold, and a drag bends.

### What is kept

- The browser remembers the setup. Undo, a reload and the kept legs cover the whole stride, and the servos' settings.
- "My leg" brings back the latest setup whose lengths, limits or servo settings weren't an example's. Changing any of those on an example starts a new leg, even by reversing a joint whose zero is blank. The ones before it stay under "Earlier legs", which lists their settings. Legs that are just the same are listed once, and changing one leaves the other.
- A stride or a moved target on an example's leg isn't a kept leg. Picking another example replaces it, and only Undo brings it back.
- Whatever an older page saved still opens. It has one foothold if there were no strides yet, and blank, unreversed servos if there were no settings. Its starting poses move inside their ranges, and a zero that would leave its joint no angle opens blank. A page from before there were ranges can't read what this one saves.

### The layout

In a window of 1366 by 768, a leg of up to three joints shows both side views, outcomes and sets of angles, the search's verdict, the list of footholds and every field but the servos', without scrolling. Their fold is in sight, and opens downward. A shorter window shrinks the side views until it's about 700 pixels high, and then scrolls. In such windows, a copy's notice is at the bottom left, clear of the verdict. The table is below, and on a phone or a tablet its rows are cards.

### Known shortcomings

- Nothing collides, so the leg can pass through itself and the body.
- An English browser drops a decimal comma without a notice, so `0,5` becomes 5.0.
- On a phone, scrolling from a "Starts at" slider rewinds both methods.
- A click on the selected foothold that slips by a pixel moves it.
- The built page needs a static host, and doesn't open from a file.

## The code

    stet prove --thorough              # proves the claims
    stet test --thorough --scripts     # runs the tests, some of them in Chromium
    stet release                       # writes the site to site/dist

| In site/src | |
|-|-|
| rules/ | These are the leg, the methods, the search and the saved forms, with all the claims but those about copying and advice. Start at leg.stet, setup.stet and attempt.stet. |
| drawing/ | These functions turn the rules' answers into shapes and words. |
| state/ | This is what the page remembers. Start at bench.stet, whose changes go through history.stet to saving.stet. |
| pressing/ | This is what happens in a press. Read typing.stet before you add a control. |
| views/ | This is the markup, and each file has its own styles. |
| *.tests | These are the page tests, and each file begins by saying what belongs in it. |
| helpers/ | These are all that the page tests share. One file of tests never imports another. |

The page uses Stet's look, icons, menus, toasts, tooltips, shortcuts, extra/data_table and extra/undo. It leaves these parts:

- widgets/range_slider doesn't suit limits, which are exact numbers from a datasheet, and 361 degrees don't fit a sidebar's slider.
- extra/zoomable would pan, where a drag has to move the target. The Close-up switch and the magnifier do its job.
- widgets/dialog would block Undo and the Copy buttons, and a popover would cover other fields, so the servos' settings are in the browser's own details element.
- widgets/tabs can't fit twelve footholds beside the playback controls, so their list is the browser's own select.
