# Reviews

The four bugs below have since been fixed, and a servo's travel now counts as a limit.

## 2027-01-08, at 7d3ab1b

I drove the built page in Chromium, with a mouse and an emulated finger, at widths from 320 to 1920 pixels. I tried odd entries in the number fields, typing without Enter and then pressing something, drags that are called off or let go outside, Undo and Redo, a reload, Back, two tabs, a refused copy, fourteen kept legs on a phone, and twelve footholds at the edge of a four-joint leg's reach.

I also loaded 150 random setups, with two to four joints, one to twelve footholds and random servo settings, and judged every Copy button by my own trigonometry. The numbers, limits, gauges, badges and notices all agreed. No target that was made from a known pose was called out of reach, though one was undecided. Nothing panicked or was slow.

### Bugs, worst first

**1. Making a second leg from an example can erase the first, without warning.**

- Input, from a fresh page: enter servo zeros of 90, 160 and 90, and reverse the ankle. That's the left leg. For the right leg, pick "An easy step", enter the same zeros, reverse the ankle, and then reverse the hip too. Reload.
- Right: the left leg is under "Earlier legs". README.md says that changing an example "starts a new leg, and the ones before it all stay" there.
- Seen: the left leg is gone. "My leg" is the right leg, and "Earlier legs" has only a half-made one, with the three zeros and nothing reversed. The reload has emptied Undo.
- A shorter way: enter a hip length of 100, pick "An easy step", enter 100 again, and then a knee length of 70. "Earlier legs" is disabled, and the 100, 90, 45 leg is gone. It happens from "A stride" too. Each time, the first leg still had its example's targets and starting pose.

**2. In a window of middling width, the press that follows a typed number can be lost.**

- Input, from a fresh page in a window of 960 by 940, which is half of a desktop's screen: unfold "Servos", and scroll just far enough to see its three rows. Type 90 for the hip's zero, and without Enter, click its "Reversed". Then copy least squares' angles.
- Right: the hip is reversed, and it copies `36, -40, 37`. README.md says that a number takes effect when you leave its field. It does just that at 1366 by 768, or if you press Enter first.
- Seen: the fields jump 104 pixels down during the click, and the box stays clear. It copies `144, -40, 37` with "These angles land", which would turn a backward hip to -54° in place of 54°. Only the empty box and the gauge show it. A tap on a touch screen of 912 by 1368 does the same.
- Other buttons lose a press too, with a jump of 19 pixels. At 900 by 900, or by touch at 1024 by 768, scroll until the button is near the window's bottom. Type 220 for Forward and press "Add a foothold", or 60 for the hip's length and press "Add a joint". Nothing is added.

### For the owner to decide

README.md names each of these gaps. I tried them, and they could hurt a user.

- **"Landed" ignores what the servos can take.** On "An easy step", enter zeros of 90, 20 and 90. Least squares says "Landed", with a knee number of -20. The search offers a pose that copies as `140, -15, 131`, though coordinate descent's `118, 20, 138` lands and is in range. On "A stride", the same zeros give "Lands 4 of 4" for least squares, and none of its rows can be sent. The gauge is red and a copy's notice warns, but the badge, the table and the search don't. Should a servo's range count as a joint limit?
- **A zero that's left blank among others gets no warning.** Zeros of 90, blank and 90 copy `144, -40, 127` as a success. The ticket asks for those numbers, but the blank may be a slip, and no servo of 0 to 180 takes -40.
- **Nothing collides.** Give the hip limits of -180 and 180 and the knee a minimum of -170, and aim at Forward 0, Down -45. The search's pose, `-45, -151, -44`, goes through the drawn body, and is copied with "These angles land".

## 2027-01-08, at 5f0ab4e

I looked where the review above didn't, again in Chromium, with a mouse and an emulated finger. Its two bugs are still open.

I tried which handle a press takes in a stride, the keyboard's Undo in each kind of control, a wheel over a field, swipes over the sliders, all 500 tolerances, full storage, a page that isn't served securely, dark and forced colors, and a phone on its side. I made about 1,900 random entries, clicks and drags, some interrupted by a key, and checked after each that the fields, the sliders and the saved setup agreed. Nothing panicked. I also read a sample of the stalls' causes from my own model of the two methods, and found none misleading. I didn't check the sentences that README.md calls proved.

### Bugs, worst first

Each starts from a fresh page on "A stride", in a window of 1366 by 768.

**1. After a number that's typed without Enter, a drag or a click can take the wrong foothold.**

- Input: select foothold 2, and type 30 for Forward. Without Enter, drag the green target 20 pixels to the left, in least squares' view.
- Right: foothold 2 moves, to (5.7, 190), and the others stay. That's what it does if you press Enter first, and with one foothold the target follows without Enter too. README.md says that a number takes effect "when you start a drag", and that a drag "selects and moves".
- Seen: foothold 4 is selected, and moves from (0, 160) to (-24.3, 160), though it wasn't touched. That's saved. "Copy stride" ends with `41, -98, 48` in place of `50, -100, 50`, and says "They all land". A finger does the same at 1366 by 1024.
- With a click: select foothold 2, add a foothold, and type -30 for Forward. Without Enter, click the number 3 in least squares' view, and enter 170 for Down. Foothold 2 gets the 170, and foothold 3 stays at 190.
- With a length: type 60 for the hip's, and without Enter, drag foothold 2's ring. Foothold 4 moves.

**2. A foothold's number can hide a square, and then it can't be clicked, and dragging it bends the starting pose.**

- Input: enter the places (50, 160), (0, 160), (-50, 160) and (0, 140), each with Enter, and select foothold 3. In least squares' view, click the middle of the number 4. Then drag it 20 pixels to the left.
- Right: the click selects foothold 4, and the drag moves it. The number is all that can be seen there, and its tip says "Foothold 4". The same click works in the other view. README.md says that "a click in a side view selects", and gives only a pose's last square on the foothold before as a place where a drag bends instead.
- Seen: the click does nothing. The drag leaves foothold 4 where it was, and gives foothold 3 a starting pose of its own, 52, -110, 48, for both methods. That's saved. It's the same at 1920 by 1000. A number couldn't be clicked like this in 9 of 70 random strides of this shape.

### For the owner to decide

- **A decimal comma is dropped, with no notice.** In an English Chromium, type `0,5` for the tolerance on "An easy step". It becomes 5.0 mm, and `56, -44, 40`, which is 4.2 mm off, is copied with "These angles land". A length of `82,5` becomes 825 mm. The browser drops the comma, and the field does show the result.
- **On a phone, scrolling from a "Starts at" slider rewinds both methods.** The angle is put back, but "Landed" becomes "Reaching", and "Copy angles" gives the starting pose, `-10, -50, 30`, with a warning that it misses.
- **A click on the selected foothold that slips by one pixel moves it.** On "A stride", foothold 1 goes from 60 to 61.2 mm forward. The other footholds allow for such a slip.
- **The built page doesn't open from a file.** It says "Put it on a web server". Any static host will do, if that's what SPEC.md's "no server" means.
