# Reviews

## 2027-01-09, of 1be1a93

One small bug, in a message. No rule about horses, washes, plans or commissions was seen to break.

### Bugs

1. **At 60 stalls, the page promises timber that never comes.**
   - Input: in the day, enter 55550/44200 and Gallop for about 75 seconds, until there are 30 stalls
     to build. Enter 88880/88840, close *Plans*, and tap a chalk + in the painter's lane 5.
   - Right: a refusal that doesn't promise more, as a commission's doesn't. README.md says that
     timber stops at 60, and any day that's left to run gets there.
   - Seen: "You're out of timber. Shorten another lane, or finish a herd to earn more." The shops then
     won seven more rosettes, and there were still 0 stalls to build. *Help* also says "Every herd
     earns timber", and nothing on the page mentions the limit.

### For the owner to decide

- **One unreadable record loses all the others.** With a good win saved for Nursery, beside a Village
  fair entry of 49 washes, all six read "None yet", with no warning. The next finished attempt
  overwrote them, and Nursery's win was gone for good. It took editing the records by hand.
- **A trusted record needn't be possible.** A saved best of no washes by 88888/00000 is shown with a
  rosette. No attempt can beat it, and the page has no way to clear it.
- **A small phone on its side shows little of a commission.** At 568 by 320 the workshop is about 150
  pixels wide, and the notice pushes the saddlers, their bank and the parade out of the picture. At
  667 by 331 it cuts off the parade and part of that bank. 667 by 375 shows everything.
- **Toasts can cover the *Plan* field on an upright phone.** Open *Plans* in a new day at Gallop, and
  two toasts come together after 9 seconds. At 320 by 568 they hide *Close*, the field and *Build*,
  and a tap on *Build* builds nothing. At 390 by 780 they hide *Close* and the field's top edge. They
  can be dismissed, and go by themselves.
- **A double click on *Start* starts nothing,** since its second click lands on *Try again*.

### What was tried

- The proved rules, watched from outside through 100,000 beats of random plans, hurrying and herds.
  No overdue horse waited for more than four others, and the parade never for more than 71 beats.
- 1,800 random plans over the six commissions, which all ended. Eighteen more were typed into the
  page, whose Ledger agreed with the rules each time.
- Pasted plans with a newline, a tab, a no-break or zero-width space, wide digits, a sign and 100,000
  characters. Plans with too much timber or no stall, and a slider dragged past the timber.
- A win and then two losses, with the storage full and then freed, which kept the win. Losing the GPU
  and hiding the tab in mid-commission. 300 random clicks, keys and reloads.
- Commissions and the papers in windows from 320 by 568 to 1280 by 760.

All of the page's trials were in Chromium with a software GPU, and none on a real phone.

## 2027-01-09, of 9b39699

One new bug, on a touch screen. The code is as it was at the last review, whose findings all stand.
This one looked at real gestures, the shortcuts, long days and big banks.

### Bugs

1. **Scrolling *Plans* with a finger rebuilds a lane.**
   - Input: at 390 by 780 with touch, take Village fair, open *Plans* and enter 22220/33000. Put a
     finger on the left end of the slider for the painter's lane 2, and swipe straight up by 100
     pixels, as one would to reach the saddlers' lanes.
   - Right: the list scrolls, and the banks are still 22220/33000, which wins with 9 washes. Only
     three of the ten lanes fit, so a phone has to scroll, and the player asked to build nothing. In
     the picture, a finger that's dragged from a chalk mark pans and doesn't build.
   - Seen: the list scrolled, and the banks became 20220/33000, with no message and with that slider
     now out of view. Started, it lost with 15 washes. The day is the same: a swipe from the right
     end of lane 1's slider turned 04440/03300 into 74440/03300. Sliders cover a quarter of the list.
   - In a test, after `tab = open_workshop(390, 780)` and `tab.tap("Plans")`, use `finger_down` on
     "Painter’s bank, lane 3" at 8, 12, `finger_move` to 8, -90, and `finger_up`. The field then reads
     04040/03300.

### For the owner to decide

- **The bar stays on an old herd while the shop works on the next.** Open the page paused, enter
  44444/44400 and Walk. From 38 to 68 seconds the slate goes from 18 washes to 25, but the bar, on
  Nursery, goes only from 10 to 11. The Restless circus then appears with 9 of its 14 washes already
  spent. Bigger banks make it worse: run without the page at 88880/88840, the saddlers finished 172
  later horses before the herd that the bar would show. So a herd can win or miss its rosette without
  ever being in the bar. No count was seen to be wrong.
- **The shortcuts stop after a herd is chosen.** Pick one from *Next herd* with the mouse, and 1, 3,
  B, C, L and ? do nothing until the focus is moved, as by a click on the floor.
- **The speed can't be changed while a paper is open,** by button or by key. The day runs on beside
  *Plans*, so pausing it means closing *Plans*, which discards a half-typed plan.
- **With *Plans* open, the board still says "Tap a + to build a lane".** The picture is undimmed, but
  a click on a + only closes *Plans*.
- **A keyboard that shrinks the window can leave the *Plan* field two characters wide.** When 360 by
  640 becomes 360 by 330, *Plans* moves to the side and the field is 38 pixels across. That was done
  by resizing the window, and a phone whose keyboard lies over the page wouldn't do it.

### What was tried

- The built site in Chromium on its real clock: sliders, selected text and a knob dragged out of
  their areas, double clicks on *Plans* and on each *Take*, and swipes from nine points of the sliders.
- A day of 686 herds, or about 16 hours at Walk, with its frames hurried and not drawn. Frames got no
  slower, and the heap grew only from 4.9 to 5.5 MB.
- The *Ledger* sorted while herds were added, and scrolled to its first herd on a desktop and a phone.
- "Washes if unsorted" against what a single lane really costs, for 40 herds of each kind. They agreed.
- 24 runs of commissions with lopsided banks, at 10 and 60 frames a second. No horse passed through
  another.
- Forced colors, a default font of 24 pixels, and windows from 1 by 1 to 5120 by 1440 at double density.

All of it was in Chromium, with a software GPU and simulated touches, and none on a real phone.
