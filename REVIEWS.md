# Reviews

## 2027-01-09, of 1be1a93

One small bug, in a message. No rule about horses, washes, plans or commissions was seen to break.

### Bugs

1. **At 60 stalls, the page promises timber that never comes.**
   - Input: in the day, enter 55550/44200 and Gallop for about 75 seconds, until there are 30 stalls
     to build. Enter 88880/88840, close *Plans*, and tap a chalk + in the painter's lane 5.
   - Right: a refusal that doesn't promise more, as a commission's doesn't. README.md says that
     timber stops at 60, and any day that's left to run gets there.
   - Seen: "You're out of timber. Shorten another lane, or finish a herd to earn more." The shops then
     won seven more rosettes, and there were still 0 stalls to build. *Help* also says "Every herd
     earns timber", and nothing on the page mentions the limit.

### For the owner to decide

- **One unreadable record loses all the others.** With a good win saved for Nursery, beside a Village
  fair entry of 49 washes, all six read "None yet", with no warning. The next finished attempt
  overwrote them, and Nursery's win was gone for good. It took editing the records by hand.
- **A trusted record needn't be possible.** A saved best of no washes by 88888/00000 is shown with a
  rosette. No attempt can beat it, and the page has no way to clear it.
- **A small phone on its side shows little of a commission.** At 568 by 320 the workshop is about 150
  pixels wide, and the notice pushes the saddlers, their bank and the parade out of the picture. At
  667 by 331 it cuts off the parade and part of that bank. 667 by 375 shows everything.
- **Toasts can cover the *Plan* field on an upright phone.** Open *Plans* in a new day at Gallop, and
  two toasts come together after 9 seconds. At 320 by 568 they hide *Close*, the field and *Build*,
  and a tap on *Build* builds nothing. At 390 by 780 they hide *Close* and the field's top edge. They
  can be dismissed, and go by themselves.
- **A double click on *Start* starts nothing,** since its second click lands on *Try again*.

### What was tried

- The proved rules, watched from outside through 100,000 beats of random plans, hurrying and herds.
  No overdue horse waited for more than four others, and the parade never for more than 71 beats.
- 1,800 random plans over the six commissions, which all ended. Eighteen more were typed into the
  page, whose Ledger agreed with the rules each time.
- Pasted plans with a newline, a tab, a no-break or zero-width space, wide digits, a sign and 100,000
  characters. Plans with too much timber or no stall, and a slider dragged past the timber.
- A win and then two losses, with the storage full and then freed, which kept the win. Losing the GPU
  and hiding the tab in mid-commission. 300 random clicks, keys and reloads.
- Commissions and the papers in windows from 320 by 568 to 1280 by 760.

All of the page's trials were in Chromium with a software GPU, and none on a real phone.
