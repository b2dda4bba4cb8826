# Runs of Dappled Horses

A toy workshop, drawn in the browser by WebGPU. Herds of wooden horses stream from the carver to a
painter, who hates washing his gun, and on to two saddlers, who need a tea break before a third
elaborate horse in a row. Before each shop is a bank of holding lanes, which shuffles the horses
into the order that the shop likes. The first bank makes long runs of one color. Elaborate tack
mostly goes with certain colors, so the second has to break those runs up again.

    stet run     # serves it at http://127.0.0.1:8080
    stet test    # checks the code and runs its tests

## What you can do

- **Build the banks.** Tap a chalk + to build a lane out to there. Drag a lane's brass knob to change
  its length, or tap it to take a stall down. *Plans* does the same with sliders. More lanes and
  longer ones mostly save washes, but a fifth lane can cost more: the fair and the nursery do worse
  in five lanes of eight than in four of six. A single lane saves none. A lane that's shortened
  keeps its horses until they leave.
- **Type a plan** into the field at the top of *Plans*, to build both banks at once (see below).
- **Earn timber.** Each shop earns a stall for each herd of 48, or three and a rosette if it meets
  the herd's goal, up to 60 stalls in all. From then on, a refusal to build says that's the most. A
  rosette makes that herd's next goal harder. The *Ledger* shows what each herd cost, beside the
  washes that it would have taken unsorted.
- **Follow the herds.** The bar shows the newest herd that each shop has begun, by stopping for or
  finishing one of its horses. Stragglers are still charged to their own herd, which gets its message
  and its row in the *Ledger* once it's finished.
- **Choose the next herd.** The rainbow wants many lanes. The restless circus falls overdue so soon
  that it does better in a few long ones, and the royal parade is hard on the saddlers.
- **Meddle.** Point at a horse to read its order, or tap it to make the front of its lane overdue.
  One that's dashing past can't be caught, and a tap goes to the floor behind it. *Plans* names each
  lane's front horse, and has a button to hurry it.
- **Watch.** The bunting records the runs. Every wash splashes the floor, where the apprentice mops
  and the cat treads. Scroll or pinch to zoom, and drag the floor to pan. Or Tab to the picture, and
  use +, − and the arrow keys.

The parade holds 40 horses. A shipped one trots on into a wagon at the end of the path, which only a
wide window shows.

In any window at least 320 wide, the first screen has the whole title and hint, in type of 12 pixels
or more, clear of the banks. If the board on the wall would be cut off or too small, it's shown as a
notice until you pan or zoom. On a small phone that covers the paint shelf and some of the bunting.
In a very short window it pushes the picture down, and the bar scrolls.

*Plans* opens beside the picture, or under it in an upright window. While it's open, the picture is
undimmed and shows both banks, however you had panned or zoomed, and your view comes back afterward.
On a phone it covers a commission's row of horses. A touch that scrolls its list changes no lane,
wherever it starts. A tap on a slider sets its length as the finger lifts, and a drag along one does
as it goes. Messages may cover the picture, but never *Plans*. Where there's no room for them all,
the older ones go off the top of the window.

**A double tap on a button that goes acts once.** When a tap or a click on any button takes it away,
moves it or covers it, then for half a second another tap or click within its old place does nothing.
It builds nothing, hurries no horse and works no other control. A slower second tap counts as a tap
of its own, and so does one outside that place. Quick taps on the picture each act, and so do those
on a button that stays where it is, and all keys. A press is judged as it comes down. So a drag that
starts in that place and time builds nothing either, though it can still pan or scroll. If the
browser gave the button a tap that just missed it, the place also takes in 12 pixels round that tap.

The day isn't saved, so a reload starts a new one, on the same seed. It opens paused if you've asked
for reduced motion.

## Typing a plan

A plan is written as the lengths of lanes 1 to 5, the painter's and then the saddlers', as in
33200/33000. That's five digits from 0 to 8, a slash, and five more. Blank space before and after it
is ignored, including a tab or a no-break space that was pasted with it.

- The *Plan* field shows the banks as they stand, and is refreshed whenever a lane's length changes.
  Closing *Plans* discards text that wasn't entered.
- Enter or *Build* gives both banks exactly those lengths at once, whatever they were before. That
  moves no horse and changes no horse's patience.
- A plan is built whole or not at all. It's refused if a commission has started, if it takes more
  stalls than there's timber for, or if it leaves a bank with no stall.
- Text that isn't a plan stays in the field, beside a message that gives the form. A refused plan
  stays too, beside the reason. The message goes when a plan is built or the field is refreshed.

## Commissions

A commission is a puzzle: 48 horses in a fixed order, tight timber, and an end. The same banks
always give the same result.

| Commission | Timber | Most washes | Most tea breaks |
|-|-|-|-|
| Snow and strays | 16 | 11 | 1 |
| Village fair | 14 | 10 | 1 |
| Royal parade | 32 | 6 | 0 |
| Restless circus | 22 | 14 | 0 |
| Rainbow | 28 | 13 | 0 |
| Nursery | 20 | 10 | 1 |

- **Choose** one from *Commissions*. That sets the day aside, and *Back to the day* resumes it as it
  stood, with its speed and its view. Leaving, or taking any commission, even the same one, drops an
  unfinished attempt unrecorded.
- **Plan** from 00100/00100, on a clean floor and with cherry in the gun. The bar shows the horses in
  the order that they'll be carved, and none comes until you start.
- **Start** it, at Walk if it was paused. Building and hurrying are then refused, with the reason,
  until *Try again* returns to planning with the same banks. It earns no timber, and its goals never
  tighten. A double click on *Start* or *Try again* does just what one click does.
- **It ends** when the last horse joins the parade. A win needs both goals, and only a win brings
  confetti or a rosette. The empty banks are then captioned with only their names. The *Ledger* lists
  this visit's finished attempts at the commission.
- **The best attempt** at each is saved in the browser. A win beats a loss, then fewer washes and tea
  breaks together are better, and then fewer stalls. A tie keeps the earlier. If the records can't be
  read or saved, play goes on without them. Saved records are trusted without being replayed, so one
  that was edited by hand to believable numbers counts as it stands.

## The marks

Each color has a mark of its own shape, so that runs can be read without telling hues apart:

| cherry | buttercup | fern | cornflower | plum | snow |
|-|-|-|-|-|-|
| heart | star | tree | moon | ball | cross |

The marks are always on. A horse wears that of its ordered color, whether it's bare, painted or
saddled, and no head or plume hides it. The pots on the painter's shelf bear them too, and *Help* has
the key.

## How a bank decides

An arriving horse joins its own kind, or else an empty lane, or else the color that comes soonest
before its own on the color wheel. Once a bank is two thirds full, it only admits a horse that
lengthens a run.

A front horse loses patience each time that another leaves, and is overdue when it has none left.
The most overdue horse goes first. Otherwise the shop gets what it wishes for, or failing that the
next color round the wheel. The painter wishes for the color in his gun. The saddlers wish for an
elaborate horse until they've done two, and then for a plain one. Their bank holds its horses back
until it's two thirds full or one is overdue, so that it has some to choose from.

In a commission the line has to empty. Once the last horse is on the drying track, the track needn't
be full to pass horses on. Once it has then emptied, the saddlers' bank stops holding back.

Patience doesn't grow with the lanes. More lanes put more horses in front, where they can fall
overdue and force a wash, so a bigger bank can do worse, and it earns timber just as a small one
does. That's part of the puzzle, and *Help* says so.

## The rules that it keeps

The line moves in steps called beats, of about half a second each at Walk. These rules are proved of
the game itself (`Workshop`), in the day or a commission and whatever the player does. That the page
shows it truly, and passes on what the player does, is only tested.

- **Horses leave each lane in the order they entered.** In a beat, a lane loses only its front
  horse, which goes to the shop, and gains only the horse at the gate, at its back. Building,
  hurrying and ordering a herd move none.
- **Each horse gets its ordered color.** None ever wears another, every horse past the painter wears
  its own, and every horse in the parade is saddled.
- **The painter's bank continues the current color** whenever a front horse matches and none is
  overdue.
- **Each bank picks the next horse as *How a bank decides* says, and gives the true reason.** A shop
  is left without a horse only if its bank is empty, or if the saddlers' bank is holding back, which
  it does only while more horses are to come.
- **No front horse is passed over for ever.** It loses patience each time, nothing gives that back,
  and once it's overdue at most four others leave its bank before it.
- **Every wash is counted.** The painter's count goes up by one whenever the gun changes color, and
  at no other time.
- **The saddlers stop for tea** just when a third elaborate horse comes in a row, and each stop is
  counted. That horse is the first of a new row.
- **The herds' washes and tea breaks add up to those two counts.** That includes unfinished herds,
  which the *Ledger* doesn't list yet, so its rows can add up to less.
- **No horse is lost, copied or swapped.** Each comes in once, and keeps its number and the color
  and tack that were ordered for it, until it's shipped off the far end of the parade.
- **The line never jams.** After the first beat, another horse joins the parade at least every 466
  beats, all day or until a started commission ends. That bound is loose: it rules out a standstill,
  but not a slow line.
- **There are never more stalls than timber,** and each bank always has at least one.
- **A plan is built whole or not at all.** It's built just when no commission has started, it fits
  the timber and each bank has a stall. Otherwise nothing changes, and the reason is a true one.
- **Entering a plan moves no horse, and changes no horse's patience.**
- **Typed banks play just as the same banks built by hand,** even in the middle of a day, so long as
  the line doesn't move while you build. Both ways change only the lanes' lengths.
- **A started commission ends,** whatever its banks, and has a result just when its own 48 horses,
  and no others, have all joined the parade. By the rules above each is then painted as ordered and
  saddled. That each commission has the intended horses, timber and goals is only tested.
- **The same commission with the same banks gives the same result.** It starts out exactly the same,
  however the banks were built, and the player can change nothing after *Start*. *Try again* keeps
  the banks. That neither chance nor the clock affects the run is only tested.
- **A commission earns no timber, and its goals never change.**

These are proved only of the part of the code that's named:

- **A win takes both goals** (`Attempt.is_win`), **and the best attempt is the one described above**
  (`Records.enter`). Recording an attempt takes no rosette away, and changes no other commission's
  best. That the page records each finished attempt once, with the right counts and lanes, and saves
  it, is only tested. If any saved record can't be read, all are ignored, and the next finished
  attempt overwrites them.
- **Text is a plan just when it has the form above, and each digit goes to its own lane**
  (`Plan.parse`). What counts as blank space around it is only tested.
- **Every wash throws seven splashes, in the color that was rinsed out,** and nothing else throws any
  (`World.step`). That they land on the floor and are drawn is only tested.
- **An arriving horse joins the lane that's described above,** among those with room (`Bank.admit`).
  When the bank lets it in is only tested.
- **A horse never joins a lane that has no stall for it** (`Lane`).
- **A wash or a tea is charged to the herd of the horse that caused it** (`Ledger.record`). Each
  herd's share over a whole game is only tested.
- **A shop moves on to a newer herd just when it first stops for or finishes one of its horses, and
  never goes back** (`Ledger.record`, `Ledger.open`). That the bar shows that herd, and that no herd
  is skipped, is only tested.
- **A shop's rosette lowers its goal by one for later herds of that kind,** though never below zero
  (`Ledger.record`). That's proved of herds that the carver has begun and the shop hasn't finished,
  and no other goal changes. What earns a rosette, and a new herd's goal, are only tested.
- **A horse's badge has the mark of its ordered color, and no two colors share a mark**
  (`horses.badge`, `marks.of`). That the marks differ in shape, and are drawn on the right horses, is
  only tested.
- **A horse isn't taken from the picture until it's past the wagon's door** (`Troop`). That the
  wagon then hides all of it, in the last frame that has it, is only tested.

The proofs don't rule out a crash or a hang. That there's none is only tested, and so are these:

- Each horse is reported as painted once and as saddled once. The pay, and the washes that a
  herd would have taken unsorted. A refusal offers more timber just when a herd would earn some.
- Nothing done in a commission changes the day. It comes back with the same text and the same picture,
  and plays on as a fresh page's does.
- What eleven plans cost, which shows that each commission can be won. When the drying track passes
  its last horses on.
- The list of commissions, the horses in the bar, the result, the ledger of attempts and the
  celebration. Records after a reload, from two tabs at once, and when they can't be read or saved.
- A double tap or click on a button changes no bank and hurries no horse, beyond what one tap does.
  That's tried on the buttons of the bar, the papers and a message, in four sizes of window. When the
  half second ends, and what still acts meanwhile. A double click on *Start* or *Try again* keeps the
  focus. None of that has been tried in Safari.
- What the *Plan* field holds, when it's refreshed, and its messages. That typing builds nothing and
  sets off no shortcut. It hasn't been tried with a phone's on-screen keyboard.
- With *Plans* open, new stalls show in a part of the picture that it doesn't cover, at 1280 by 760,
  390 by 780 and 844 by 390. That they're undimmed has only been checked by eye.
- No message covers *Plans*, and the newest is in view, in 49 sizes of window from 320 by 320 up.
- What some sizes of bank cost each herd, on one seed, and the score of two fixed games.
- No horse is seen to pass through another, a horse is at the bench while it's worked on, and a beat
  never waits long for one to get there.
- The mouse, the shortcuts, and taps, drags and pinches with fingers. Those are Chromium's simulated
  touches, and it hasn't been tried on a real phone.
- Scrolling *Plans* by finger changes no lane, even for a moment. Nor does a finger that lands on a
  list that's still moving, though a test can only move it by the wheel, and not by a flick.
- A tap acts on what was seen under it as it came down, and only the main button acts. The keyboard
  can do whatever a tap can to the banks.
- What's shown. Tests open the page with a GPU, and look in the picture for the horses, their coats
  and tack, the way they face, the stalls, the track, the splashes, the bunting, the people and the
  cat. They also read the signs, the bar and the ledger.
- The marks can be read by the key in a gray copy of the picture, at 1280 by 760, at noon and at
  midnight, and behind a lane of plumes.
- The title and the hint fit 140 sizes of window, in the fonts that the tests' Chromium has. The path
  and the bunting's cord each end at something.

It has only been run on Chromium's software GPU, so its frame rate on a real one hasn't been measured.

## The code

It's all in site/src.

- rules/ is the workshop in whole numbers, a beat at a time. Start with bank.stet and line.stet.
  promises.stet has the rules that the line and the workshop both claim. commission.stet, attempt.stet
  and records.stet have the commissions, and how they're judged.
- world/ turns the beats into motion, and art/ draws that. There are no images, since shaders cut
  every shape out of a quad.
- app.stet is the page, session.stet its state and hand.stet the pointer. signs.stet, bar.stet and
  desk.stet have its text and controls, with brief.stet and commissions.stet for a commission's.
  plan_field.stet is the field that takes a typed plan, and slider.stet a lane's slider.
  old_places.stet ignores the second half of a double tap.

saved/, at the project's top, records the layout of the saved attempts.

The page uses Stet's look, dialog, toasts, tooltips, shortcuts, icons, data_table and gestures. It
leaves extra/zoomable, which enlarges a finished picture, since this one is drawn afresh at each
zoom. It leaves the tabs too, since each paper opens by itself from the bar. *Plans* is a plain
dialog and not a `Sheet`, which keeps to the edge that it's given, or extra/panes, since it has no
divider to drag.
