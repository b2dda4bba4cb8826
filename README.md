# Runs of Dappled Horses

This is a game about sorting, set in a toy workshop. Wooden horses stream from a carver to a painter,
and on to two saddlers. The painter hates washing his spray gun, so he wants long runs of one color.
The saddlers tire of elaborate tack, which mostly goes with certain colors, so they want those runs
broken up again.

You build a bank of holding lanes in front of each shop, and the bank shuffles the horses into an
order that the shop likes. The aim is to have few washes and few tea breaks, with the little timber
that you have. You can play through an endless *day*, or take a *commission*, which is a puzzle with
48 horses and an end.

## Running it

You need the Stet toolchain, and a browser that has WebGPU.

    stet run      # serves the game at http://127.0.0.1:8080
    stet test     # runs the tests, which take 20 to 30 minutes, most of them in Chromium
    stet prove    # proves the claims

## A first game

1. Press *Commissions*, and take Village fair. The bar under the picture shows the horses to come.
2. Press *Plans*, type `22220/33000` into the *Plan* field, and press Enter. That gives the painter
   four lanes of two stalls, and the saddlers two lanes of three.
3. Close *Plans* and press *Start*. If you'd rather not wait, press *Gallop*.

The commission is won, with 9 washes and no tea breaks. Press *Try again* to try other banks, or
*Back to the day* to leave.

## The controls

- **To build,** tap a chalk + and the lane grows out to there. Drag a lane's brass knob to change its
  length, or tap the knob to take a stall down. *Plans* does the same with sliders, and its *Plan*
  field builds both banks at once.
- **To hurry a lane,** tap one of its horses, or press its *Hurry* button in *Plans*. That makes its
  front horse overdue.
- **To read a horse's order,** point at it. *Plans* also names each lane's front horse.
- **To look around,** scroll or pinch to zoom, and drag the floor to pan. Or Tab to the picture, and
  use +, − and the arrow keys.
- **To set the speed,** press *Pause*, *Walk*, *Trot* or *Gallop*, or the key P, 1, 2 or 3.
- **To open a paper,** press *Commissions*, *Plans*, *Ledger* or *Help*, or the key C, B, L or ?.

## The main rules

### The line

    carver → painter's bank → painter → drying track → saddlers' bank → saddlers → parade

The line moves in steps called beats, of about half a second each at Walk. Each horse is made to an
order, which gives its color and says whether its tack is plain or elaborate. An elaborate horse has
a plume.

The painter gives each horse its ordered color. He washes his gun whenever the color changes, and
every wash is counted. The saddlers stop for tea when a third elaborate horse comes in a row. Each
stop is counted, and that horse is the first of a new row.

### Building

A bank has five lanes, and a lane has up to eight stalls, each of which holds one horse. Timber is
measured in stalls, and a stall that's taken down goes back on the pile. There are never more stalls
than timber, and each bank keeps at least one. Building moves no horse and changes no horse's
patience, so a lane that's shortened keeps its horses until they leave.

### How a bank decides

The painter's bank sorts by color, and the saddlers' by tack. Horses leave each lane in the order
they entered it.

An arriving horse needs a lane with a free stall. Among those, it joins its own kind, or else an
empty lane, or else the color that comes soonest before its own on the color wheel. Once a bank is
two thirds full, it only admits a horse that lengthens a run.

A front horse loses patience each time that another leaves its bank, and is *overdue* when it has
none left. The most overdue horse goes first. Otherwise the shop gets what it wishes for, or failing
that the next color round the wheel. The painter wishes for the color in his gun. The saddlers wish
for an elaborate horse until they've done two, and then for a plain one. Their bank holds its horses
back until it's two thirds full or one is overdue, so that it has some to choose from.

A single lane saves no washes. More lanes and longer ones mostly do, but patience doesn't grow with
them. More lanes put more horses in front, where they can fall overdue and force a wash. So the fair
and the nursery do worse in five lanes of eight than in four of six. That's part of the puzzle, and
*Help* says so.

### The day

The game opens on the day, in which herds of 48 horses come one after another. *Next herd* chooses
which kind comes next. The rainbow wants many lanes. The restless circus falls overdue so soon that
it does better in a few long ones, and the royal parade is hard on the saddlers.

Each shop earns a stall for each herd that it finishes, whatever the size of its bank. If it meets
the herd's goal, it earns three stalls instead, and a rosette. A rosette lowers that shop's goal by
one for later herds of the same kind, though never below zero. Timber stops at 60 stalls in all, and
from then on a refusal to build says that's the most.

The *Ledger* shows what each finished herd cost, beside the washes that it would have taken unsorted.

### Commissions

A commission has 48 horses in a fixed order, tight timber and a goal for each shop. The same banks
always give the same result. It earns no timber, and its goals never change.

| Commission | Timber | Most washes | Most tea breaks |
|-|-|-|-|
| Snow and strays | 16 | 11 | 1 |
| Village fair | 14 | 10 | 1 |
| Royal parade | 32 | 6 | 0 |
| Restless circus | 22 | 14 | 0 |
| Rainbow | 28 | 13 | 0 |
| Nursery | 20 | 10 | 1 |

1. **Take one** from *Commissions*. That sets the day aside, and *Back to the day* resumes it as it
   stood, with its speed and its view.
2. **Plan it.** The banks begin as 00100/00100, on a clean floor and with cherry in the gun. The bar
   shows the horses in the order that they'll be carved, and none comes until you start.
3. **Start it.** It runs at Walk if the game was paused. Building and hurrying are then refused, with
   the reason, until *Try again* returns to planning with the same banks.
4. **It ends** when its last horse joins the parade. A win needs both goals, and only a win brings
   confetti or a rosette.

The *Ledger* lists this visit's finished attempts at the commission, with the latest first. The best
attempt at each commission is saved in the browser. A win beats a loss, then fewer washes and tea
breaks together are better, and then fewer stalls. A tie keeps the earlier attempt.

## The fine points

### Typing a plan

A plan gives the lengths of lanes 1 to 5, the painter's and then the saddlers'. It's written as five
digits from 0 to 8, a slash, and five more. Blank space before and after it is ignored, including a
tab or a no-break space that was pasted with it.

Enter or *Build* gives both banks exactly those lengths at once, whatever they were before. Until
then, typing builds nothing and sets off no shortcut. A plan is built whole or not at all. It's
refused if a commission has started, if it takes more stalls than there's timber for, or if it leaves
a bank with no stall.

The *Plan* field shows the banks as they stand, and is refreshed whenever a lane's length changes.
Text that isn't a plan stays in the field, beside a message that gives the form. A refused plan stays
too, beside the reason. The message goes when a plan is built or the field is refreshed. Closing
*Plans* discards text that wasn't entered.

### Herds that mingle

Herds mingle in the banks. The bar shows the newest herd that each shop has begun, by stopping for or
finishing one of its horses, and never goes back to an older one. A wash or a tea break is charged to
the herd of the horse that caused it, even if that's a straggler. A herd gets its message and its row
in the *Ledger* once it's finished, so the rows can add up to less than the shops' counts.

A rosette also lowers the goal of a later herd of its kind that's already on the line, unless that
shop has finished it.

### The end of a commission

In a commission the line has to empty. Once the last horse is on the drying track, the track needn't
be full to pass horses on. Once it has then emptied, the saddlers' bank stops holding back. At the
end, the empty banks are captioned with only their names.

Leaving a commission, or taking any commission, even the same one, drops an unfinished attempt
without recording it.

### What's saved

The day isn't saved, so a reload starts a new one, on the same seed. It opens paused if you've asked
for reduced motion. If the best attempts can't be read or saved, play goes on without them.

### The picture

Each color has a mark of its own shape, so that runs can be read without telling hues apart. These
are in the order of the color wheel.

| cherry | buttercup | fern | cornflower | plum | snow |
|-|-|-|-|-|-|
| heart | star | tree | moon | ball | cross |

The marks are always on. A horse wears that of its ordered color, whether it's bare, painted or
saddled, and no head or plume hides it. The pots on the painter's shelf bear them too, and *Help* has
the key.

The bunting records the runs. Every wash throws seven splashes on the floor, in the color that was
rinsed out, and there the apprentice mops and the cat treads. The parade holds 40 horses. The one at
its far end is then shipped, and trots on into a wagon at the end of the path, which only a wide
window shows.

### Windows of different sizes

In any window at least 320 pixels wide, the first screen has the whole title and hint, in type of 12
pixels or more, clear of the banks. If the board on the wall would be cut off or too small, it's
shown as a notice until you pan or zoom. On a small phone that covers the paint shelf and some of the
bunting. In a very short window it pushes the picture down, and the bar scrolls.

*Plans* opens beside the picture, or under it in an upright or square window. On a phone it covers a
commission's row of horses. While it's open, the picture is undimmed and shows both banks, however
you had panned or zoomed, and your view comes back afterward. Messages may cover the picture, but
never *Plans*. Where there's no room for them all, the older ones go off the top of the window.

### Taps and drags

A tap acts on what was seen under it as it came down, and only a mouse's main button acts. A horse
that's dashing past can't be caught, and the tap goes to the floor behind it. The keyboard can do
whatever a tap can to the banks.

In *Plans*, a touch that scrolls the list changes no lane, wherever it starts. A tap on a slider sets
its length as the finger lifts, and a drag along one sets it as it goes.

A double tap on a button that goes acts once. When a tap or a click on any button takes it away,
moves it or covers it, then for half a second another tap or click within its old place does nothing.
It builds nothing, hurries no horse and works no other control. So a double click on *Start* or *Try
again* does just what one click does, and the button keeps the focus.

- A slower second tap counts as a tap of its own, and so does one outside that place.
- Quick taps on the picture each act, and so do those on a button that stays where it is, and all
  keys.
- A press is judged as it comes down. So a drag that starts in that place and time builds nothing
  either, though it can still pan or scroll.
- If the browser gave the button a tap that just missed it, the place also takes in 12 pixels round
  that tap.

## Known limits

- At 568 by 320 or 667 by 331, a commission's picture is small and partly cut off.
- At 360 by 330, the *Plan* field is about two characters wide. A phone's keyboard could shrink the
  window to that.
- The shortcuts do nothing while *Next herd* has the focus.
- The speed can't be changed while a paper is open. So pausing means closing *Plans*, which discards
  a half-typed plan.
- A tap outside a paper closes it, and isn't on a button, so the second half of a double tap there
  acts on the picture and may build.
- With *Plans* open, the board still says to tap a +, but a tap there only closes *Plans*.
- If any saved record can't be read, all are ignored without a warning, and the next finished attempt
  overwrites them.
- Saved records are trusted without being replayed. One that was edited by hand to believable numbers
  counts as it stands, even if no attempt can beat it, and the page has no way to clear it.
- The game has only been run in Chromium, with a software GPU and simulated touches. It hasn't been
  tried in Safari, on a real phone or with an on-screen keyboard, and its frame rate on a real GPU
  hasn't been measured.

## What is proved

The proofs don't rule out a crash or a hang. These are proved of the game itself (`Workshop`), in the
day or a commission, whatever the player does.

- **Lanes keep their order.** In a beat, a lane loses only its front horse, which goes to the shop,
  and gains only the horse at the gate, at its back. Building, hurrying and ordering a herd move none.
- **No horse wears a wrong color.** Every horse past the painter wears its own, and every horse in
  the parade is saddled.
- **No horse is lost, copied or swapped.** Each comes in once, and keeps its number and its order
  until it's shipped.
- **Each bank picks the next horse as *How a bank decides* says, and gives the true reason.** So the
  painter's bank continues the current color whenever a front horse matches and none is overdue. A
  shop is left without a horse only if its bank is empty, or if the saddlers' bank is holding back,
  which it does only while more horses are to come.
- **No front horse is passed over for ever.** Nothing gives its patience back, and once it's overdue
  at most four others leave its bank before it.
- **Washes and tea breaks happen just when *The line* says,** and each adds one to its shop's count,
  which changes at no other time. The herds' shares add up to those two counts.
- **The line never jams.** After the first beat, another horse joins the parade at least every 466
  beats, all day or until a started commission ends. That bound is loose: it rules out a standstill,
  but not a slow line.
- **Building never overspends the timber or takes a bank's last stall,** and changes nothing but the
  lanes' lengths. So typed banks play just as the same banks built by hand, even in the middle of a
  day, so long as the line doesn't move while you build.
- **A plan is refused just when *Typing a plan* says.** Then nothing changes, and the reason is a
  true one. Otherwise the whole of it is built.
- **A started commission ends,** whatever its banks. It has a result just when its own 48 horses, and
  no others, have all joined the parade. Its timber and its goals never change.
- **A commission's result depends only on its banks.** It starts out exactly the same, however they
  were built, and the player can change nothing after *Start*. *Try again* keeps them.

These are proved only of the part of the code that's named.

- **A win, and the best attempt, are as *Commissions* says** (`Attempt.is_win`, `Records.enter`).
  Recording an attempt takes no rosette away, and changes no other commission's best. That the page
  records each finished attempt once, with the right counts and lanes, and saves it, is only tested.
- **Text is a plan just when it has a plan's form, and each digit goes to its own lane**
  (`Plan.parse`). What counts as blank space around it, and how a plan is written out, are only
  tested.
- **An arriving horse joins the right lane** (`Bank.admit`), **and never one that has no stall for
  it** (`Lane`). When the bank lets it in is only tested.
- **Each wash and tea break is charged to the right herd** (`Ledger.record`). Each herd's share over
  a whole game is only tested.
- **A shop moves on to a newer herd just when *Herds that mingle* says** (`Ledger.record`,
  `Ledger.open`). That the bar shows that herd, and that no herd is skipped, is only tested.
- **A rosette lowers the goals of later herds that are already on the line, and no other goal
  changes** (`Ledger.record`). What earns a rosette, and a new herd's goal, are only tested.
- **Each wash throws its splashes, in the right number and color, and nothing else throws any**
  (`World.step`). That they land on the floor and are drawn is only tested.
- **A horse's badge has the mark of its ordered color, and no two colors share a mark**
  (`horses.badge`, `marks.of`). That the marks differ in shape, and are drawn on the right horses, is
  only tested.
- **A horse isn't taken from the picture until it's past the wagon's door** (`Troop`). That the wagon
  then hides all of it, in the last frame that has it, is only tested.

## What is only tested

That the game doesn't crash or hang is only tested. So is all that the page shows, and that it passes
on what the player does.

- **The day.** Tests check that each horse is reported as painted once and as saddled once, what
  each herd pays, and the washes that it would have taken unsorted. They check that a refusal offers
  more timber just when a herd would earn some. They also compare what some sizes of bank cost each
  herd, on one seed, and check the scores of two fixed games.
- **Commissions.** Tests check that each has the intended horses, timber and goals, and that neither
  chance nor the clock affects a run. They check what more than a dozen plans cost, which shows that
  each commission can be won, and when the drying track passes its last horses on. After a commission,
  the day has to come back with the same text and picture, and play on as a fresh page's does.
- **Records.** Tests read them after a reload, write them from two tabs at once, and play on when
  they can't be read or saved.
- **The page's text.** Tests read back the signs, the bar, the list of commissions, a commission's
  horses and its result, and both forms of the *Ledger*. They check what the *Plan* field holds, when
  it's refreshed, and its messages.
- **The picture.** Tests open the page with a GPU, and look for the horses, their coats and tack, the
  way they face, the stalls, the track, the splashes, the bunting, the people, the cat and a win's
  celebration. They read the marks by the key in a gray copy of the picture, at 1280 by 760, at noon
  and at midnight, and behind a lane of plumes. The path and the bunting's cord each have to end at
  something.
- **Motion.** Tests check that no horse is seen to pass through another, that a horse is at the bench
  while it's worked on, and that a beat never waits long for one to get there.
- **Windows.** The title and the hint are tried in 140 sizes of window, in the fonts that the tests'
  Chromium has. Messages are tried beside *Plans* in 49 sizes, from 320 by 320 up, where the newest
  has to be in view. New stalls have to show clear of *Plans* at 1280 by 760, 390 by 780 and 844 by
  390. That they're undimmed has only been checked by eye.
- **The controls.** Tests use the mouse and the shortcuts, and tap, drag and pinch with fingers. They
  check that scrolling *Plans* changes no lane even for a moment, and nor does a finger that lands on
  a list that's still moving. A test can only set the list moving by the wheel, and not by a flick.
- **Double taps.** These are tried on the buttons of the bar, the papers and a message, in four sizes
  of window. Tests also check when the half second ends, and which taps and keys still act meanwhile.

## Where things are

The code is in site/src. A file's tests are beside it, in a .tests file of the same name, and so are
its styles, in a .css file. The styles of the page as a whole are in site/style.css.

- **rules/ is the game in whole numbers,** a beat at a time. Start with bank.stet, which picks the
  horses, and line.stet, which moves them. workshop.stet is the whole game, ledger.stet keeps what
  each herd cost, and promises.stet has the rules that the line and the workshop both claim.
  plan.stet defines a plan, and reads and writes it. commission.stet lists the commissions,
  attempt.stet judges an attempt, and records.stet keeps the best.
- **world/ turns the beats into motion,** starting from world.stet. easing.stet smooths that motion.
- **art/ draws the world,** starting from picture.stet. There are no images, since shaders cut every
  shape out of a quad. variety.stet makes the planks, dapples and splashes differ.
- **app.stet is the page,** and session.stet its state. hand.stet handles the pointer, keys.stet the
  shortcuts and camera.stet the view. old_places.stet ignores the second half of a double tap.
- **signs.stet lays text over the picture, and bar.stet draws the bar,** with brief.stet for the part
  that a commission adds. words.stet has wording that they share with the papers, and roundel.stet
  draws the marks.
- **desk.stet opens each paper in a dialog.** The papers are commissions.stet, plans.stet,
  ledger_paper.stet and help.stet. *Plans* uses plan_field.stet and slider.stet, and plans.css lays
  out the whole page while it's open.

The page's tests share the helpers in viewing.tests, and the rules' tests those in
rules/helpers.tests. At the project's top, saved/ records the layout of the saved attempts, and
proofs/ keeps the proofs that were slow to find. Stet writes both.

The page uses Stet's look, dialog, toasts, tooltips, shortcuts, icons, data_table and gestures. It
leaves extra/zoomable, which enlarges a finished picture, since this one is drawn afresh at each
zoom. It leaves the tabs too, since each paper opens by itself from the bar. *Plans* is a plain
dialog and not a `Sheet`, which keeps to the edge that it's given, or extra/panes, since it has no
divider to drag.
