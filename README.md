# Runs of Dappled Horses

A toy workshop, drawn in the browser by WebGPU. Herds of wooden horses stream from the carver to a
painter, who hates washing his gun, and on to two saddlers, who need a tea break before a third
elaborate horse in a row. Before each shop is a bank of holding lanes, which shuffles the horses
into the order that the shop likes. The first bank makes long runs of one color. Elaborate tack
mostly goes with certain colors, so the second has to break those runs up again.

    stet run     # serves it at http://127.0.0.1:8080
    stet test    # checks the code and runs its tests

## What you can do

- **Build the banks.** Tap a chalk + to build a lane out to there. Drag a lane's brass knob to change
  its length, or tap it to take a stall down. *Plans* does the same with sliders. More lanes and
  longer ones mostly save washes, up to about four lanes of six. Past that they can cost more, as
  five lanes of eight do for the fair and the nursery. A single lane saves none.
- **Earn timber.** Each shop earns a stall for each herd of 48, or three and a rosette if it meets
  the herd's goal, up to 60 stalls in all. A rosette makes that herd's next goal harder. The *Ledger*
  shows what each herd cost, beside the washes that it would have taken unsorted.
- **Choose the next herd.** The rainbow wants many lanes. The restless circus falls overdue so soon
  that it does better in a few long ones, and the royal parade is hard on the saddlers.
- **Meddle.** Point at a horse to read its order, or tap it to make the front of its lane overdue.
- **Watch.** The bunting records the runs. Every wash splashes the floor, where the apprentice mops
  and the cat treads. Scroll or pinch to zoom, and drag the floor to pan.

Nothing is saved, so a reload starts a new day. It opens paused if you've asked for reduced motion.

## How a bank decides

An arriving horse joins its own kind, or else an empty lane, or else the color that comes soonest
before its own on the color wheel. Once a bank is two thirds full, it only admits a horse that
lengthens a run.

A front horse loses patience each time that another leaves, and is overdue when it has none left.
The most overdue horse goes first. Otherwise the shop gets what it wishes for, or failing that the
next color round the wheel. The painter wishes for the color in his gun. The saddlers wish for an
elaborate horse until they've done two, and then for a plain one. Their bank holds its horses back
until it's two thirds full or one is overdue, so that it has some to choose from.

## The rules that it keeps

These are proved, of the code in site/src/rules:

- **Horses leave each lane in the order they entered.** A bank adds a horse only at the back of a
  lane that has room, and takes one only from a front. Building and hurrying move none.
- **Each horse gets its ordered color.** None ever wears another, every horse past the painter wears
  its own, and every horse in the parade is saddled.
- **The painter's bank continues the current color** whenever a front horse matches and none is
  overdue. If any is overdue, the horse that a bank lets go is an overdue one.
- **No front horse is passed over for ever.** It loses patience each time, and once it's overdue at
  most four others leave before it.
- **Every wash is counted.** The painter's count goes up by one whenever the gun changes color, and
  at no other time.
- **The saddlers stop for tea** just when a third elaborate horse comes in a row, and each stop is
  counted.
- **As many horses have come in as are on the line or have been shipped.**
- **There are never more stalls than timber,** and each bank always has at least one.

These are only tested:

- The line never jams, and each particular horse is finished exactly once, however the banks are
  rebuilt on the way.
- The choice of lane and of the next color, and what some sizes of bank cost each herd, on one seed.
- The ledger's share of the washes and teas for each herd, the rosettes and the pay.
- Every change of color splashes the floor. No horse is seen to pass through another, and a horse is
  at the bench while it's worked on.
- What's shown. Tests open the page with a GPU, and look in the picture for the horses, their coats
  and tack, the stalls, the splashes, the bunting, the people and the cat. They also read the signs,
  the bar and the ledger.

It has only been run on Chromium's software GPU, so its frame rate on a real one hasn't been measured.

## The code

It's all in site/src.

- rules/ is the workshop in whole numbers, a beat at a time. Start with bank.stet and line.stet.
- world/ turns the beats into motion, and art/ draws that. There are no images, since shaders cut
  every shape out of a quad.
- app.stet is the page, session.stet its state and hand.stet the pointer. signs.stet, bar.stet and
  desk.stet have its text and controls.

The page uses Stet's look, dialog, toasts, tooltips, shortcuts, icons, data_table and gestures. It
leaves extra/zoomable, which enlarges a finished picture, since this one is drawn afresh at each
zoom. It leaves the tabs too, since each paper opens by itself from the bar.
