# Rafts of Barges

Rafts of Barges is a small game for people who like to watch a river at work. It runs in a browser, and
WebGPU draws it. Nine grain docks on a branching river load barges for each other, and towboats lash
those into rafts. At a small lock or a silted bend a raft is cut up, tugs pass its sections through in
turns, and it's rebuilt on the far side.

You draw the towboats' runs, and spend the tolls that they earn on larger locks and bends. With good runs
and large locks, the waiting fleets shrink by a third by the end of the second Spring.

## Running it

You need Stet, and a browser that has WebGPU. The page's tests need Chromium too.

```sh
stet run                          # serves the page at http://127.0.0.1:8080
stet prove                        # proves the claims
stet test site/src/company        # runs the tests of one folder, or of one file
stet test                         # runs all of the tests
stet test --thorough --scripts    # runs them with more inputs, as .ci/run does
```

On four cores, the first proof takes two or three minutes. All of the tests take about 20 minutes, with or
without `--thorough`, and have taken over 30 on a slow day. Most of that is spent playing the page in
Chromium. The tests of company/ or traffic/ take under a minute. Stet skips whatever hasn't changed since it
last passed.

## A first game

1. Run `stet run`, and open http://127.0.0.1:8080 in a window of about 1280×800. Seven towboats are
   already at work, and you start with 230 tolls. Press **Pause** in the top bar.
2. Find Cornflower, the blue dock at the top. Its sign ends in "no run". Drag from that sign to
   Marigold's, on its left. A message says "Hattie now runs between Cornflower and Marigold.", and her
   name joins the others below the map.
3. Press the sign of Quarry Lock, just below those docks, which says "2×3 ▲ 20". It now says "3×3 ▲ 30",
   since the lock takes three barges abreast and its next size costs 30. You have 20 tolls fewer, and the
   top bar offers "Undo Quarry Lock 20 tolls".
4. Press **Hattie** below the map, to ride along. The map closes in on her, and the line below it says
   "Hattie is waiting to tie up at Cornflower."
5. Press **1×**. She gathers a raft and sets out, and the line says "Hattie is pushing 30 barges toward
   Marigold." Press her name again to see the whole map.

## The rules

A **proved** rule holds whatever you do, and however long the river runs. It's proved of the river's own
records, and "What the proofs leave out" says where that stops. A rule that's **only tested** has held in
the cases that the tests try. The words that open a section describe the game, and aren't proved.

Times are the river's, which stops in a pause and goes three times as fast at 3×. Those of messages, and
of what happens in a pause, go by your own clock.

### Barges and rafts

A barge wears the color of the dock that it's bound for. It comes into being in the shed where it's
loaded, and ends in the shed where it's delivered. A raft has up to 30 barges.

These are proved:
- **Every barge is in exactly one place:** moored at one dock, or lashed in one raft. None is lost.
- **A barge goes only where its tow does.** It's picked up where the tow is, and dropped at the stop that
  was chosen for it, or at its own dock if that comes first. At its own dock it's delivered, and at any
  other it's moored.
- **A barge is never carried past its dock.**
- **A barge is dropped only from an outside edge** of its raft, and no other has to move for it.
- **Those that leave soonest are outside.** No barge with a neighbor on all four sides has an earlier
  stop than one with an open side.
- **A raft is a rectangle** whose gaps come to less than one row, since not every count of barges fills
  one. No two barges share a spot in it.
- **A dock has ten moorings for each other dock,** and never has more barges than that waiting for it,
  counting those that are on their way there to change boats. So it stops loading for one whose moorings
  are full.

It's only tested that barges find their way by changing boats where runs meet.

### Towboats and runs

You have 14 towboats. A boat goes to and fro between the two docks of her run, and calls at each dock on
the way. A new boat, or one that has turned, lies at anchor by the dock until her lane is clear. One that
you retire delivers her raft, and is then spare.

These are proved:
- **A new run never takes a boat that's at work.** It's refused only if no boat is spare, or no route is
  found between its ends.
- **No two boats are given the same spot to anchor in** at a dock.

These are only tested:
- There's a route between any two docks.
- Under random orders, no two tows share a lane or a narrow channel, even while turning, and every boat
  gets to the end of her run. That's also tried as a Drought comes and goes.

### Taking turns

Of the boats whose way is clear, the one that has waited longest goes first. That's so at every fork,
lock, bend and dock, and at anchor. A wait counts from when the boat stopped there, or finished loading.
Tows take a sharp turn at a fork one at a time.

After ten seconds, a tow's turn is kept for her. As soon as the water that she's bound for is free, nobody
who came later may take it, or start through the fork across her path. She goes when those already under
way are through. Until that water is free she holds up only the tows behind her, and others go on using
the fork, so taking turns can't jam the river.

None of that is proved. These are only tested:
- With all 14 boats out, and many on the same runs, no latecomer takes the water that a boat has waited
  ten seconds for. A turn can take several minutes to come if they're queuing for small locks, but none
  waits for ten.
- With four to seven boats between Cornflower and Marigold, none waits over three minutes in the first hour.
- A sign counts the tows that are held up by the raft in its lock or bend, even if they're bound
  elsewhere, and counts no others. A sign that has nothing left to sell shows no count (see "Limits").

### Locks and bends

A lock or a bend is a *place*. Each begins at 2×3 barges, and can be enlarged to 3×3, 5×3 and 5×6, for 20,
30 and 50 tolls. At 5×6 it has a second chamber or channel, and its tugs go. A raft has started through a
place once it's been let in, even if the lock's doors have yet to open. It's wholly through when it
reaches the open water beyond.

These are proved:
- **Whatever enters a place fits it** until it's wholly through, whatever is bought or undone meanwhile
  and whatever season comes.
- **When a raft is cut up, each barge is in exactly one section,** and no section is empty.
- **A raft finishes a crossing in the sections that it was cut into.** Each goes through once, in its
  turn, and the same raft is rebuilt after the last. Nothing that you do interrupts that.
- **A raft starts through with just the size that the place allows then:** its built size, or 3×3 if a
  Drought holds it. Only a raft that had already started keeps room that an Undo or a Drought takes back.
- **An enlargement adds one size, to just that place.** It's refused only if the place is at its full size
  or the tolls fall short.

These are only tested:
- A larger place needs fewer sections.
- If a second chamber or channel is bought during a crossing, it's built once the raft is through.
- A place that a Drought holds narrows once it's empty. So does one whose work is undone, if a raft has
  started through with the extra room, and otherwise that one narrows right away. Its sign shows the
  smaller size from the start. Narrowing takes two seconds, and the next raft doesn't start until the
  place is drawn narrow.
- In a pause, a place with no raft in it is drawn at its new size within two seconds, and no hull moves.
  One that has a raft in it waits for the river to run. A raft is in it while a barge or the towboat is
  seen in the channel, and tugs don't count. So a pause can widen a place between two sections, as it does
  High Lock at the opening. It can't narrow one there, if the raft has started with the room that's undone.

### Tolls and Undo

The Undo button is in the top bar, and shows the place and what you paid. In a narrow window it takes the
title's place.

These are proved:
- **Tolls never go below zero.** Each delivery earns one, and a filled market earns 500. Only a purchase
  costs any. It takes just its price, and one that's refused changes nothing.
- **Undo is offered for the latest enlargement or dredging,** for 15 seconds or until the season changes.
  Runs, retirements, crops and refused presses leave the offer as it is.
- **Undo gives back exactly what you paid, and only once.** It's refused only if there's no offer.
- **Undo takes back just that purchase.** An enlarged place has the size that it had before. A dredged
  place is held again, and dredging costs what it did before. Every other place keeps its size and its
  dredging, and no raft, crop or market changes. Buying and at once undoing leaves the tolls, the built
  sizes and the dredged places as they were.

These are only tested:
- The signs show an Undo at once, and a message says what came back.
- If the river hasn't run since the purchase, no raft waits for the Undo, and every boat goes on as if you
  had bought nothing.
- As a Drought comes and goes under random orders, each price, each Undo and the room that each raft
  starts with agree with a plain model.

### The year

Spring, Harvest and Drought follow each other for ever, and a day lasts four minutes. The top bar shows
the season, its time left and the year's market. The market is one dock, which is marked on the map until
Harvest ends. In a Drought, each place that's built larger than 3×3 is *held*, and works like one of 3×3
unless you dredge it.

These are proved:
- **Each season lasts four minutes,** in its turn, and nothing that you do changes that.
- **A market pays its 500 once, as its count reaches 240.** It counts each delivery at that dock during
  Harvest, and nothing else. The count goes on past 240, and a missed market costs nothing.
- **An extra barge for the market is skipped only if no other dock has a mooring for it.**
- **A Drought takes away nothing that you've built.** Only an enlargement or its Undo changes a built
  size, and a place that isn't held has all of it. So in Spring every place gets it back, free.
- **Dredging frees just that place,** until the Drought ends or it's undone, even if you enlarge it. It
  costs 100, doubled for each place already dredged in that Drought. It's refused only if the place isn't
  held or the tolls fall short.

These are only tested:
- The market is Port Amber, Mint Creek, Rosebank, Marigold, Fern Hollow, Heather Falls and Cornflower, a
  year each, and then round again.
- In Harvest, an extra barge for the market is due twice a second, at a random dock.
- The market joins the score as soon as it's filled or missed, so the score never reads "2 of 1".
- A held place takes one raft at a time.
- A message announces each new season. The opening Spring has none, since that would hide the hint on how
  to play.

### Bumper crops

The top bar sells a bumper crop for 100 tolls, which loads extra barges at the docks for 30 seconds.

These are proved:
- **A crop is refused only if** the last is still loading, fewer than 100 moorings are free in all the
  docks together, or the tolls fall short. The first of those is the reason given. A mooring that a towed
  barge is on its way to isn't free.
- **A crop doesn't end until 100 barges have been loaded.** If it's short after its 30 seconds, it goes on
  whenever a mooring is free, and stops at 100.

It's only tested that everyday and market barges don't count toward the 100.

### The controls

It's proved that each enlargement or dredging follows a check that found its price on the screen. That
check is only tested, and so is all of the following.

- **To draw a run,** drag from one dock to another, or choose one and then the other. A press on a dock's
  sign, quay or moorings chooses it. No run is drawn but the one that you asked for.
- **To enlarge a place, or to dredge one that's held,** press its sign. The press buys nothing if the offer
  changes before you let go.
- **No control spends tolls unless it's showing its price.** If a sign's price is left out of a small sign,
  is off the map's edge or is under a button, the press only zooms in until it shows.
- **To ride along with a tow,** press her, or her name below the map. You can retire her there too. That
  works beside a dock as well, but a drag from her there draws a run, and once another dock is chosen, a
  press on her finishes that run.
- **To look around,** drag, scroll or pinch. A pinch may start on any sign, and a drag on a lock's or a
  bend's. Neither draws a run or buys anything, and two fingers never give an order.
- **To pause the river or speed it up,** use the top bar.
- **A mouse, a finger and Tab each reach every boat's name, and Undo,** in a window from 390 pixels wide.
  If the names don't all fit, an arrow shows where there are more, and that or the wheel brings them up.
  Undo is whole, and clear of the map, the other controls and any message. The second click of a double
  click on it changes nothing. The map keeps its size as the names and Undo come and go.
- **Tab reaches every tip,** and what it reaches is in view. A tip goes as soon as its words are out of date.

### Messages

These are only tested:
- Only the latest message shows, for five seconds or while the pointer is on it. One that it has replaced
  never comes back.
- A message is in the bar below the map, and covers no dock, sign or control.
- A message that gives a size or a price goes as soon as it's untrue, which is also tried under random
  presses. One that says a place is held goes when it's dredged, and Undo's goes when you buy there again.
  The tolls that you still need count down with each delivery.

### The picture

These are only tested:
- The picture has the water, land, docks, barges, towboats, tugs, wakes, locks, sandbars, runs and market
  where they should be, in the season's colors.
- With all 14 boats under random orders, the berths of barges and towboats are on the water, and clear of
  the quays and of each other. Hulls may rub by up to 2 of the map's units, where a barge is 6.6 wide. Full
  tows are also tried all along every run, and on the way through every lock and bend.
- Barges, towboats and tugs as they're drawn keep clear of walls, doors and sandbars, and a lock shuts each
  barge in on its way through. That's tried at every size, both ways, at 20 to 120 frames a second, and
  with enlargements partway through a crossing. It's also tried as a place narrows, gets its size back or
  has its work undone.
- With the whole map shown, in eight windows from 390×800 to 1280×800, every sign is whole, beside its own
  place and clear of the others, in each season. The season and the market can be read there, and the map
  keeps its size. Unless the map is so small that signs show only names, none covers another's quay.

## What the proofs leave out

- **The page.** It's only tested that presses and drags give the orders above, that the signs, the figures
  and the Undo button agree with the records, and that the river's time keeps pace with your clock.
  "Limits" has the cases where the page is known to fall short.
- **Progress.** It isn't proved that a boat ever moves, gets her turn or retires, that a waiting barge is
  ever picked up or sent by a good route, or that room for a crop ever appears.
- **The map.** Nothing is proved of where things are drawn. The proofs take as given the map, the four
  sizes of a lock or a bend, and the prices of enlargements.
- **Some crashes.** It's proved that no order and no passing of time can crash the traffic or the scene
  that follows it, unless a running total outgrows an Int. Setting up the opening river, drawing it, and
  the page's controls and figures aren't covered.

## Limits

- **A place that's built to 5×6 and isn't held shows no count of held-up tows,** even while some are
  waiting for it.
- **Once a dock is chosen, the map shows a run to a dock that the mouse is only near,** though a click
  there draws none. Click the dock itself, or its sign.
- **A drag that's let go over the top bar may still draw a run.**
- **Hulls may be drawn over each other.** A barge leaves from an outside edge, but glides straight to
  the dock, so about a third of those delivered pass over a towed barge. Others do so as they're lashed
  in. A tug may pass under a section, and with more than five boats anchored at a dock, one may brush
  over another. Steering round would need much longer stops at docks and locks, and those mustn't get
  longer.
- **Dredging can be had for nothing,** by undoing it and buying it again every 14 seconds.
- **A barge can wait most of an hour,** since boats take a dock's longest line of barges first.
- **The river isn't saved.** A reload starts it afresh, in the first Spring, without your runs and
  enlargements.

## The code

| In site/src | What it has |
|-|-|
| rules/ | Rafts, sections, tows and the ledger of barges, with their claims. Start with raft.stet. |
| traffic/ | The river and what the boats do on it. conduct.stet has what's claimed of each boat, and works.stet says how a place's sizes differ. |
| company/ | The tolls and your orders: runs, purchases, Undo and crops. The year and its market are here too. |
| scene/ | Where all of that lies on the map, and how it glides there. |
| draw/ | The shaders. There are no images, and nearly everything is a box with rounded corners. |
| page/ | The bars, the signs and the camera. press.stet says what a press does, and message.stet has every message. |
| testing/ | The helpers that tests share. Those that need private fields are in traffic.fakes and company.fakes, beside their modules. |

Tests are in .tests files, beside the code that they try. Spec functions, the numbers that are written out
in claims, and the tests' own models may look like copies of the code. They're kept apart from it on
purpose, so that one slip can't change both.

The page uses Stet's look, icons, toasts and tooltips, extra/gestures, and extra/zoomable's rules and
buttons. It leaves the `Zoomable` view, which enlarges markup, since the canvas has to be drawn afresh
at each zoom, and a drag from a dock mustn't pan. It leaves widgets/shortcuts too, since its only keys
are Escape and those of extra/gestures. Undo isn't a toast's button, since that goes by the watcher's
clock and the next message would hide it. Nor does it use extra/undo, which would put the whole river
back.
