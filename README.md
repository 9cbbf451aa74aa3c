# Rafts of Barges

A branching river, seen from above and drawn by WebGPU. Nine grain docks load barges for each other,
and each barge wears the color of the dock that it's bound for. Towboats lash up to 30 into a raft,
with those that leave soonest on the outside. At a small lock or a silted bend the raft is cut up,
tugs pass the sections through in turns, and it's rebuilt on the far side. A day lasts four minutes.

- **Draw a run** by dragging from one dock to another, or by choosing one and then the other. One of
  your 14 towboats takes it, and calls at each dock on the way. Barges change boats where runs meet.
- **Enlarge a lock or a bend** by pressing its sign. That costs tolls, and each delivery earns one.
  If the sign's price is hidden, the press buys nothing, and zooms in until it shows. Nor does it buy
  anything if the offer changes before you let go.
  With good runs and large locks, the waiting fleets shrink by a third by the second Spring's end.
- **Undo** an enlargement or a dredging with the button in the top bar, which shows the place and what
  you paid. In a narrow window it takes the title's place.
- **Ride along** with a tow by pressing it, or its name below the map. You can retire it there too.
  If the names don't all fit, arrows or the wheel bring up the rest. Beside a dock, a drag from a tow still
  draws a run, and once another dock is chosen, a press on the tow finishes that run.
- **Buy a bumper crop** for 100 tolls. It loads for 30 seconds of the river's time, and if that comes
  to fewer than 100 barges, it goes on as room appears and stops at 100.
- Drag, scroll or pinch to look around, and pause or speed up the river from the top bar. A pinch may
  start on any sign, and a drag on a lock's or a bend's. Two fingers never give an order.

```sh
stet run      # serves it at http://127.0.0.1:8080
stet prove    # proves the claims
stet test     # runs the tests, of which the page's need Chromium and take a few minutes
```

## The year

Spring, Harvest and Drought follow each other for ever, each for four minutes of the river's time. The
top bar shows the season, its time left and the year's market, and a message announces each new season.

- **Each year one dock is the market:** Port Amber, Mint Creek, Rosebank, Marigold, Fern Hollow, Heather
  Falls, Cornflower, and round again. It's marked on the map until Harvest ends.
- **In Harvest,** an extra barge for the market is loaded twice a second, at any other dock that has a
  mooring for it. Every delivery at the market counts, and the 240th fills it and earns 500 tolls more.
  A missed market costs nothing.
- **In a Drought,** each lock or bend that's built larger than 3×3 is *held*, and works like one of 3×3.
  Rafts that have started through finish as they were. Then it narrows, and the next waits for that.
- **Dredge a held place** by pressing its sign. It then has its built size for the rest of that Drought,
  even if you enlarge it. Each Drought's first dredging costs 100 tolls, and each further one twice the
  last. In Spring every place gets its built size back, free.

## Undo

- **Only the latest enlargement or dredging can be undone,** and only once. The offer lasts for 15 seconds
  of the river's time, and goes sooner if the season changes. Runs, retirements, crops and refused
  presses leave it as it is.
- **Undo gives back what you paid.** An enlarged place has the size that it had before. A dredged place
  is held again, and dredging costs what it did before. The signs show that at once, and a message says so.
- **A raft that has started through with the extra room keeps it** until it's wholly through, and the
  place narrows once it's empty. If no raft needs the room, it narrows right away. Either way that takes
  two seconds, and the next raft waits for it.
- **If the river hasn't run since you bought it,** no raft waits, and the river goes on as if you hadn't.

## Messages

- **Only the latest message shows,** for five seconds or while the pointer is on it. One that it has
  replaced never comes back.
- **A message that gives a size or a price goes as soon as it's untrue.** One that says a place is held
  goes when it's dredged, and Undo's goes when you buy there again. The tolls that you still need count
  down with each delivery.

## Taking turns

- **Whoever has waited longest goes first,** of the boats whose way is clear. That's so at every fork,
  lock, bend and dock, and at anchor. A wait counts from when the boat stopped there, or finished loading.
- **After ten seconds, a tow's turn is kept for her.** As soon as the water that she's bound for is free,
  nobody who came later may take it, or start through the fork across her path. She goes when those
  already under way are through.
- **Until that water is free, she holds up only the tows behind her.** Others go on using the fork, so
  taking turns can't jam the river. With all 14 boats queuing for small locks, a turn can still take
  several minutes to come.

## The rules

### Proved

These hold whatever you do, and however long the river runs. They're proved of the river's own records,
in site/src/rules and site/src/traffic. The end of this section says what that leaves out.

#### Barges and rafts

- **Every barge is in exactly one place:** moored at one dock, or lashed in one raft. None is lost.
- **A barge goes only where its tow does.** It's picked up where the tow is, and dropped at the stop that
  was chosen for it, or at its own dock if that comes first. At its own dock it's delivered, and at any
  other it's moored.
- **A barge is never carried past its dock.**
- **A barge is dropped only from an outside edge** of its raft, and no other has to move for it.
- **Those that leave soonest are outside.** No barge with a neighbor on all four sides has an earlier
  stop than one with an open side.
- **A raft is a rectangle** whose gaps come to less than one row, and no two barges share a spot in it.
- **A dock never has more than ten barges waiting for any one other dock,** counting those that are on
  their way there to change boats.

#### Locks and bends

- **Whatever enters a lock or a bend fits it** until it's wholly through, whatever is bought or undone
  meanwhile and whatever season comes.
- **When a raft is cut up, each barge is in exactly one section,** and no section is empty. That a larger
  place needs fewer sections is only tested.
- **Each section goes through once, in its turn,** and the same raft is rebuilt after the last. Nothing
  that you do interrupts that.
- **A raft starts through with just the room that the place has then:** its built size, or 3×3 if it's
  held. Only a raft that had already started keeps room that an Undo or a Drought takes back. That a held
  place takes one raft at a time is only tested.
- **A Drought takes away nothing that you've built.** Only an enlargement or its Undo changes a built
  size, and a place that isn't held has all of it.

#### Tolls and Undo

- **Tolls never go below zero.** Each delivery earns one, and a filled market earns 500. Only a purchase
  costs any. It takes just its price, and one that's refused changes nothing.
- **An enlargement adds one size, to just that place.** It's refused only if the place is at its full size
  or the tolls fall short.
- **Dredging frees just that place,** until the Drought ends or it's undone. It costs 100, doubled for
  each place already dredged in that Drought. It's refused only if the place isn't held or the tolls fall
  short.
- **Undo is offered for the latest enlargement or dredging,** for 15 seconds or until the season changes.
  Runs, retirements, crops and refused presses leave the offer as it is.
- **Undo gives back exactly what you paid, and only once.** It's refused only if there's no offer.
- **Undo takes back just that purchase.** Every other place keeps its size and its dredging, and no raft,
  crop or market changes. Buying and at once undoing leaves the tolls, the built sizes and the dredged
  places as they were.

#### Seasons, markets and crops

- **Each season lasts four minutes,** in its turn, and nothing that you do changes that.
- **A market pays its 500 once, as its count reaches 240.** It counts each delivery at that dock during
  Harvest, and nothing else. Which dock is the market in which year is only tested.
- **An extra barge for the market is skipped only if no other dock has a mooring for it.** That one is
  due twice a second in Harvest, at a random dock, is only tested.
- **A crop is refused only if** the last is still loading, fewer than 100 moorings are free in all the
  docks together, or the tolls fall short. The first of those is the reason given. A mooring that a towed
  barge is on its way to isn't free.
- **A crop doesn't end until 100 barges have been loaded.** If it's short after its 30 seconds, it goes on
  whenever a mooring is free, and stops at 100. That everyday and market barges don't count toward the 100
  is only tested.

#### Towboats

- **A new run never takes a boat that's at work.** It's refused only if no boat is spare, or no route is
  found between its ends. That there's a route between any two docks is only tested.
- **No two boats are given the same spot to anchor in** at a dock.

#### What the proofs leave out

- **The page.** It's only tested that a press or a drag gives the order that you meant, that the signs,
  the figures and the Undo button show what's in the records, and that the river's time keeps pace with
  your clock.
- **Progress.** It isn't proved that a boat ever moves, gets her turn or retires, that a waiting barge is
  ever picked up or sent by a good route, or that room for a crop ever appears.
- **The map.** Nothing is proved of where things are drawn. The proofs take as given the map, the four
  sizes of a lock or a bend, and the prices of enlargements.
- **Some crashes.** It's proved that no order and no passing of time can crash the traffic or the scene
  that follows it, unless a running total outgrows an Int. Setting up the opening river, drawing it, and
  the page's controls and figures aren't covered.

### Only tested

- Under random orders, no two tows share a lane or a narrow channel, even while turning, and every
  boat gets to the end of its run. That's also tried as a Drought comes and goes, where each price, and
  the room that each raft starts with, is compared with a plain model. So is each Undo.
- Every boat gets her turn. With all 14 out, and many on the same runs, no latecomer takes the water that
  a boat has waited ten seconds for, and none waits for ten minutes. With four to seven between Cornflower
  and Marigold, none waits over three minutes in the first hour.
- Buying and undoing in one pause changes nothing that any boat goes on to do.
- There's a run between any two docks, and barges find their way by changing boats.
- With all 14 boats under random orders, the berths of barges and towboats are on the water, and clear
  of the quays and of each other. Hulls may rub by up to 2 of the map's units, where a barge is 6.6
  wide. Full tows are also tried all along every run, and on the way through every lock and bend.
- Barges, towboats and tugs as they're drawn keep clear of walls, doors and sandbars, and a lock shuts
  each barge in on its way through. That's tried at every size, both ways, at 20 to 120 frames for each
  second of the river's time, and with enlargements partway through a crossing. It's also tried as a
  place narrows, gets its size back or has its work undone, and the next raft doesn't start until it's
  drawn narrow.
- No tolls are spent by a control that isn't showing its price, whether that's left out of a small
  sign, off the map's edge or under a button. It's proved that each enlargement or dredging follows a
  check that found its price on the screen, but the check itself is only tested.
- In a pause, a lock or a bend with no raft in it is drawn at its new size within two seconds, and no
  hull moves. One that has a raft in it waits for the river to run, and so does one whose undone room a
  raft has started with, even between two sections.
- A sign counts only tows that have to wait for the raft that's there.
- From 390 pixels wide, a mouse, a finger and Tab each reach every boat, and an arrow shows where
  there are more. The map keeps its size as they come and go.
- From 390 pixels wide, they each reach Undo too. It's whole and clear of the map, the other controls and
  any message, and the map keeps its size. The second click of a double click changes nothing.
- With the whole map shown, in eight windows from 390×800 to 1280×800, every sign is whole, beside its
  own place and clear of the others, in each season. The season and the market can be read there, and the
  map keeps its size. Unless the map is so small that signs show only names, none covers another's quay.
- A message covers no dock, sign or control. Only the latest shows, in the bar below the map. Under random
  presses none comes back, and none gives a size or a price that's no longer so.
- A tap or a drag draws just the run that was asked for. A pinch zooms from any sign, a drag pans from a
  lock's or a bend's, and neither draws a run or buys anything.
- A press on a tow rides along with her, beside a dock too. One on the dock's sign, quay or moorings
  chooses the dock.
- Tab reaches every tip, and what it reaches is in view. A tip goes as soon as its words are out of date,
  and a press that's held while a sign's offer changes buys nothing.
- The picture has the water, land, docks, barges, towboats, tugs, wakes, locks, sandbars, runs and
  market where they should be, in the season's colors, and the page's figures, signs and controls work.

## Where the brief was silent

- A barge comes into being in the shed where it's loaded, and ends in the shed where it's delivered.
- A dock has ten moorings for each other dock, and stops loading for one whose moorings are full.
- Not every count of barges makes a rectangle, so one side of a raft may be unfinished.
- A new boat, or one that has turned, lies at anchor by the dock until its lane is clear.
- A sign counts the tows that are held up by the raft in its lock or bend, even if they're bound
  elsewhere.
- Tows take a sharp turn at a fork one at a time.
- A raft finishes a crossing in the sections that it was cut into. If a second chamber or channel is
  bought meanwhile, that's built once the raft is through.
- A raft is in a lock or a bend while a barge or its towboat is seen in the channel. So a pause can
  widen one between two sections, as it does High Lock at the opening. Tugs don't count, and they go
  as soon as it's built to its full size.
- The opening Spring has no message, since that would hide the hint on how to play.
- A market's count goes on past 240. The market joins the score as soon as it's filled or missed, so the
  score never reads "2 of 1".
- A raft has started through a place once it's been let in, even if the lock's doors have yet to open.
  It's wholly through when it reaches the open water beyond. A held place then takes two seconds to
  narrow. Its sign shows 3×3 from the start.

## Limits

- **Hulls may be drawn over each other.** A barge leaves from an outside edge, but glides straight to
  the dock, so about a third of those delivered pass over a towed barge. Others do so as they're lashed
  in. A tug may pass under a section, and with more than five boats anchored at a dock, one may brush
  over another. Steering round would need much longer stops at docks and locks, and those mustn't get
  longer.
- **Dredging can be had for nothing,** by undoing it and buying it again every 14 seconds.
- **A barge can wait most of an hour,** since boats take a dock's longest line of barges first.
- **A drag that's let go over the top bar may still draw a run.**
- **The river isn't saved.** A reload starts it afresh, in the first Spring, without your runs and
  enlargements.

## The code

| In site/src | |
|-|-|
| rules/ | Rafts, sections, tows and the ledger of barges, with their claims. Start with raft.stet. |
| traffic/ | The river, what the boats decide, the rules of the road, the year and the company's tolls. What's claimed of each boat is in conduct.stet. |
| scene/ | Where all of that lies on the map, and how it glides there. |
| draw/ | The shaders. There are no images, and nearly everything is a box with rounded corners. |
| page/ | The bars, the signs, the camera and the pointer. |

The page uses Stet's look, icons, toasts and tooltips, extra/gestures, and extra/zoomable's rules and
buttons. It leaves the `Zoomable` view, which enlarges markup, since the canvas has to be drawn afresh
at each zoom, and a drag from a dock mustn't pan. It leaves widgets/shortcuts too, since its only keys
are Escape and those of extra/gestures. Undo isn't a toast's button, since that goes by the watcher's
clock and the next message would hide it. Nor does it use extra/undo, which would put the whole river
back.
