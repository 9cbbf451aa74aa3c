# Rafts of Barges

A branching river, seen from above and drawn by WebGPU. Nine grain docks load barges for each other,
and each barge wears the color of the dock that it's bound for. Towboats lash up to 30 into a raft,
with those that leave soonest on the outside. At a small lock or a silted bend the raft is cut up,
tugs pass the sections through in turns, and it's rebuilt on the far side. A day lasts four minutes.

- **Draw a run** by dragging from one dock to another, or by choosing one and then the other. One of
  your 14 towboats takes it, and calls at each dock on the way. Barges change boats where runs meet.
- **Enlarge a lock or a bend** by pressing its sign. That costs tolls, and each delivery earns one.
  With good runs and large locks, the waiting fleets shrink to less than half.
- **Ride along** with a tow by pressing it, or its name below the map. You can retire it there too.
- **Buy a bumper crop** to fill the docks again.
- Drag, scroll or pinch to look around, and pause or speed up the river from the top bar.

```sh
stet run      # serves it at http://127.0.0.1:8080
stet prove    # proves the claims
stet test     # runs the tests, of which the page's need Chromium and take a few minutes
```

## The rules

These are proved of the whole-number state in site/src/rules, which other code can change only
through its methods.

- **Every barge is in exactly one place:** moored in one fleet, or lashed in one raft. None is lost,
  since the number launched always equals those afloat plus those delivered.
- **When a raft is cut, each barge is in exactly one section, and each section fits** the lock or
  bend where the tow is. It still fits if that's enlarged. That the towboats always stop to make this
  cut, and take its sections through one at a time, is only tested.
- **A barge is dropped only from an outside edge** of its raft, and no other has to change its slot.
- **A barge is never carried past its dock.** A tow can't move on from a dock while it has a barge
  that's bound there. A dropped barge counts as delivered at its own dock, and at no other.
- **Those that leave soonest are outside.** No barge with a neighbor on all four sides has an earlier
  stop than one with an open side.
- **A raft is a rectangle** whose gaps come to less than one row, and no two barges share a slot.

A few misuses, such as lashing a 31st barge or removing a boat that still has barges, are checked on
every call, and would panic.

These are only tested:

- Under random orders, no two tows share a lane or a narrow channel, every boat gets to the end of
  its run, no dock runs out of moorings, and the tolls never go below zero.
- Barges find their way by changing boats.
- In the first minutes of the opening traffic, barges' berths are on the water, and clear of each
  other and of the quays. In a small lock, barges keep clear of the walls and of shut doors.
- The picture has the water, land, docks, barges, towboats, tugs, wakes, locks, sandbars and runs
  where they should be, and the page's figures, signs and controls work.

## Where the brief was silent

- A barge comes into being in the shed where it's loaded, and ends in the shed where it's delivered.
- A dock has ten moorings for each other dock, and stops loading for one whose moorings are full.
- Not every count of barges makes a rectangle, so one side of a raft may be unfinished.
- What's drawn glides after the state, so at a dock a barge may slide over others on its way.
- Nothing is saved, and the river starts the same way at each visit.

## The code

| In site/src | |
|-|-|
| rules/ | Rafts, sections, tows and the ledger of barges, with their claims. Start with raft.stet. |
| traffic/ | The river, what the boats decide, the rules of the road, and the company's tolls. |
| scene/ | Where all of that lies on the map, and how it glides there. |
| draw/ | The shaders. There are no images, and nearly everything is a box with rounded corners. |
| page/ | The bars, the signs, the camera and the pointer. |

The page uses Stet's look, icons, toasts and tooltips, extra/gestures, and extra/zoomable's rules and
buttons. It leaves the `Zoomable` view, which enlarges markup, since the canvas has to be drawn afresh
at each zoom, and a drag from a dock mustn't pan. It leaves widgets/shortcuts too, since its only keys
are Escape and those of extra/gestures.
