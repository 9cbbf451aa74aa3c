# Reviews

## 2027-01-08, of a5975d6

I found four bugs, all in the page's controls and messages, and saw each in Chromium. I found no break
in the rules for barges, locks, tolls or Undo. Times are the river's, from the opening of the page.

### Bugs, worst first

1. **A pinch draws a run if one finger lands on a lock's or a bend's sign.**
   - *Input:* on a 390×800 touch screen, pause and press "Show all". Put one finger on the middle of
     Cornflower's sign, and a second on the middle of Heron Bend's. Move the first 50 pixels left and the
     second 50 right. Lift the first, and then the second.
   - *Right:* the map zooms in, and no run is drawn. README.md says that a pinch looks around, and that
     it "draws just the run that was asked for". That's what happens if the second finger is 22 pixels lower.
   - *Seen:* no zoom, and "Hattie now runs between Cornflower and Marigold." That takes a spare boat, and
     Undo doesn't cover runs. Poppy Landing's sign with Tide Lock's makes a run to Mint Creek. With the
     first finger on open land and the second on Mill Lock's sign, no run is drawn, but nor does it zoom.

2. **A sign's tip offers an enlargement for 50, and the click buys dredging for 100.**
   - *Input:* at 1280×800, enlarge Otter Bend twice at the opening. At 7:57, rest the mouse on its sign
     and let the river run. At 8:03, click without moving.
   - *Right:* once the Drought begins, the tip offers dredging for 100, as the sign does, or else it goes.
     A control shouldn't show a price that it won't charge.
   - *Seen:* the sign says "Dredge 100", but its tip still says "Enlarge it to take 5×6 barges, for 50
     tolls". The click dredges, and the tolls go from 796 to 696. Undo can get them back.

3. **A message says that a place is enlarged or held when it no longer is.**
   - *Input:* at 1280×800, pause at 8:03, and wait for the Drought's message to go. Press Mill Lock's sign
     twice, press Undo, and close Undo's message with its ×.
   - *Right:* no message is left. README.md says that only the latest shows, and Mill Lock is now built to
     3×3 and isn't held.
   - *Seen:* "Mill Lock is enlarged, but the Drought holds it to 3×3 until it's dredged." comes back. It
     was still there 20 seconds later, with the mouse where the × had been. The same message also stays
     up if you answer it by dredging Mill Lock, whose sign then has its built size.

4. **Pressing a tow that's beside a dock starts a run, and doesn't ride along.**
   - *Input:* at 1280×800, pause at 0:05, when Greta's 15 purple barges are in the river at Chalk Bluff.
     Click the middle of her raft.
   - *Right:* the map follows Greta. README.md says "Ride along with a tow by pressing it", and that
     works for all seven towboats at the opening.
   - *Seen:* Chalk Bluff is chosen, with "Choose the dock at the other end of the run from Chalk Bluff."
     A click on Marigold then puts Hattie on that run.

### For the owner to decide

- **Should Undo refund room that rafts have used?** README.md lets a raft keep it, and buying again starts
  a new 15 seconds. So a place can be dredged for a whole Drought for nothing. I built Tide Lock to 5×6,
  dredged it at 8:02, undid and bought that again every 14 seconds, and undid it at 11:59. There were
  1,007 deliveries, just as when it was paid for, and 1,137 tolls in place of 1,037.
- **Should every waiting fleet get a turn?** It isn't proved that a barge is ever picked up. On an untouched
  river, no barge left Port Amber for Rosebank between 10:00 and 30:00, though runs connect them, and five
  other pairs of docks fared the same. All six had moved again within two hours. With a run from
  Cornflower to Port Amber and locks enlarged as the tolls allowed, four pairs were passed over.

### What else I tried

- Sixteen hour-long rivers with up to 14 boats, under random runs, retirements, crops, purchases and Undos.
  No tows collided or jammed, every section fitted, and no dock overflowed. The longest wait was 189 seconds.
- About 1,800 purchases and Undos at random moments, in and out of pauses and Droughts, at 5 to 144 frames
  a second. No hull was drawn on a wall, a door or a sandbar.
- Nineteen windows from 390×800 to 1920×1080, at the opening and up to the ninth year, with five-digit
  figures and an Undo of 1,600 tolls. Nothing in the top bar overlapped, nor did any signs, and the map
  kept its size.
- Double taps on each sign that hides its price, Escape after Undo, Undo with the GPU lost, a hidden tab,
  and 150 random steps on the page. None spent tolls wrongly or panicked.

## 2027-01-08, of 80c1346

A second look at the same code, where the review above didn't go. I found three more bugs, and saw each in
Chromium. The four above are still open. Points are in pixels from the window's top left corner.

### Bugs, worst first

1. **Four boats between Cornflower and Marigold shut the fork there, and other tows stand for 39 minutes.**
   - *Input:* at 1280×800, pause at the opening, and drag from Cornflower to Marigold four times. Follow
     Cora, and let the river run at 3×.
   - *Right:* Cora gets a turn at the fork, and reaches Marigold. README.md says that "every boat gets to
     the end of its run". With three boats on that run, no boat waits more than 69 seconds in an hour.
   - *Seen:* from 1:20, "Cora is waiting to go on to Marigold, with 27 barges", just above Quarry Lock, while
     the four go to and fro in front of her. She was still there at 36:24, and had moved by 41:24. Flo is
     stuck behind her with 20 barges, so Marigold and Cornflower are cut off from the rest of the river.
     No sign or message says why. Building Quarry Lock to 5×6 doesn't help, and if Cora is retired she stays
     there too. Retiring one of the four frees her within 20 seconds.
   - *Also,* in the traffic alone, without the page: that wait ends at 40:23, and another begins at 48:03.
     It also happens if the four runs are drawn 3 or 10 seconds apart. With six, drawn from Marigold, she was
     still waiting when I stopped at 60:00.

2. **A sign stops counting the tows that are held up, once its place is built to 5×6.**
   - *Input:* at 1280×800, pause at 0:06, when Tide Lock's sign says "1 tow held up". Press it three times,
     and let the river run.
   - *Right:* the sign says "1 tow held up" for as long as Dot waits. README.md says that "a sign counts the
     tows that are held up by the raft in its lock or bend", whatever its size.
   - *Seen:* the count stays for two presses, and goes at the third, which leaves just "5×6 each way". But
     Bess is still passing section 4 of 6, and Dot is still "waiting to go on to Tide Lock" at 0:22.

3. **The map shows a run, and a click there doesn't draw it.**
   - *Input:* at 1280×800, pause and click Cornflower's sign. Move the mouse to (1040, 290), a little below
     Rosebank. The map rings Rosebank, and dots the whole run to it. Click.
   - *Right:* the run that's shown is drawn, as it is when a drag from Cornflower ends at that point. Or else
     no run is shown there.
   - *Seen:* no run and no message, and Cornflower is no longer chosen.

### For the owner to decide

- **Should a boat at anchor get a turn?** It isn't proved that a boat ever moves, and bug 1 isn't the only
  long wait. In the traffic alone, I retired the first seven boats at the opening. Once they'd gone, I drew
  runs in turn from Poppy Landing to Cornflower and from Port Amber to Chalk Bluff, seven of each. Kit had
  lain at Cornflower for 15 minutes when I stopped, at 31:33.
- **Should a drag that's let go off the map draw a run?** Dragging away is a natural way to call one off. At
  1280×800, a drag from Cornflower that ends on the "Bumper crop" button, at (1020, 60), puts a boat on a
  run to Rosebank. Undo doesn't cover runs.

### What else I tried

- Rivers in which many boats share a few runs, without the page: over 2,000 half-hours with 14 boats on one to
  three runs, and each of the 72 runs with all seven spare boats. None panicked. Apart from the waits above,
  the longest in the 1,200 that had no Cornflower to Marigold run was about seven minutes.
- Eight years with every run going to the market. Each of the seven markets can be filled, with 284 to 357.
- Every barge's glide at the docks, for 32 minutes. None crossed land or a quay, away from its shed. About
  one new barge in 180 appears in a raft without coming out of a shed, which does no harm.
- Phones on their sides, a window 360 wide, a tablet, a very wide window, a window shrunk to one pixel and
  back, printing, and the picture after the GPU is lost. Nothing broke.
- Tab through the signs in four windows at three zooms, a held Enter on a sign, a double click on Retire, and
  16 messages in a row. No focused sign lay under the zoom buttons, and the latest message always showed.
- A swipe that starts on a lock's sign doesn't pan the map. That belongs with the first review's bug 1.
