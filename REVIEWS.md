# Reviews

## 2027-01-08, of a5975d6

I found four bugs, all in the page's controls and messages, and saw each in Chromium. I found no break
in the rules for barges, locks, tolls or Undo. Times are the river's, from the opening of the page.

### Bugs, worst first

1. **A pinch draws a run if one finger lands on a lock's or a bend's sign.**
   - *Input:* on a 390×800 touch screen, pause and press "Show all". Put one finger on the middle of
     Cornflower's sign, and a second on the middle of Heron Bend's. Move the first 50 pixels left and the
     second 50 right. Lift the first, and then the second.
   - *Right:* the map zooms in, and no run is drawn. README.md says that a pinch looks around, and that
     it "draws just the run that was asked for". That's what happens if the second finger is 22 pixels lower.
   - *Seen:* no zoom, and "Hattie now runs between Cornflower and Marigold." That takes a spare boat, and
     Undo doesn't cover runs. Poppy Landing's sign with Tide Lock's makes a run to Mint Creek. With the
     first finger on open land and the second on Mill Lock's sign, no run is drawn, but nor does it zoom.

2. **A sign's tip offers an enlargement for 50, and the click buys dredging for 100.**
   - *Input:* at 1280×800, enlarge Otter Bend twice at the opening. At 7:57, rest the mouse on its sign
     and let the river run. At 8:03, click without moving.
   - *Right:* once the Drought begins, the tip offers dredging for 100, as the sign does, or else it goes.
     A control shouldn't show a price that it won't charge.
   - *Seen:* the sign says "Dredge 100", but its tip still says "Enlarge it to take 5×6 barges, for 50
     tolls". The click dredges, and the tolls go from 796 to 696. Undo can get them back.

3. **A message says that a place is enlarged or held when it no longer is.**
   - *Input:* at 1280×800, pause at 8:03, and wait for the Drought's message to go. Press Mill Lock's sign
     twice, press Undo, and close Undo's message with its ×.
   - *Right:* no message is left. README.md says that only the latest shows, and Mill Lock is now built to
     3×3 and isn't held.
   - *Seen:* "Mill Lock is enlarged, but the Drought holds it to 3×3 until it's dredged." comes back. It
     was still there 20 seconds later, with the mouse where the × had been. The same message also stays
     up if you answer it by dredging Mill Lock, whose sign then has its built size.

4. **Pressing a tow that's beside a dock starts a run, and doesn't ride along.**
   - *Input:* at 1280×800, pause at 0:05, when Greta's 15 purple barges are in the river at Chalk Bluff.
     Click the middle of her raft.
   - *Right:* the map follows Greta. README.md says "Ride along with a tow by pressing it", and that
     works for all seven towboats at the opening.
   - *Seen:* Chalk Bluff is chosen, with "Choose the dock at the other end of the run from Chalk Bluff."
     A click on Marigold then puts Hattie on that run.

### For the owner to decide

- **Should Undo refund room that rafts have used?** README.md lets a raft keep it, and buying again starts
  a new 15 seconds. So a place can be dredged for a whole Drought for nothing. I built Tide Lock to 5×6,
  dredged it at 8:02, undid and bought that again every 14 seconds, and undid it at 11:59. There were
  1,007 deliveries, just as when it was paid for, and 1,137 tolls in place of 1,037.
- **Should every waiting fleet get a turn?** It isn't proved that a barge is ever picked up. On an untouched
  river, no barge left Port Amber for Rosebank between 10:00 and 30:00, though runs connect them, and five
  other pairs of docks fared the same. All six had moved again within two hours. With a run from
  Cornflower to Port Amber and locks enlarged as the tolls allowed, four pairs were passed over.

### What else I tried

- Sixteen hour-long rivers with up to 14 boats, under random runs, retirements, crops, purchases and Undos.
  No tows collided or jammed, every section fitted, and no dock overflowed. The longest wait was 189 seconds.
- About 1,800 purchases and Undos at random moments, in and out of pauses and Droughts, at 5 to 144 frames
  a second. No hull was drawn on a wall, a door or a sandbar.
- Nineteen windows from 390×800 to 1920×1080, at the opening and up to the ninth year, with five-digit
  figures and an Undo of 1,600 tolls. Nothing in the top bar overlapped, nor did any signs, and the map
  kept its size.
- Double taps on each sign that hides its price, Escape after Undo, Undo with the GPU lost, a hidden tab,
  and 150 random steps on the page. None spent tolls wrongly or panicked.
