# Reviews

## 2027-01-09, at aea15e5

Two bugs were found. One loses bests, in a rare case, and the other is small. None was found in the
rules of play, the routes or the numbered links.

**What was tried,** all on the built page in Chromium:

- About 3,000 random steps, undos, redos, hints, reloads and watched walks, in two tabs and eleven
  deserts. Scenes, water, kept walks, hints and bests all agreed with a model written for this review.
- 617 random drawings on 1 to 14 sips, and 179 uncharted and daily deserts. Each opened exactly when
  the model had a route, and the model's route was the shortest. The slowest seed took 7 s.
- 36 odd links, keys behind an open dialog, keys while a desert is being found, Back, swipes, the
  Canteen from the keyboard, wiping and bringing back, and a phone's screen.
- Storage that's full, blocked or damaged, and hints after long walks among many wells.

### Bug 1: after one failed save, a tab can stop saving bests, even once there's room

In a fresh browser:

1. In tab A, arrive in desert 1 by NSEEEE. Fill the site's localStorage with other keys.
2. Press "Next desert", and arrive by NNEEEE. The page rightly says "Your changes couldn't be saved
   on this device." Dismiss that, and press "Next desert".
3. Remove the other keys, so that there's room again. In tab B, arrive in desert 4 by EENNEES, and
   close it.
4. In tab A, arrive in desert 3 by NNNSWWWW. Go to desert 1 by the map, and arrive by EEEE. Reload.

**Right:** deserts 1, 3 and 4 have three stars each, as they were crossed with room to save. README.md
says "No best is ever lost or made worse", and that two tabs keep each other's bests. Without tab B,
the same steps save everything, including desert 2's best.

**Seen:** step 4 gives no warning, and its walks are saved, but its bests aren't. Before the reload,
tab A's map says "9 of 60 stars", leaving out desert 4. After it, the map says "5 of 60 stars":
deserts 2 and 3 have no best, and desert 1's is back to 6 steps. If the notice in step 2 isn't
dismissed, it stays up, and the same bests are lost.

### Bug 2: "Play it" doesn't start a drawing that has just been crossed

On the easel, press "Play it" and arrive by SEEEE. Press "Draw your own", and "Play it" again.

**Right:** the start, with 8 sips and five steps ahead, which a reload gives. README.md says that a
desert resumes "however it's opened", and that a walk that had arrived resumes at the start.

**Seen:** the easel closes on "Water, at last", with 3 sips and 5 steps taken. Choosing desert 1 on
the map just after arriving there does the same. Nothing is lost, and Restart works.

### For the owner to decide

- **Should more water ever make a drawing unplayable?**
  `?desert=drawn-000t00o000000p0p0r000dr00wr00000rp000000d0-8` opens, and ESNESWWWWSESE arrives. On
  12, 16, 20, 30 or Automatic the search reaches its limit, so the easel won't play it, and the link
  that ends in -30 leads nowhere. The easel asks "Is a canteen of 30 enough, and is there anything to
  back the oasis against?", though both are so, and it's less water that helps. The limit is in
  README.md, but it stops this author from being kind to a beginner.
- **Should a hint on a full canteen do better?** In
  `?desert=drawn-w000wrw0ww00w0t00wr000r0w0000o000000000000-30`, whose route is 6 steps, walk
  NEWENSSNWEESNEWWWEWNSSNSEWNNSSNNSESNSENWSWSSS. A hint takes 13 s, says that the search gave up,
  and offers to take back all 45 steps.
- **Should a damaged logbook get a notice, as a damaged walk does?** With
  `{"fewest_steps":{"1":4,"2":"x"}}` saved, desert 1's good best goes too, and nothing is said. The
  old text is set aside under another key, which the page never offers back. README.md doesn't
  mention this. It was only seen with storage edited by hand.
- **Should a wiped drawing be offered back for longer?** "Start over" asks nothing, and "Bring it
  back" goes after 10 s, when the drawing is gone for good. At 1100x800 that notice also covers
  "Play it".

## 2027-01-09, a second review, at 64ebcc5

Three more bugs were found, and they're numbered on from the two above, which are still open. All
three come from what a browser does to a page: being killed, going Back, and resetting its graphics.

**What was tried,** all on the built page in Chromium, where the first review didn't look:

- Killing and quitting the browser, resetting its graphics, freezing a tab, clearing its storage from
  another, and coming Back from another page.
- Upgrading from the builds at 4483c70 and 92f17bd, in six deserts. Each link kept its desert, water
  and best, and its walk if that build kept one. The saved drawing came through as Automatic.
- No network, a worker that's missing, wrong or stalled, and plain HTTP. Hints still came in all but
  the stalled case, which was still "Looking for a way…" after 45 s.
- Double clicks, pinches, drags off the canvas, two mouse buttons, held keys and other keyboards.
- Six languages and time zones, midnight, forced colors, and ten windows from 320 to 2,560 wide.
- Splitting walls and crowding the easel, and running through the Canteen's numbers during a slow
  search. The heap grew by under 3 MB over 50 maps, 100 edits and 200 steps.

### Bug 3: a browser that's killed loses the latest bests

In a fresh browser, cross deserts 1 to 6 at about a step a second, by EEEE, NNEEEE, NNNSWWWW,
EENNEES, WWWEEESWWW and NNNEEEE. Wait 5 s, kill the browser with SIGKILL, as a crash would, and open
the page again in the same profile.

**Right:** desert 7 opens, and the map says "18 of 60 stars", as it does after an ordinary quit.
README.md says that "No best is ever lost" must always hold, and names no exception for a crash.

**Seen:** desert 2 opens at its start, the map says "3 of 60 stars", and there's no notice. Five
bests are gone, the oldest of them made 45 s before the kill. It happened in both of two runs.

### Bug 4: Back can show an old walk, and the next step wipes out the kept one

In a fresh browser, with just one tab:

1. Open `?desert=18`, and walk E.
2. Load a friend's link, `?desert=18&walk=EEEESSSNNNWWWWSEENW`, as from the address bar.
3. Press "Back to my walk", and walk EEESSSNNNWW, which makes 12 steps.
4. Press the browser's Back twice, which returns to `?desert=18`. Walk S, and reload.

**Right:** Back shows 12 steps taken and 12 sips, as a reload does at that point. README.md says that
a desert resumes its walk "however it's opened". Only a second tab may go on showing its own.

**Seen:** Back shows 1 step taken and 23 sips, with nothing to redo. After S and the reload, the walk
has 2 steps, and the other eleven are gone for good, with no warning. Going Back in the same way with
the map open shows both at once: "1 step taken" on the page, and "4 steps in" on that desert's card.

### Bug 5: after the browser resets its graphics, the mirages are invisible

Open `?desert=20`, and have the browser restart its graphics process, as it does when a driver fails.
This was done with DevTools' `Browser.crashGpuProcess`, both with and without accelerated canvases.

**Right:** the same picture as before, once the browser has restored the canvas. The player has to
see which mirage is a well, a palm or the oasis.

**Seen:** the ground, the rocks and the traveler come back, and the game plays on, but every mirage
is an empty blue patch. The wells look just like the palm, and the oasis differs only by a glow. The
sky and the dunes are black. Choosing desert 13 on the map brings those back, but not its oasis or
its wells. Nothing is lost, and a reload mends it.

### For the owner to decide

- **Should a pinch, or a double click on the map, take a step?** Either can drop the steps that lie
  ahead, which Undo doesn't bring back. On a phone, arrive in desert 2 by NNEEEE, press Restart, and
  spread two fingers, holding one still. Nothing zooms, the traveler steps east, and Redo is off. At
  1100x800, a double click took a step in the new desert on 13 of 19 cards, and on "Play it".
- **Should a small phone fit when it's held sideways?** At 568x320, the whole panel is below the
  screen, with its words, Undo and "Next desert". Swiping up on the desert to reach it steps north,
  and only a swipe on the sky scrolls. 640x360 and 320x568 fit.
- **Should the letter keys work on a keyboard that isn't Latin?** With a Russian layout, the D and Z
  keys do nothing. The arrows and the buttons don't depend on the layout.
- **Should "Today's desert" follow the clock?** If the map is left open over midnight, it leads to
  yesterday's desert until the map is opened again.
