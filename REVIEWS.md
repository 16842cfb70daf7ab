# Reviews

## 2027-01-09, at aea15e5

Two bugs were found. One loses bests, in a rare case, and the other is small. None was found in the
rules of play, the routes or the numbered links.

**What was tried,** all on the built page in Chromium:

- About 3,000 random steps, undos, redos, hints, reloads and watched walks, in two tabs and eleven
  deserts. Scenes, water, kept walks, hints and bests all agreed with a model written for this review.
- 617 random drawings on 1 to 14 sips, and 179 uncharted and daily deserts. Each opened exactly when
  the model had a route, and the model's route was the shortest. The slowest seed took 7 s.
- 36 odd links, keys behind an open dialog, keys while a desert is being found, Back, swipes, the
  Canteen from the keyboard, wiping and bringing back, and a phone's screen.
- Storage that's full, blocked or damaged, and hints after long walks among many wells.

### Bug 1: after one failed save, a tab can stop saving bests, even once there's room

In a fresh browser:

1. In tab A, arrive in desert 1 by NSEEEE. Fill the site's localStorage with other keys.
2. Press "Next desert", and arrive by NNEEEE. The page rightly says "Your changes couldn't be saved
   on this device." Dismiss that, and press "Next desert".
3. Remove the other keys, so that there's room again. In tab B, arrive in desert 4 by EENNEES, and
   close it.
4. In tab A, arrive in desert 3 by NNNSWWWW. Go to desert 1 by the map, and arrive by EEEE. Reload.

**Right:** deserts 1, 3 and 4 have three stars each, as they were crossed with room to save. README.md
says "No best is ever lost or made worse", and that two tabs keep each other's bests. Without tab B,
the same steps save everything, including desert 2's best.

**Seen:** step 4 gives no warning, and its walks are saved, but its bests aren't. Before the reload,
tab A's map says "9 of 60 stars", leaving out desert 4. After it, the map says "5 of 60 stars":
deserts 2 and 3 have no best, and desert 1's is back to 6 steps. If the notice in step 2 isn't
dismissed, it stays up, and the same bests are lost.

### Bug 2: "Play it" doesn't start a drawing that has just been crossed

On the easel, press "Play it" and arrive by SEEEE. Press "Draw your own", and "Play it" again.

**Right:** the start, with 8 sips and five steps ahead, which a reload gives. README.md says that a
desert resumes "however it's opened", and that a walk that had arrived resumes at the start.

**Seen:** the easel closes on "Water, at last", with 3 sips and 5 steps taken. Choosing desert 1 on
the map just after arriving there does the same. Nothing is lost, and Restart works.

### For the owner to decide

- **Should more water ever make a drawing unplayable?**
  `?desert=drawn-000t00o000000p0p0r000dr00wr00000rp000000d0-8` opens, and ESNESWWWWSESE arrives. On
  12, 16, 20, 30 or Automatic the search reaches its limit, so the easel won't play it, and the link
  that ends in -30 leads nowhere. The easel asks "Is a canteen of 30 enough, and is there anything to
  back the oasis against?", though both are so, and it's less water that helps. The limit is in
  README.md, but it stops this author from being kind to a beginner.
- **Should a hint on a full canteen do better?** In
  `?desert=drawn-w000wrw0ww00w0t00wr000r0w0000o000000000000-30`, whose route is 6 steps, walk
  NEWENSSNWEESNEWWWEWNSSNSEWNNSSNNSESNSENWSWSSS. A hint takes 13 s, says that the search gave up,
  and offers to take back all 45 steps.
- **Should a damaged logbook get a notice, as a damaged walk does?** With
  `{"fewest_steps":{"1":4,"2":"x"}}` saved, desert 1's good best goes too, and nothing is said. The
  old text is set aside under another key, which the page never offers back. README.md doesn't
  mention this. It was only seen with storage edited by hand.
- **Should a wiped drawing be offered back for longer?** "Start over" asks nothing, and "Bring it
  back" goes after 10 s, when the drawing is gone for good. At 1100x800 that notice also covers
  "Play it".
