# Reviews

## 2027-01-08, a second look after Undo (b813a75)

**One small bug,** in the cottage's coach. All of this was on the built page in Chromium.

### Bug: after six trips, the coach says that no two wires are alike while their marks are

**Input.** Open the save `{"first_seed":0,"house":"cottage","attempts":[]}`, which is the cottage's first
wiring.

1. Solder 2, 3 and then 4, 5, 6. Climb up, and buzz every end.
2. Stray: climb down, press "Snip all", and climb three more times.
3. Obey the coach from here on. Buzz every end, solder A, B, E and then C, D, climb down, and buzz every
   end.

**The right answer.** Advice that works on the marks that the player can see, or that says where the
others are. README.md says that "obeying the coach lights the cottage from wherever a player has strayed".

**What it did.** The coach says "A wire has the same marks at both ends, and now no two wires are alike.
Take the tags, match them up, and switch on." But the house shows marks only for trips 2 to 6. In those,
1, 3 and 4 are alike, and so are 2 and 6. The tags 1–A, 2–C, 3–B, 4–E, 5–F and 6–D agree with every mark
that's shown, and give "Bang! 2 tags are wrong." The coach then says the same again.

Trip 1 is still in the notebook, so the house can be solved. Nothing on the page or in README.md says that
older marks are left off the house.

### What else was tried

- Watching the electrician to the end on all 1,400 wirings, with the check on. A separate model agreed
  with each buzz that she reported. She kept to each toolbox, had every wire settled before she tagged,
  and lit the house in its target.
- The check's objections on 1,093 sets of tags in the six larger houses, against a separate solver. All
  agreed, down to the trip that's blamed. A search for slow tags and notebooks found none over 0.15 s.
- The tones that a buzz starts, which were one for each connected end, and none when muted. Nobody listened.
- Storage that's blocked, or cleared by another tab. Going away and back, and a frozen tab, while another
  tab played. Leaving for the cottage with end 15 picked or a buzz under way.
- Pausing, stepping back and resuming a playback. Shortcuts behind the help, and with Ctrl, Alt or ⌘.
- A job of 200 trips, where a press took up to 0.6 s. On 120 crowded floors at 390 px, no knot's middle
  was covered.

No real phone or screen reader was tried.

### For the owner to decide

The earlier review's two questions are still open, and these are new. README.md promises neither.

1. **Should the toolbox fit a window 320 px wide?** In the manor, solder 1, 2 and pick 2 and 3. "Undo",
   "Let go" and the toolbox's sentence run off the right edge, and the page can't be scrolled to them.
   Both buttons are still mostly in sight, and they fit from 331 px.
2. **Should the page work in a high-contrast theme?** With forced colors, the ends that buzzed look like
   the rest, and the street shows bulbs only for the open house. The toolbox still names the ends.

## 2027-01-08, after Undo (e7a9b80)

**No bug found.** All of this was on the built page in Chromium, unless it says otherwise.

- About 3,700 random steps in all seven houses, with 550 undos, in two tabs and with reloads and fresh
  starts. Each was compared with a model written for this review: the readings, bundles, tags, marks,
  climbs, scores and what Undo said. In the cottage, so were the check's count and its objections.
- The check's candidates and broken ends on 162 notebooks of fifteen wires, against a separate solver.
- A search in native code for notebooks that slow the check. The worst two, padded to 29 trips, took
  under 0.3 s in the page. An undo after 5,000 moves took under 0.1 s.
- Double clicks and taps on buttons that change under the pointer, held keys, Ctrl+Shift+Z, ⌘Z, a Russian
  layout, and U behind a question or on the check's switch.
- Changing house, starting over, watching and undoing in another tab, each while "Undid removing 2–C."
  showed. A save that was cut off, saves with ends that don't exist, and storage that was really full.

No real phone or screen reader was tried.

### For the owner to decide

1. **Should Undo reach past a note or a climb?** The ticket says "the latest move", and README.md says
   why it stops short. In the cottage, solder 2, 3 and 4, 5, 6, climb and buzz A. Tag 1–E, 2–C and then
   1–C by mistake, and buzz B. Undo is now disabled, and the two tags are gone for good, though bringing
   them back would give nothing away. Likewise, a stray X and then C wastes a climb that can't be undone.
2. **Should the warning that nothing is being saved come back?** Fill the browser's storage, solder 1, 2
   in the cottage, and dismiss "Your changes couldn't be saved on this device." Then light the house. It
   says "Lit in 0 climbs!" with no further warning, and after a reload the job and its bulbs are gone.

These limits, which the owner has accepted already, are still as README.md gives them:

- Two tabs that soldered in the same millisecond kept just one of the bundles, without a word.
- A browser that was killed two seconds after a solder and a climb lost both.
- With storage full, a reload after "Watch the electrician" brought her wiring back.
- The page from before the seals dropped them on its first save.

One limit is milder than it says: with storage full, an undo is saved if it leaves the save shorter than
the one that's stored.

### What's called proved

One sentence said too much: that replaying a saved job "gives the job as it was left". The claims about
what each move does are on `Job.apply`, but the page always shows a replayed job, and the claim on
`Job.after_one` says nothing of bundles or tags. In a scratch copy whose replay ignored every snip and
every removed tag, all 195 claims were still proved. A test caught it, and the real replay is right.
README.md now says that this part is only tested.
