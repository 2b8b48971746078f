# Reviews

## 2027-01-08, after Undo (e7a9b80)

**No bug found.** All of this was on the built page in Chromium, unless it says otherwise.

- About 3,700 random steps in all seven houses, with 550 undos, in two tabs and with reloads and fresh
  starts. Each was compared with a model written for this review: the readings, bundles, tags, marks,
  climbs, scores and what Undo said. In the cottage, so were the check's count and its objections.
- The check's candidates and broken ends on 162 notebooks of fifteen wires, against a separate solver.
- A search in native code for notebooks that slow the check. The worst two, padded to 29 trips, took
  under 0.3 s in the page. An undo after 5,000 moves took under 0.1 s.
- Double clicks and taps on buttons that change under the pointer, held keys, Ctrl+Shift+Z, ⌘Z, a Russian
  layout, and U behind a question or on the check's switch.
- Changing house, starting over, watching and undoing in another tab, each while "Undid removing 2–C."
  showed. A save that was cut off, saves with ends that don't exist, and storage that was really full.

No real phone or screen reader was tried.

### For the owner to decide

1. **Should Undo reach past a note or a climb?** The ticket says "the latest move", and README.md says
   why it stops short. In the cottage, solder 2, 3 and 4, 5, 6, climb and buzz A. Tag 1–E, 2–C and then
   1–C by mistake, and buzz B. Undo is now disabled, and the two tags are gone for good, though bringing
   them back would give nothing away. Likewise, a stray X and then C wastes a climb that can't be undone.
2. **Should the warning that nothing is being saved come back?** Fill the browser's storage, solder 1, 2
   in the cottage, and dismiss "Your changes couldn't be saved on this device." Then light the house. It
   says "Lit in 0 climbs!" with no further warning, and after a reload the job and its bulbs are gone.

These limits, which the owner has accepted already, are still as README.md gives them:

- Two tabs that soldered in the same millisecond kept just one of the bundles, without a word.
- A browser that was killed two seconds after a solder and a climb lost both.
- With storage full, a reload after "Watch the electrician" brought her wiring back.
- The page from before the seals dropped them on its first save.

One limit is milder than it says: with storage full, an undo is saved if it leaves the save shorter than
the one that's stored.

### What's called proved

One sentence said too much: that replaying a saved job "gives the job as it was left". The claims about
what each move does are on `Job.apply`, but the page always shows a replayed job, and the claim on
`Job.after_one` says nothing of bundles or tags. In a scratch copy whose replay ignored every snip and
every removed tag, all 195 claims were still proved. A test caught it, and the real replay is right.
README.md now says that this part is only tested.
