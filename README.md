# Cellar to Attic

Fifteen identical wires run from the cellar to the attic, and nobody labeled either end. Work out
which is which in as few stair climbs as you can, and the house lights up.

This is a web page of HTML and SVG, written in Stet. Stet's pages are experimental, and this one has
been tried only in Chromium. It needs Node 22.15 or later to build.

    stet run --watch    # serves it at http://127.0.0.1:8080
    stet test           # runs the tests, and with --scripts those in test/ too
    stet prove          # proves the claims
    stet release        # writes the site to site/dist

`slow/broken_replays.py` spoils the rebuilding of a job in five ways, and expects the proofs to fail each.

## How to play

1. With the **iron**, pick some ends and solder them into a bundle. Press a knot to snip it.
2. **Climb** to the other floor. Each trip counts, up or down.
3. With the **buzzer**, pick an end to hear which others it's connected to. Each end gets a mark for
   the size of its group, and the notebook lists the groups in full.
4. With the **tags**, match each number to a letter, and **switch on**.
5. If you slip with the iron or the tags, **undo** it.

A six-wire cottage comes first, with a coach. The other six houses have fifteen wires. Some limit
what you can solder, and the last three have a broken wire. Each has hints, and you can watch the
electrician do the very job that set your target. Progress is saved in the browser.

The brief left these open:

- A buzz that runs through joints on your own floor sounds, but isn't put in the notebook.
- Pressing a knot keeps the picked ends, even its own, and clears a refusal. "Snip these" and the X
  key cut the picked ends loose and let go of them, but X does nothing if none is in a bundle.
- Tags can be written from either floor. The broken wire's ends need a tag too.
- Wrong tags blow a fuse. That costs two climbs, and tells you how many are wrong.
- Meeting the target earns three bulbs, coming within two climbs earns two, and finishing earns one.
  A lucky guess can beat the target.
- Each house has 200 wirings. Starting over moves to the next, and so does watching the electrician
  before you've finished.
- All tabs share one game. If another tab has changed the job since you saw it, or since a question
  was asked, your move, undo or answer isn't carried out. The page says so, and catches up.
- If the save can't be read, a new game begins, and a notice says so until you dismiss it, make a move
  or choose another house in that tab. Opening the page leaves the stored text alone, and the next
  save keeps a copy under `cellar-to-attic.unread`. A tab that already has the game plays on with it.

## When a save fails

Play goes on. For as long as the latest save has failed, the foot of the toolbox says that progress isn't
being saved, to a screen reader too. So do the verdict and the playback, which take the toolbox's place.
That can't be dismissed, and the toolbox is no taller for it, so it covers no control. A verdict also says
that its result isn't saved. Both go once a save succeeds, which stores all the play since.

The ticket left these open:

- Nothing is saved until the next move, undo, fresh start or change of house, so making room isn't enough.
- If another tab saves meanwhile, this one goes on failing and warning until it's reloaded, so as not to
  erase that tab's play.
- The sound's switch isn't progress. If it can't be saved, it has its own notice, which can be dismissed.

## Undoing a slip

"Undo" is in the toolbox with every tool, and its keys are U and Ctrl+Z. Each press takes back the latest
solder, snip, tag or removed tag in this house, and leaves the job as it was just before. There's no redo.

- A move that changed nothing is passed over, such as a tag that's written again, or a buzz that added
  nothing to the notebook. Picking ends, changing tools and refused moves don't count.
- **It stops at a climb, a buzz that added a note, a blown fuse and a lit house.** The ticket says "the
  latest move", but nothing may take back a climb, forget a fuse or rub out a note, and those rules
  outrank it. Otherwise a player could look upstairs or try some tags for free. Moves from before such a
  one can't be undone either, since the job couldn't be left as it was just before them.
- With nothing to undo, the button is disabled and its keys do nothing. It isn't offered while you watch
  the electrician.
- It keeps the tool in hand, lets go of the picked ends, and clears any reading or refusal.
- The toolbox says what was undone. A solder names the ends that were picked, and a snip those that it
  cut loose, in order.
- Each house has its own moves to undo, which outlast a reload, also in an old save. A fresh start has
  none.
- It's free, and forfeits neither bulbs nor the seal.

The ticket left these open:

- Snipping one end of a pair leaves both loose, but only the end that was cut is named.
- What was undone is said until you pick an end, let go or take up a tool, or the job changes in any tab.
- ⌘Z works as Ctrl+Z does. Holding a key down undoes just one move.

## Checking your notes

An answer pairs every number with a letter and, where a wire is broken, says which. It **fits** if it
would have given every heard group in the notebook, including those of partly buzzed trips. Any answer
counts, not only the house's 200 wirings. Tags, fuses and buzzes that weren't noted are no evidence. A
wire is **settled** when every fitting answer gives its number the same letter.

"Check my notes" is off when the page opens. It's free, writes no tag and saves nothing. While it's on:

- It counts the settled wires, and marks both ends of each, without showing which goes with which.
- With the tags in hand, it names and highlights the ends that the picked one could be.
- It names and marks the ends that could be the broken wire's.
- It marks each tag that no fitting answer has. For the lowest such number it names the earliest trip
  that rules the tag out by itself, or else blames the trips together. If each tag could be right, but
  not all at once, it says so. Switching on is allowed all the same, and costs what it did.
- While you watch the electrician, it goes by her notebook as far as she has got, broken ends and all.

It offers a pair exactly when some fitting answer has it, so the true pair is never ruled out. What it
shows depends only on the house, the notebook, the tags and the picked end. All of it reaches a screen
reader, and no press waits as long as a second for it, even with 30 partly buzzed trips.

The verdict says whether the notes settled every wire, with the check on or off. Lighting a house within
its target, with every wire settled, earns that house a **seal**, whatever its best score. Nothing else
earns one, and no later play takes it away. An old save has none until they're earned anew.

The ticket left these open:

- The switch belongs to its tab, and stays as it is from house to house.
- A fuse's two climbs count against the seal, as they do against the bulbs.
- The verdict shows the seal only for a job that earns it. The street shows it from then on.
- A job that an old save has already lit gets the word on its notes, but no seal.

## What it shows

The same goes while you watch the electrician.

- Only an end that's connected to the clipped one looks as if it buzzed. The clipped end is dark,
  with a red rim, whether or not anything answers.
- The house has marks for the last five trips. If there were more, each floor names the earlier ones,
  and says that they're in the notebook.
- The coach has you tag by the marks only if those on the house tell the wires apart. If that takes the
  earlier trips too, it sends you to the notebook, and asks for no climb. Either way, it goes by the
  groups' sizes on trips that were fully buzzed.
- A mark gives its group's size, by its number and its color. Where groups of two or more share a size
  in a row, a tie joins each one's marks: a line under the row, with a dot for each end.
- A bundle's wires and knot have a color that no other on its floor has. That's its size's color,
  unless it shares its size, and then it's one that no mark ever has.
- A knot hangs between its own outermost ends, and a wider bundle's gives way to a narrower one's.
  Knots move closer together if that's the only way to make room for one that's waiting.
- Where several groups share a size, nothing tells, or seems to tell, which heard group is which
  soldered one. How the marks and the notebook look depends only on what you've soldered, heard and
  tagged, and never on the hidden wiring.
- In a high-contrast theme, dark or light, a picked end is filled, the clipped end has a thick square
  rim, and one that buzzed is round and filled. A ruled-out tag is filled and struck through. A bulb is
  a ring, which is filled in once it's earned.
- Commas part the ends in a notebook group, for the eye and for a screen reader.
- In a window 390 px wide, each end has at least 24 px to press, with its marks and tag in line.
- From 305 px up, the toolbox's buttons and words are whole and inside its frame, and the page doesn't
  scroll sideways.

## Limits

- A wiring may come round again, so an answer can be reused. That takes 200 fresh starts, or fewer in
  the cottage, where only 175 of them differ. With storage full, a reload after watching the
  electrician brings her wiring back.
- With storage full, an undo isn't saved, any more than a move is. The page says so.
- All tabs share one house. Choosing one moves every tab there.
- A browser that's killed can lose its last minute of play, and two tabs that save within
  milliseconds can lose a move.
- A version of the page from before the seals drops them when it saves, even from a tab left open.

## The rules that it keeps

**Proved**

The proofs are about the rules in site/src/rules. All of them share these gaps:

- They don't show that the code can't panic or hang.
- They stop short of the page. It's only tested that each control makes the right move, that the page
  hands the rules the right job, row of marks and target, and that it shows their answers faithfully.
- It's only tested that the moves come back from the browser's storage as they were written.
- A score or a seal that's in the browser's storage is believed.

A *job* is one try at one house. A *move* is a solder, snip, buzz, climb, tag, removed tag or switching
on. Undoing and starting over aren't moves, and have their own lines.

*Wires and moves*

- The buzzer finds an end exactly when there's a continuous path to it, of any length, through
  unbroken wires and the joints on either floor.
- Each cellar end matches one attic end, and the other way round. No move changes the wiring.
- A solder joins the chosen ends and the bundles that they're in, and a snip cuts the chosen ends
  loose. Neither changes any other joint, on either floor, and no other move changes a joint.
- A tag replaces just those on its two ends, removing one leaves the rest, and no other move changes
  a tag. No attic end is ever tagged with two cellar ends.
- Switching on lights the house exactly when every tag is right, and nothing else lights it.
- A job starts at no climbs. The stairs add one, switching on with wrong tags adds two, and all else is
  free. No move takes back a climb or forgets a blown fuse.
- A refused move changes nothing. The rules refuse just these: a solder that the house's iron or clamps
  don't allow, a buzz or a tag on an end that doesn't exist, switching on with tags that are missing or
  have blown a fuse already, and any move in a lit house.

*The notebook*

- The notebook is true. A trip's soldered groups are the joints that were left behind. A heard group
  is exactly the ends that one of those reaches through unbroken wires, or a broken wire's end by itself.
  No end is listed twice in either, and the count of ends that aren't noted is right.
- After the first climb, a buzz is noted exactly when it meets no joint on its own floor. No move rubs
  out a note, and a trip never changes once the next has begun.
- An end's mark goes by its group in the notebook.
- Each group of two or more that shares its size in a row gets a tie. A tie has just one group's ends,
  and doesn't run over an end of another at the same height.

*The check*

- It offers a pair exactly when some fitting answer has it, and says that an end could be broken exactly
  when some fitting answer has it broken. The true wiring always fits.
- It counts a wire as settled exactly when all the fitting answers agree on it.
- It objects to the tags exactly when no fitting answer has them all. If any tag is ruled out, it names
  the lowest, with the earliest trip that rules it out alone, if one does.
- Its answers depend only on the number of wires, whether one is broken, the notebook, the tags and the
  picked end.

*Saving, undoing and scores*

- Each accepted move is added to the saved job.
- The page rebuilds a job by replaying its saved moves, after every move as well as after a reload. A
  rebuilt job has exactly the bundles, tags and notes that its moves made. It starts with none, and each
  move in turn does to them just what's said above. It also has the same wiring, climbs and fuses.
- An undo looks at the latest move that changed anything. If that changed only bundles or tags, the
  saved job goes back to just before it, with the bundles and tags that both floors had then. Otherwise
  the undo does nothing.
- An undo changes no climb, note or fuse, and puts out no lit house. It touches no score and no seal.
- Starting over clears the moves, and picks another of the house's 200 wirings by its number. That the
  wires then differ is only tested.
- A move, an undo or starting over is refused if the saved job is no longer the one that the player saw,
  as when another tab has changed it. None of them touches another house.
- A score is recorded exactly when a move lights the house, for the first time or in fewer climbs than
  its best. That takes the right tags for the wiring that was dealt, and the score is that job's climbs.
- A house earns its seal exactly when a move lights it within the target, with every wire settled.
- Neither a move nor starting over loses a best score, makes it worse, or takes a seal away.

**Checked each time that a house is opened**

- The target is the number of climbs in a list of moves that lights this very wiring. The
  electrician's moves are made again on a fresh copy of the house, and it's proved that a plan can't
  exist unless that lit it in the target number. If it didn't, the page would panic. That she works
  from her notebook, and doesn't peek or guess, is only tested.

**Only tested**

- That the electrician always succeeds. A test has her do all 1,400 wirings, each in the fewest climbs
  that can be sure of every tag. Those minimums were worked out by hand.
- That "by her notes, 3 can only be L". On all 1,400 wirings, a search that shares none of her
  reasoning finds just one labeling that fits her notebook, and it's the one that she writes. The
  search is itself compared with trying every wiring of five wires.
- That a saved job stays on the same wires. A digest for each house pins all of its 200 wirings, in
  native code, and the page's JavaScript is compared with that on two of them. Each house's toolbox is
  pinned too, and a test opens a save in the first version's format.
- That starting over changes the wires, on all 1,400 wirings.
- That following a house's hints leaves one labeling at the target, on each of its wirings, and that
  obeying the coach lights the cottage from wherever a player has strayed. One such player strays for up
  to eleven trips, and tags only by what the page shows and where the coach says to look. The hints'
  player was written by hand from their words.
- That a player is never put in a new game by an unreadable save without being told. A test cuts a
  save off at every byte, spoils its fields, and spoils it under an open tab.
- That the page warns whenever it shows play that isn't stored. A test moves, undoes, starts over and
  changes house as storage fills and empties, and compares the page with the stored game after each step.
- That only connected ends glow. The test matches the floor's style sheet against the page, and doesn't
  see pixels.
- That the looks can be told apart in a high-contrast theme. Two scripts in test/ force dark and light
  colors in Chromium, and compare pixels. One of them tries every look that a view turns on and off,
  but for a list of decorations. Nobody has tried a real theme.
- That the looks don't depend on the hidden wiring. A test compares the floors and the notebook on three
  wirings that sound alike, with the check off and on. Another tries the wires' colors on every mix of
  bundle sizes.
- That the check is quick, and doesn't panic. Tests count the search's dead ends on hard notebooks, and
  on random ones of up to 30 trips. There's no proved bound. The slowest notebook that a search for
  slow ones could find took a third of a second in Chromium. No phone has been tried.
- That watching the electrician earns no seal, and that the check saves nothing. Its answers are also
  compared with trying every wiring of up to six wires.
- That each knot hangs between its ends and clear of the others, on 3,000 random floors.
- Which snips keep the picked ends, the ends' width in Chromium at 375 to 448 px, and the toolbox's
  fit at eight widths from 305 px.
- How many tags are said to be wrong, which reason a refusal gives, the bulbs, the browser's storage,
  two tabs at once, that a reading goes when the joints change, which move each control makes, and
  what the page draws.

Nobody has listened to the sounds: a test only shows that the page works with them on. Nor has anyone
tried a screen reader: tests only read the text that one is given.

## The code

| In site/src | What it has |
|-|-|
| rules/ | The wiring, the circuit, the moves, undoing, the ties and the saved progress, with no vars or views |
| rules/deduction/ | What fits a notebook, the search for it, and what the check finds |
| electrician/ | How she reasons and chooses bundles, and the plan that gives the target |
| words/ | The houses' stories and hints, the coach, the narration and the check's remarks |
| state/ | The saved game, the tool in hand, the check's switch, the playback and the sounds |
| views/ | The house and the panels beside it |

Of Stet's parts, the page uses the look, icons, tabs, dialog, toasts and shortcuts. It leaves these:

- extra/data_table, since the marks are part of the drawing and have to stay under their wires, and
  the notebook has groups of any size rather than columns.
- widgets/tooltips, since a reading has to stay in view without covering the ends.
- widgets/toasts for the notice of a lost save, since on a phone a toast that stays covers the houses.
- The storage slot's notice of a failed save, since it can be dismissed, and covers a phone's toolbox.
- extra/undo, since it keeps a history of copies, which an old save doesn't have. A job is saved as its
  moves already, so Undo drops the last of those, and the save's format is as it was.
- extra/zoomable, since the whole house fits a phone's width.
