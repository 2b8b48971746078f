# Cellar to Attic

Cellar to Attic is a puzzle that you play in a browser. Identical wires run from a house's cellar to its
attic, and nobody labeled them. The cellar ends have numbers and the attic ends have letters. With a
soldering iron and a buzzer, you work out which number is which letter, in as few stair climbs as you can.
Get them all right, and the house lights up.

## Starting it

The page is HTML and SVG, written in Stet. You need Stet, and Node 22.15 or later. Run this in the
project's folder, and open http://127.0.0.1:8080.

    stet run --watch

Stet's pages are experimental, and this one has been tried only in Chromium.

## How to play

You solder ends into bundles on one floor, climb to the other, and use the buzzer to hear which ends are
now connected. Each end gets a mark for the size of its group, and the notebook lists the groups in full.
When you can tell the wires apart, you tag each number with its letter and switch on.

A first visit opens the cottage, which has six wires and a coach. Its wiring is random, and these steps
light it whichever one you get.

1. Press the ends **2** and **3**, and then **Solder**. Press **4**, **5** and **6**, and **Solder** again.
2. Press **Climb up**. You now hold the buzzer, so press each end from **A** to **F**. One of them gets the
   mark 1, two get the mark 2, and three get the mark 3.
3. Press **Iron**. Solder three ends together: the one marked 1, the first marked 2 and the first marked 3.
   Then solder the other end marked 2 to the second end marked 3. The last end marked 3 stays loose.
4. Press **Climb down** and **Snip all**, and then buzz each end from **1** to **6**. Every end now has two
   marks, one for each trip, and a wire has the same two at both of its ends.
5. Press **Tags**. Press **1**, which has the marks 1 and 3, and then the letter that has those marks in
   that order. Do the same for the other five numbers, each with its own marks.
6. Press **Switch on**. The page says "Lit in 2 climbs!", and you earn three bulbs and the cottage's seal.

The other six houses have fifteen wires. Some limit what you can solder, and the last three have a broken
wire. If you're stuck, you can ask for a hint, turn on "Check my notes", or watch the electrician do the
very job that set your target. The question mark at the top of the page explains the game and lists its keys.

## What is proved, and what is only tested

Stet proves the game's rules, in site/src/rules, for every wiring and every run of moves:

- The buzzer sounds exactly when there's a continuous path, and all that the notebook says is true.
- Each move does just what its rule says, and only the right tags light a house.
- "Check my notes" offers exactly the pairs that your notes allow, so it never rules out the true one.
- A job that's rebuilt from its saved moves is the one that those moves made.
- An undo gives back no climb, and no later play takes away a best score or a seal.

[The rules](#the-rules) below say in full which are proved. The proofs don't show that the code can't panic
or hang, and they stop short of the page. It's only tested that each control makes the right move, that the
page hands the rules the right job, marks and target, and that it shows their answers faithfully. It's also
only tested that moves come back from the browser's storage as they were written.

The target is checked each time that a house is opened. The electrician's moves are made again on a fresh
copy of that very wiring, and the page would panic if they didn't light it. It's proved that the target is
the number of climbs that they took.

All the rest is only tested, and this is how far the main tests go.

- **The electrician** lights all 1,400 wirings, each in the fewest climbs that can be sure of every tag, as
  worked out by hand. She doesn't peek or guess: a separate search finds that her tags are the only ones
  that fit her notebook. That search is compared with trying every wiring of five wires.
- **The advice** works. The example above lights all of the cottage's wirings, and is played on the page for
  one. Obeying the coach lights it from wherever a player has strayed, and one such player makes up to eleven
  stray trips and tags only by what the page shows. A player written by hand from each house's hints is left
  with one labeling at the target, on all of its wirings.
- **The wirings** are pinned by a digest for each house, in native code, and the page is compared with that
  on two for each. The houses' limits are pinned too, and starting over is tried on all 1,400 wirings.
- **Saves** are opened in the first version's format, cut off at every byte, and spoiled under an open tab.
  Another test plays as storage fills and empties, and compares the page with the stored game at each step.
- **The check** is compared with trying every wiring of up to six wires. Its speed has no proved bound, so
  tests count its dead ends on hard notebooks, and on random ones of up to 30 trips. The slowest notebook
  that anyone has found took a third of a second in Chromium.
- **The drawing** is compared on three wirings that sound alike. The wires' colors are tried on every mix of
  bundle sizes, and the knots on 3,000 random floors. The glow is read from the style sheet, not from pixels.
- **Narrow windows** are tried in Chromium, from 375 to 448 px for the ends and at eight widths for the toolbox.
- **High contrast** is tried by forcing dark and light colors in Chromium, and comparing pixels. That covers
  every look that a view turns on and off, but for a list of decorations.

Nobody has listened to the sounds, or tried a real phone, screen reader or high-contrast theme.

## The rules

A *job* is one try at one house. A *move* is a solder, snip, buzz, climb, tag, removed tag or switching on.
Undoing and starting over aren't moves. Rules marked **Proved** are proved, and the others are only tested.

### Wires and moves

- **Proved.** Each cellar end matches one attic end, and the other way round. No move changes the wiring.
- **Proved.** The buzzer finds an end exactly when there's a continuous path to it, of any length, through
  unbroken wires and the joints on either floor.
- **Proved.** A solder joins the chosen ends and the bundles that they're in, and a snip cuts the chosen ends
  loose. Neither changes any other joint, on either floor, and no other move changes a joint.
- **Proved.** A tag replaces just those on its two ends, removing one leaves the rest, and no other move
  changes a tag. No attic end is ever tagged with two cellar ends.
- **Proved.** Switching on lights the house exactly when every tag is right, and nothing else lights it.
- **Proved.** A job starts at no climbs. The stairs add one, up or down. Switching on with wrong tags blows a
  fuse, which adds two, and all else is free. No move takes back a climb or forgets a blown fuse.
- **Proved.** A refused move changes nothing. The rules refuse just these: a solder that the house's iron or
  clamps don't allow, a buzz or a tag on an end that doesn't exist, switching on with tags that are missing
  or have blown a fuse already, and any move in a lit house.
- Tags can be written from either floor, and the broken wire needs one too. A fuse tells you how many are wrong.
- Pressing a knot snips its bundle and clears a refusal, but keeps the picked ends, even its own. "Snip these"
  and the X key cut the picked ends loose and let go of them, but X does nothing if none is in a bundle.

### The notebook and the marks

- **Proved.** The notebook is true. A trip's soldered groups are the joints that were left behind. A heard
  group is exactly the ends that one of those reaches through unbroken wires, or a broken wire's end by
  itself. No end is listed twice in either, and the count of ends that aren't noted is right.
- **Proved.** After the first climb, a buzz is noted exactly when it meets no joint on its own floor. No move
  rubs out a note, and a trip never changes once the next has begun.
- **Proved.** An end's mark goes by its group in the notebook. Each group of two or more that shares its size
  in a row gets a *tie*, which has just that group's ends, and runs over no end of another at the same height.
- A mark gives its group's size by its number and its color. A tie is a line under the row, with a dot for
  each end. In the notebook, commas part a group's ends, for the eye and for a screen reader.
- The house has marks for the last five trips. Each floor names any earlier ones as being in the notebook.
- The coach has you tag by the marks only if those on the house tell the wires apart. If that takes the
  earlier trips too, it sends you to the notebook, and asks for no climb. Either way, it goes by the groups'
  sizes on trips that were fully buzzed.

### Undoing

"Undo" is in the toolbox with every tool. Its keys are U and Ctrl+Z or ⌘Z, and holding one down undoes just
one move. There's no redo.

- **Proved.** An undo looks at the latest move that changed anything. If that changed only bundles or tags,
  the saved job goes back to just before it, with the bundles and tags that both floors had then. Otherwise
  the undo does nothing.
- **Proved.** An undo changes no climb, note or fuse, and puts out no lit house, so nobody can look upstairs
  or try some tags for free. It touches no score and no seal.
- Undoing is free, and forfeits neither bulbs nor the seal. It passes over a tag that's written again and a
  buzz that added no note. Picking ends, changing tools and refused moves don't count.
- With nothing to undo, the button is disabled and its keys do nothing. It isn't offered while you watch the
  electrician. Each house has its own moves to undo, which outlast a reload, and a fresh start has none.
- It keeps the tool in hand, lets go of the picked ends, and clears any reading or refusal.
- The toolbox says what was undone, until you pick an end, let go or take up a tool, or the job changes in
  any tab. It names, in order, the ends that were picked for a solder, or those that a snip cut loose. If one
  end of a pair was snipped, only that end is named.

### Checking your notes

An *answer* pairs every number with a letter and, where a wire is broken, says which. It *fits* if it would
have given every heard group in the notebook, including those of partly buzzed trips. Any answer counts, not
only the house's 200 wirings. Tags, fuses and buzzes that weren't noted are no evidence. A wire is *settled*
when every fitting answer gives its number the same letter.

- **Proved.** The check offers a pair exactly when some fitting answer has it, and says that an end could be
  broken exactly when some fitting answer has it broken. The true wiring always fits.
- **Proved.** It counts exactly the wires that are settled.
- **Proved.** It objects to the tags exactly when no fitting answer has them all. If any tag is ruled out, it
  names the lowest, with the earliest trip that rules it out alone, if one does.
- **Proved.** Its answers depend only on the number of wires, whether one is broken, the notebook, the tags
  and the picked end.
- Its switch is off when the page opens, belongs to its tab, and stays as it is from house to house. The
  check is free, writes no tag, saves nothing and doesn't stop you from switching on.
- It marks both ends of each settled wire, without showing which goes with which. It names and marks the ends
  that could be broken and, with the tags in hand, those that the picked end could be.
- It marks each tag that's ruled out, and blames the trips together if no single one does that. If each tag
  could be right, but not all at once, it says so.
- While you watch the electrician, it goes by her notebook as far as she has got, broken ends and all.
- All of it reaches a screen reader, and no press waits a second for it, even with 30 partly buzzed trips.

### Bulbs, seals and starting over

- **Proved.** A score is recorded exactly when a move lights the house, for the first time or in fewer climbs
  than its best. That takes the right tags for the wiring that was dealt, and the score is that job's climbs.
- **Proved.** A house earns its *seal* exactly when a move lights it within the target, with every wire settled.
- **Proved.** Neither a move nor starting over loses a best score, makes it worse, or takes a seal away.
- **Proved.** Starting over clears the moves, and picks another of the house's 200 wirings by its number.
- Meeting the target earns three bulbs, coming within two climbs earns two, and finishing earns one. A lucky
  guess can beat the target. A fuse's climbs count against both the bulbs and the seal.
- The verdict says whether the notes settled every wire, with the check on or off. It shows the seal only for
  a job that earns it, and the street shows it from then on. Watching the electrician earns none.
- Starting over moves to the next wiring, whose wires differ, and so does watching the electrician before
  you've finished. A wiring comes round again after 200 fresh starts, or sooner in the cottage, where only
  175 of them differ.

### Saving, and several tabs

Progress is saved in the browser. All tabs share one game, so choosing a house moves every tab there.

- **Proved.** Each accepted move is added to the saved job. The page rebuilds a job by replaying those moves,
  after every move as well as after a reload. It starts with no bundles, tags or notes, and each move in turn
  does just what's said above. So a rebuilt job also has the same wiring, climbs and fuses.
- **Proved.** A move, an undo or starting over is refused if the saved job is no longer the one that the
  player saw. None of them touches another house.
- So if another tab has changed the job since you saw it, or since a question was asked, the page says that
  nothing was done, and catches up. A buzzer's reading goes when the joints change, in any tab.
- An old save opens on the same wires, with its moves to undo. If it's from before the seals, it has none until
  they're earned, even for a job that it has lit. A page from before the seals drops them when it saves, even
  from a tab left open. A score or a seal that's in storage is believed.
- A browser that's killed can lose its last minute of play, and two tabs that save within milliseconds can
  lose a move.

**If a save fails,** as when storage is full, play goes on, but a reload goes back to what was last stored.
That loses moves and undos alike, and can bring back a wiring that you've watched the electrician do.

- While the latest save has failed, the foot of the toolbox, playback or verdict says that progress isn't
  being saved, to a screen reader too. That can't be dismissed, and the toolbox is no taller for it, so it
  covers no control. A verdict also says that its result isn't saved.
- The page tries again only at the next move, undo, fresh start or change of house. A save that succeeds
  stores all the play since, and takes the warnings away.
- If another tab saves meanwhile, this one goes on failing and warning until it's reloaded, so as not to erase
  that tab's play.
- The sound's switch isn't progress. If it can't be saved, it has its own notice, which can be dismissed.

**If the save can't be read,** a new game begins, though a tab that already has the game plays on with it.

- A notice says so until you dismiss it, make a move, undo one or choose a house in that tab. It stays
  through starting over and watching the electrician.
- Opening the page leaves the stored text alone, and the next save keeps a copy under `cellar-to-attic.unread`.

### How the page looks

These hold while you watch the electrician too.

- How the marks and the notebook look depends only on what you've soldered, heard and tagged, and never on the
  hidden wiring. Where groups share a size, nothing tells, or seems to tell, which heard one is which soldered one.
- Only an end that's connected to the clipped one looks as if it buzzed. The clipped end is dark, with a red
  rim, whether or not anything answers.
- A bundle's wires and knot have a color that no other on its floor has. That's its size's color, unless it
  shares its size, and then it's one that no mark ever has.
- A knot hangs between its own outermost ends, clear of the others, and a wider bundle's gives way to a
  narrower one's. Knots move closer together if that's the only way to make room for one that's waiting.
- In a high-contrast theme, dark or light, a picked end is filled, the clipped end has a thick square rim, and
  one that buzzed is round and filled. A ruled-out tag is filled and struck through. A bulb is a ring, which
  is filled in once it's earned.
- In a window 390 px wide, each end has at least 24 px to press, with its marks and tag in line. From 305 px
  up, the toolbox's buttons and words are whole and inside its frame, and the page doesn't scroll sideways.

## Working on the code

    stet test                 # runs the tests, and with --scripts those in test/ too
    stet prove                # proves the claims
    stet release              # writes the site to site/dist
    slow/broken_replays.py    # spoils the rebuilding of a job in five ways, which the proofs must each catch

| In site/src | What it has |
|-|-|
| rules/ | The wiring, the circuit, the moves, undoing, the ties and the saved progress, with no vars or views |
| rules/job_specs.stet | What a move promises, which is `follows` |
| rules/deduction/ | What fits a notebook, the search for it, and what the check finds |
| electrician/ | How she reasons and chooses bundles, and the plan that gives the target |
| words/ | The houses' stories and hints, the coach, the toolbox's readout, the narration and the check's remarks |
| state/ | The game and its saving, the tool in hand, the check's switch, watching the electrician and the sounds |
| views/ | The house and the panels beside it, each with its styles |
| *.tests | The page's tests, by subject, with the steps that they share in player.tests |

Of Stet's parts, the page uses the look, icons, tabs, dialog, toasts and shortcuts. It leaves these:

- It has no extra/data_table, since the marks have to stay under their wires, and the notebook has groups of
  any size rather than columns.
- It has no widgets/tooltips, since a reading has to stay in view without covering the ends.
- The notice of an unreadable save isn't a toast, since on a phone a toast that stays covers the houses.
- The warning of a failed save isn't the storage slot's notice, which can be dismissed, and covers a phone's toolbox.
- It has no extra/undo, which keeps a history of copies. A job is saved as its moves, so Undo just drops the last.
- It has no extra/zoomable, since the whole house fits a phone's width.
