#!/usr/bin/env node
// In dark and light forced colors, the ends, the tags and the bulbs still give their answers.
import assert from "node:assert/strict";
import { withTab } from "./support/browser.mjs";

const save = {
  first_seed: 0,
  bests: [["townhouse", { climbs: 2, target: 2 }], ["bakery", { climbs: 4, target: 3 }]],
};

const ends = names => names.split(" ").map(name => `End ${name}`);
const end = name => `[aria-label="End ${name}"]`;
const bulb = (house, count) => `[role=tab]:nth-of-type(${house}) .bulbs i:nth-child(${count})`;

async function pictures(tab, selectors) {
  const taken = [];
  for (const selector of selectors) taken.push(await tab.picture(selector));
  return taken;
}

// Returns whether each picture differs from its counterpart by this many pixels.
function changed(tab, before, after, pixels) {
  return Promise.all(after.map(async (now, at) => await tab.difference(before[at], now) >= pixels));
}

async function countBulbs(tab, house) {
  const unlit = await pictures(tab, [1, 2, 3].map(count => bulb(7, count)));
  const shown = await pictures(tab, [1, 2, 3].map(count => bulb(house, count)));
  return (await changed(tab, unlit, shown, 12)).filter(Boolean).length;
}

async function play(tab, width) {
  await tab.open(save, width);
  assert.deepEqual([await countBulbs(tab, 2), await countBulbs(tab, 3), await countBulbs(tab, 4)], [3, 2, 0]);

  await tab.press(...ends("2 3"), "Solder", ...ends("4 5 6"), "Solder", "Climb up");
  const attic = [..."ABCDEF"].map(end);
  const plain = await pictures(tab, attic);
  await tab.press("End A");
  await tab.waitFor(`.attic:not(:has(.probed)) ${end("F")}.buzzing`);
  const heard = await pictures(tab, attic);
  assert.deepEqual(await changed(tab, plain, heard, 200), [true, false, false, true, false, true]);

  // One end wears each of the four looks in turn.
  const looks = { plain: plain[3], buzzing: heard[3] };
  await tab.press("End D");
  looks.clipped = await tab.picture(end("D"));
  await tab.press("Iron", "End D");
  looks.picked = await tab.picture(end("D"));
  for (const [name, look] of Object.entries(looks)) {
    for (const other of Object.keys(looks).filter(other => other < name)) {
      assert(await tab.difference(look, looks[other]) >= 200, `${name} looks like ${other}`);
    }
  }

  await tab.press("Tags", ...ends("1 A 4 D"));
  const tags = ["#tag-cellar-0", "#tag-attic-0", "#tag-cellar-3", "#tag-attic-3"];
  const unchecked = await pictures(tab, tags);
  await tab.press("Check my notes");
  assert.deepEqual(await changed(tab, unchecked, await pictures(tab, tags), 100), [true, true, false, false]);
}

await withTab(async tab => {
  for (const theme of ["dark", "light"]) {
    await tab.setTheme(theme);
    for (const width of [1280, 390]) {
      console.log(`${theme}, ${width} px`);
      await play(tab, width);
    }
  }
});
