#!/usr/bin/env node
// Every look that a view turns on and off can be seen in forced colors too. The looks are found in
// the views' source, so a new one fails here until a scene below shows it.
import assert from "node:assert/strict";
import { readFileSync, readdirSync } from "node:fs";
import { withTab } from "./support/browser.mjs";

// These say nothing that isn't also in words or figures, or else they only shape the drawing.
const decorations = [
  ".bare", ".blank", ".blown", ".danger", ".here", ".live", ".over", ".probed", ".upward", ".sign",
  ".scene", ".scene > svg",
];

const looks = new Set(['[aria-pressed="true"]']);
for (const file of readdirSync("site/src", { recursive: true }).filter(name => name.endsWith(".stet"))) {
  for (const [, name] of readFileSync(`site/src/${file}`, "utf8").matchAll(/\bclass\.([\w-]+)=/g)) {
    if (!decorations.includes(`.${name}`)) looks.add(`.${name}`);
  }
}

const firstTrip = [{ solder: [1, 2] }, { solder: [3, 4, 5] }, "climb", { buzz: 0 }, { tag: [0, 0] }];
const rightTags = [4, 2, 1, 0, 5, 3].map((attic, cellar) => ({ tag: [cellar, attic] }));

// Each scene has the moves that were saved, the controls to press, and any end to point at.
const scenes = [
  [firstTrip, ["Check my notes", "End A"], "A"],
  [firstTrip, ["Check my notes", "Tags", "End 4"]],
  [firstTrip, ["Iron", "End B", "End C"]],
  [[...rightTags, "switch_on"], []],
];

// Marks one element of each kind that has the look, and returns their selectors and classes.
function findWearers(look, ignored) {
  const wearers = new Map();
  for (const element of document.querySelectorAll(`${look}:not(${ignored})`)) {
    const isSelected = element.closest("[aria-selected=true]");
    const kind = `${isSelected ? "open " : ""}${element.localName} ${element.classList}`.trim();
    element.dataset.wearer ??= document.querySelectorAll("[data-wearer]").length;
    wearers.set(kind, `[data-wearer="${element.dataset.wearer}"]`);
  }

  return [...wearers];
}

function wear(selector, look, isOn) {
  const element = document.querySelector(selector);
  if (look.startsWith(".")) element.classList.toggle(look.slice(1), isOn);
  else element.ariaPressed = isOn;
}

// Returns how many pixels the look changes.
async function weigh(tab, theme, selector, look) {
  await tab.setTheme(theme);
  await tab.run(wear, selector, look, false);
  const without = await tab.picture(selector);
  await tab.run(wear, selector, look, true);
  return tab.difference(without, await tab.picture(selector));
}

await withTab(async tab => {
  const unseen = new Set(looks), tried = new Set(), hidden = [];
  for (const [moves, presses, pointedAt] of scenes) {
    await tab.open({
      first_seed: 0,
      attempts: [["cottage", { seed: 0, moves }]],
      bests: ["cottage", "inn"].map(house => [house, { climbs: 3, target: 2 }]),
    }, 1280);
    await tab.press(...presses);
    await tab.waitFor(".scene:not(:has(.probed))");
    if (pointedAt) {
      await tab.run(name => document.querySelector(`[aria-label="End ${name}"]`).focus(), pointedAt);
    }

    for (const look of looks) {
      for (const [kind, selector] of await tab.run(findWearers, look, decorations.join())) {
        unseen.delete(look);
        if (tried.has(look + kind)) continue;
        tried.add(look + kind);
        const least = Math.max(12, await weigh(tab, "ordinary", selector, look) / 10);
        for (const theme of ["dark", "light"]) {
          const pixels = await weigh(tab, theme, selector, look);
          if (pixels < least) hidden.push(`${look} on ${kind}, in ${theme}`);
        }
      }
    }
  }

  assert.deepEqual({ unseen: [...unseen], hidden }, { unseen: [], hidden: [] });
});
