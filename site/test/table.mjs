#!/usr/bin/env node
// The puzzle's table keeps still under the words above it. A page test can't change the font size.
import assert from "node:assert/strict";
import { withTab } from "./support/session.mjs";
import { middleOf } from "./support/tab.mjs";

const message = tab => tab.run(() => document.querySelector("#play-status").innerText.trim());

async function openPuzzle(tab, fontSize, width) {
  await tab.setFontSize(fontSize);
  await tab.resize(width, 740);
  await tab.visit("/?lids=AAAA-A.BB-ABBB&tray=dozen");
  await tab.scrollTo("#play-table", "end");
}

// The middle of a lid's first bump.
async function gripOn(tab, letter) { return middleOf(await tab.boxOf(`#play-table [data-letter=${letter}] circle`)); }

// Drags lid A straight up until it just reaches the tray, and then a pixel from side to side.
async function dragToTray(tab) {
  const [start, first] = [await tab.boxOf("#play-table"), await message(tab)];
  let [x, y] = await gripOn(tab, "A");
  const moveTo = async point => {
    await tab.touch("touchMove", point);
    assert.deepEqual(await tab.boxOf("#play-table"), start);
  };

  await tab.touch("touchStart", [x, y]);
  while (await message(tab) === first) {
    assert.ok(y > start.y, "the lid never reached the tray");
    await moveTo([x, y -= 8]);
  }

  for (const across of [1, -1, 1, -1]) await moveTo([x + across, y]);
  await tab.touch("touchEnd");
}

// Where the table is on the page, at each font size and width.
async function places(tab) {
  const found = {};
  for (const fontSize of [16, 20, 24]) {
    await tab.setFontSize(fontSize);
    for (const width of [288, 320, 360, 412, 568, 900]) {
      await tab.resize(width, 740);
      await tab.scrollTo("html", "start");
      found[`size ${fontSize}, ${width} wide`] = await tab.boxOf("#play-table");
    }
  }

  return found;
}

async function press(tab, label) {
  await tab.scrollTo(label.startsWith("Day") ? ".days" : ".play > .row");
  await tab.click(label);
}

async function overlapTwoLids(tab) {
  await press(tab, "Show me how");

  // A lid can't be gripped while it's still sliding into place.
  await tab.waitUntilStill();
  await tab.scrollTo("#play-table");
  await tab.drag(await gripOn(tab, "A"), await gripOn(tab, "B"));
}

// Each has the words that it brings up. The date counts too, since midnight may come during a drag.
const changes = [
  ["still to cover", tab => tab.scrollTo("#play-table").then(() => dragToTray(tab))],
  ["Packed", tab => press(tab, "Show me how")],
  ["The egg for Mar 1", tab => tab.wakeNextDay()],
  ["has to stay bare", tab => press(tab, "Day after")],
  ["Some lids overlap", overlapTwoLids],
];

await withTab(async tab => {
  await tab.useTouchScreen();
  for (const [fontSize, width] of [[20, 360], [24, 412], [16, 288]]) {
    await openPuzzle(tab, fontSize, width);
    await dragToTray(tab);
  }

  await openPuzzle(tab, 16, 360);
  const start = await places(tab);
  for (const [words, change] of changes) {
    await change(tab);
    await tab.waitForText(words);
    assert.deepEqual(await places(tab), start, `the table moved for "${words}"`);
  }
});
