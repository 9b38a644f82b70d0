#!/usr/bin/env node
// The puzzle's table keeps still under the words above it. A page test can't change the font size.
import assert from "node:assert/strict";
import { withTab } from "./chromium.mjs";

const message = tab => tab.run(() => document.querySelector("#play-status").innerText.trim());

async function openPuzzle(tab, fontSize, width) {
  await tab.setFontSize(fontSize);
  await tab.resize(width, 740);
  await tab.visit("/?lids=AAAA-A.BB-ABBB&tray=dozen");
  await tab.scrollTo("#play-table", "end");
}

// Drags lid A straight up until it just reaches the tray, and then a pixel from side to side.
async function dragToTray(tab) {
  const [start, first] = [await tab.boxOf("#play-table"), await message(tab)];
  const bump = await tab.boxOf("#play-table [data-letter=A] circle");
  let [x, y] = [bump.x + bump.width / 2, bump.y + bump.height / 2];
  const moveTo = async point => {
    await tab.touch("touchMove", point);
    assert.deepEqual(await tab.boxOf("#play-table"), start);
  };

  await tab.touch("touchStart", [x, y]);
  while (await message(tab) === first) {
    assert.ok(y > start.y, "the lid never reached the tray");
    await moveTo([x, y -= 8]);
  }

  for (const across of [1, -1, 1, -1]) await moveTo([x + across, y]);
  await tab.touch("touchEnd");
}

await withTab(async tab => {
  await tab.useTouchScreen();
  for (const [fontSize, width] of [[20, 360], [24, 412], [16, 288]]) {
    await openPuzzle(tab, fontSize, width);
    await dragToTray(tab);
  }
});
