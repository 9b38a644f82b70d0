#!/usr/bin/env node
// What the player has cut and won is still there after the browser is killed.
import assert from "node:assert/strict";
import { setTimeout as sleep } from "node:timers/promises";
import { withTab } from "./chromium.mjs";
import { findPictures } from "./pictures.mjs";

// A save reaches the disk well within this, and Chromium's own delay for localStorage is longer.
const savingMs = 3000;

await withTab(async (tab, { crash }) => {
  await tab.visit("/");
  let [board] = await findPictures(tab, "#cutting-board");

  // Lid A loses its last egg, and lid C takes it.
  await tab.drag(board.point(2, 1), board.point(2, 0));
  await tab.waitForText("Won with 3 lids");
  await sleep(savingMs);

  tab = await crash();
  await tab.visit("/");
  await tab.waitForText("Won with 3 lids");
  [board] = await findPictures(tab, "#cutting-board");
  assert.equal(board.painted(), "AABB-A.BB-CCCC");
});
