#!/usr/bin/env node
// What the player has cut and won is still there after the browser is killed, whatever they do as
// the page opens.
import assert from "node:assert/strict";
import { setTimeout as sleep } from "node:timers/promises";
import { drawnCut, findBoard } from "./support/pictures.mjs";
import { withTab } from "./support/session.mjs";
import { middleOf } from "./support/tab.mjs";

// A save reaches the disk well within this, and Chromium's own delay for localStorage is longer.
const savingMs = 3000;

const cuts = { Score: "AAAA.-.....-.....-.....", Flat: "AAAAA.-......-......-......-......", Dozen: "AABB-A.BB-CCCC" };

// What a crash took comes back from IndexedDB. This holds up the first database that's opened, so
// that a click is sure to be early.
function slowDisk(ms) {
  const open = IDBFactory.prototype.open;
  window.diskIsAwake = new Promise(wake => IDBFactory.prototype.open = function (...args) {
    IDBFactory.prototype.open = open;
    const request = open.apply(this, args);
    request.addEventListener("success", event => {
      event.stopImmediatePropagation();
      setTimeout(() => wake(request.dispatchEvent(new Event("success"))), ms);
    }, { once: true });
    return request;
  });
}

async function cut(tab, tray, from, to) {
  await tab.click(tray);
  const board = await findBoard(tab);
  await tab.drag(board.point(...from), board.point(...to));

  // On a busy machine the page may have opened before it could save, and then it says so.
  await tab.waitForText("couldn't be saved", { isShown: false });
}

// Returns the name of the tray that was tapped.
async function tapCorner(tab) {
  await tab.clickAt(...middleOf(await tab.boxOf("#cutting-board .cup")));
  return tab.run(() => document.querySelector(".trays [aria-pressed=true]").ariaLabel);
}

async function expectWork(tab, tapped) {
  await tab.waitForText("Won with 3 lids");
  for (const [tray, saved] of Object.entries(cuts)) {
    await tab.click(tray);
    const drawn = await drawnCut(tab);
    const withTap = tray === "Dozen" ? ".ABB-D.BB-CCCC" : "." + saved.slice(1);
    assert.ok(drawn === saved || tray === tapped && drawn === withTap, `the ${tray} has ${drawn}`);
  }
}

async function tapCornerOf(tray, tab) {
  await tab.click(tray);
  return tapCorner(tab);
}

// Each has how long the disk takes. The crash took the Dozen's last cut, and the Flat's only one.
const firstSteps = [
  [0, async () => {}],
  [500, tab => tab.click("Dozen")],
  [500, tapCorner],
  [500, tab => tapCornerOf("Flat", tab)],
  [4000, tab => tapCornerOf("Dozen", tab)],
];

await withTab(async (tab, { restart, crash }) => {
  await tab.visit("/");
  await cut(tab, "Score", [0, 0], [0, 3]);
  tab = await restart();
  await tab.visit("/");
  await cut(tab, "Flat", [0, 0], [0, 4]);
  await cut(tab, "Dozen", [2, 1], [2, 0]);
  await tab.waitForText("Won with 3 lids");
  await sleep(savingMs);

  for (const [delayMs, firstStep] of firstSteps) {
    tab = await crash();
    await tab.runAsPagesOpen(slowDisk, delayMs);
    await tab.visit("/");
    const tapped = await firstStep(tab);
    await tab.run(() => diskIsAwake);
    await expectWork(tab, tapped);
    await tab.visit("/");
    await expectWork(tab, tapped);
  }
});
