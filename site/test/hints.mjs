#!/usr/bin/env node
// Taps on one spot go through the hints, and change no cut. A page test's finger would follow the
// button if it moved.
import assert from "node:assert/strict";
import { setTimeout as sleep } from "node:timers/promises";
import { drawnCut, findBoard } from "./support/pictures.mjs";
import { withTab } from "./support/session.mjs";

// For half a second, Stet drops a second tap that lands on another control.
const betweenTapsMs = 600;

async function swipeOnBoard(tab, from, to) {
  await tab.scrollTo("#cutting-board");
  const board = await findBoard(tab);
  await tab.swipe(board.point(...from), board.point(...to));
}

async function expectCut(tab, cut) { assert.equal(await drawnCut(tab), cut); }

// `across` is how far along the button the spot is, as a share of its width.
async function expectHints(tab, across, counts) {
  await tab.scrollTo("html", "end");
  const box = await tab.boxOfControl("Show a winning lid");
  for (const count of counts) {
    await tab.swipe([box.x + box.width * across, box.y + box.height / 2]);
    await sleep(betweenTapsMs);
    assert.equal(await tab.run(() => document.querySelectorAll(".hints .lid").length), count);
  }
}

await withTab(async tab => {
  await tab.useTouchScreen();
  await tab.resize(375, 667);
  await tab.visit("/");
  await swipeOnBoard(tab, [2, 1], [2, 0]);
  await tab.waitForText("Always one egg over!");
  await swipeOnBoard(tab, [0, 2], [0, 1]);
  await tab.waitForText("Piece A is too small");

  // On the desk, the taps are on the bulb.
  for (const [width, height, across] of [[375, 667, 0.5], [320, 568, 0.5], [412, 915, 0.5], [1280, 900, 0.12]]) {
    await tab.resize(width, height);
    await expectHints(tab, across, [1, 2, 0]);
    await expectCut(tab, "ABBB-A.BB-CCCC");
  }

  await tab.visit("/");
  await expectCut(tab, "ABBB-A.BB-CCCC");
  await tab.scrollTo(".result");
  await tab.click("Back to your best");
  await expectCut(tab, "AABB-A.BB-CCCC");
  await tab.scrollTo(".cutting");
  await tab.click("Undo");
  await expectCut(tab, "ABBB-A.BB-CCCC");

  await tab.scrollTo(".trays");
  await tab.click("Flat");
  await tab.resize(320, 568);
  await expectHints(tab, 0.5, [1, 2, 3, 0]);
});
