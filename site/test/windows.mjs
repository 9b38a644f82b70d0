#!/usr/bin/env node
// A window that nobody touches may find a win and save it just as the player taps in another.
import assert from "node:assert/strict";
import { setTimeout as sleep } from "node:timers/promises";
import { drawnCut, findBoard } from "./support/pictures.mjs";
import { withTab } from "./support/session.mjs";

const stallMs = 1000;

// A window can miss what another saves in the few milliseconds before it writes. This stretches
// those, so that the tap is sure to fall in them.
function stallNextWrite(ms) {
  const setItem = Storage.prototype.setItem;
  Storage.prototype.setItem = function (...args) {
    Storage.prototype.setItem = setItem;
    for (const end = performance.now() + ms; performance.now() < end;);
    setItem.apply(this, args);
  };
}

await withTab(async (first, { openWindow }) => {
  await first.visit("/");
  const idle = await openWindow();
  await idle.visit("/");
  await idle.run(stallNextWrite, stallMs);

  const board = await findBoard(first);
  await first.drag(board.point(2, 1), board.point(2, 0));
  await first.mouse("mousePressed", board.point(0, 0));
  await first.waitForText("Always one egg over!");
  await sleep(stallMs / 3);
  await first.mouse("mouseReleased", board.point(0, 0));
  await sleep(2 * stallMs);
  for (const tab of [first, idle]) assert.equal(await drawnCut(tab), ".ABB-D.BB-CCCC");

  for (const cut of ["AABB-A.BB-CCCC", "AABB-A.BB-ACCC"]) {
    await first.click("Undo");
    assert.equal(await drawnCut(first), cut);
  }

  for (let i = 0; i < 2; i++) await first.click("Redo");
  for (const tab of [first, idle]) {
    await tab.visit("/");
    await tab.waitForText("Won with 3 lids");
    assert.equal(await drawnCut(tab), ".ABB-D.BB-CCCC");
  }
});
