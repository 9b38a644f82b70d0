#!/usr/bin/env node
// The page waits for its storage as it opens, and still has to work if that never comes.
import assert from "node:assert/strict";
import { drawnCut, findBoard } from "./support/pictures.mjs";
import { withTab } from "./support/session.mjs";

function refuse(...names) {
  for (const name of names) {
    Object.defineProperty(window, name, { get() { throw new DOMException("Blocked", "SecurityError"); } });
  }
}

function neverAnswer() { IDBFactory.prototype.open = () => new EventTarget(); }

await withTab(async (_, { openWindow }) => {
  for (const [canSave, ...fault] of [[false, refuse, "localStorage", "indexedDB"], [false, neverAnswer], [true, refuse, "indexedDB"]]) {
    const tab = await openWindow();
    await tab.runAsPagesOpen(...fault);
    await tab.visit("/");
    const board = await findBoard(tab);
    await tab.drag(board.point(2, 1), board.point(2, 0));
    await tab.waitForText("Won with 3 lids");
    assert.equal(await drawnCut(tab), "AABB-A.BB-CCCC");
    assert.equal(await tab.run(() => document.body.innerText.includes("couldn't be saved")), !canSave);
    await tab.visit("/");
    assert.equal(await drawnCut(tab), canSave ? "AABB-A.BB-CCCC" : "AABB-A.BB-ACCC");
  }
});
