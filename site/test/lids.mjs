#!/usr/bin/env node
// On the screen, each lid is painted over just the eggs that it covers, however it's turned.
import assert from "node:assert/strict";
import { assertPacking, findPicture, findPictures } from "./support/pictures.mjs";
import { openCut } from "./support/saves.mjs";
import { withTab } from "./support/session.mjs";

// None of these lids is its own mirror image, so one that's drawn flipped shows.
const winner = "ECCCCC-ECCDDD-E.ABBD-EAABBD-EAAABD";
const withHole = "AAAA-A.AB-AAAB-BBBB";

async function painted(tab, selector) { return (await findPicture(tab, selector)).painted(); }

await withTab(async tab => {
  await openCut(tab, "square", withHole);
  assert.equal(await painted(tab, "#cutting-board"), withHole);

  await openCut(tab, "flat", winner);
  await tab.waitForText("All 30 eggs can be left out!");
  const [cutting, eggs] = await findPictures(tab, "#cutting-board, #verdict-board");
  assert.equal(cutting.painted(), winner);
  for (const [row, column] of [[0, 0], [1, 4], [4, 2]]) {
    await tab.clickAt(...eggs.point(row, column));
    await tab.waitForText(`This leaves out the egg in row ${row + 1}, column ${column + 1}.`);
    assertPacking(await painted(tab, "#packing-board"), winner, row, column);
  }

  await tab.click("Play or print it");
  await tab.waitForText("Today's egg");
  await tab.click("Show me how");
  await tab.waitForText("Packed, with just the right egg over!");

  // It's day 20,878, and 20,878 * 7 leaves 16 over 30.
  assertPacking(await painted(tab, "#play-table"), winner, 2, 4);
});
