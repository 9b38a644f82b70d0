#!/usr/bin/env node
// The eggs are painted the colors that their verdicts call for, in the light and in the dark.
import assert from "node:assert/strict";
import { colorName, findPicture, findPictures, findTable } from "./support/pictures.mjs";
import { withTab } from "./support/session.mjs";

// Each entry's swatch is at the start of its line.
async function legend(tab) {
  const colorAt = await tab.screenshot();
  const entries = await tab.run(() => [...document.querySelectorAll(".legend li")].map(
    entry => ({ text: entry.innerText, ...entry.getBoundingClientRect().toJSON() }),
  ));
  return entries.map(({ text, x, y, height }) => `${text}: ${colorName(colorAt(x + 5, y + height / 2))}`);
}

await withTab(async tab => {
  for (const scheme of ["light", "dark"]) {
    await tab.setMedia("screen", scheme);
    await tab.visit("/");
    await tab.waitForText("10 of 12 eggs can be left out");
    let [board, packing] = await findPictures(tab, "#verdict-board, #packing-board");
    assert.equal(board.verdicts(), "oooo-xoox-oooo");
    assert.equal(packing.verdict(0, 0), "o");
    assert.deepEqual(await legend(tab), ["Can be left out: green", "Can't: red", "Undecided: pale"]);

    // Beside a red egg there's no packing, and no other egg there has a color.
    await tab.clickAt(...board.point(1, 0));
    await tab.waitForText("No way to pack");
    [board, packing] = await findPictures(tab, "#verdict-board, #packing-board");
    assert.equal(board.verdicts(), "oooo-xoox-oooo");
    assert.deepEqual([packing.verdict(1, 0), packing.verdict(1, 3)], ["x", "?"]);

    await tab.click("Clear");
    await tab.waitForText("Every egg is undecided");
    board = await findPicture(tab, "#verdict-board");
    assert.equal(board.verdicts(), "????-????-????");
    await tab.click("Undo");
    await tab.waitForText("10 of 12 eggs can be left out");

    // In a puzzle the day's egg stands out, but it isn't green until the lids are round it.
    await tab.visit("/?lids=AAAA-A.BB-ABBB&tray=dozen");
    await tab.waitForText("Cover every egg but the starred one.");
    let table = await findTable(tab);
    assert.doesNotMatch(table.shell(2, 2), /green|red|pale/);
    assert.equal(table.verdicts().match(/\?/g).length, 11);
    await tab.click("Show me how");
    await tab.waitForText("Packed, with just the right egg over!");
    table = await findTable(tab);
    assert.equal(table.shell(2, 2), "green");
  }
});
