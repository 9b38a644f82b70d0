#!/usr/bin/env node
// Printing gives today's sheet, which has lids that fit its tray and answers that are true.
import assert from "node:assert/strict";
import { assertPacking, findPictures, shapeOf } from "./support/pictures.mjs";
import { withTab } from "./support/session.mjs";
import { middleOf } from "./support/tab.mjs";

// The largest tray, with the most lids that it can have.
const winner = "ECCCCC-ECCDDD-E.ABBD-EAABBD-EAAABD";
const pixelsInMm = 96 / 25.4;
const a4InsideMargins = Math.floor((210 - 2 * 14) * pixelsInMm);

// Leaves the tab open for a day, and has it note the sheet's first date when the event next comes.
async function watchTomorrow(tab, event) {
  await tab.skipDay();
  await tab.run(event => {
    window.printed = new Promise(resolve => {
      addEventListener(event, () => resolve(document.querySelector("figcaption").textContent));
      setTimeout(resolve, 30_000, "nothing was printed");
    });
  }, event);
}

function printedFirstDay(tab) { return tab.run(() => window.printed); }

await withTab(async tab => {
  await tab.visit(`/?lids=${winner}&tray=flat`);
  await tab.click("On paper");
  await tab.waitForText("Add a page of answers");
  await tab.click("Add a page of answers");
  await tab.waitForText("Day 30");

  await tab.setMedia("print", "dark");
  await tab.resize(a4InsideMargins, 1000);
  await tab.resize(a4InsideMargins, await tab.run(() => document.documentElement.scrollHeight));
  const [tray, ...pictures] = await findPictures(tab, ".sheet .picture");
  const [cutouts, answers] = [pictures.slice(0, 5), pictures.slice(5)];

  // A browser shrinks a page that's too wide for the paper.
  assert.equal(await tab.run(() => document.documentElement.scrollWidth), a4InsideMargins);
  for (const picture of [tray, ...cutouts]) assert.equal((picture.scale * 100 / pixelsInMm).toFixed(1), "24.0");
  for (const [i, letter] of [..."ABCDE"].entries()) {
    const painted = cutouts[i].painted();
    assert.match(painted, /^[\w.-]+$/);
    assert.equal(shapeOf(painted, letter), shapeOf(winner, letter), `lid ${letter} is printed as ${painted}`);
  }

  // Each answer leaves bare the egg that has its day's number on the tray.
  const days = await tab.run(() => [...document.querySelectorAll(".calendar .day")].map(
    day => ({ number: Number(day.textContent), ...day.getBoundingClientRect().toJSON() }),
  ));
  assert.deepEqual([days.length, answers.length], [30, 30]);
  for (const { number, ...box } of days) {
    const [x, y] = middleOf(box);
    const [row, column] = [y - tray.y, x - tray.x].map(offset => Math.round(offset / tray.scale / 100));
    assertPacking(answers[number - 1].painted(), winner, row, column);
  }

  await tab.setMedia("", "light");
  await watchTomorrow(tab, "afterprint");
  await tab.send("Page.printToPDF", { pageRanges: "1" });
  assert.equal(await printedFirstDay(tab), "Day 1, Mar 2");

  // With no screen, a print that the page starts never ends. So it comes last, and is seen as it begins.
  await watchTomorrow(tab, "beforeprint");
  await tab.click("Print");
  assert.equal(await printedFirstDay(tab), "Day 1, Mar 3");
});
