#!/usr/bin/env node
// A board that's partly off the screen stays under the finger. A page test's finger would first
// scroll all of it into view.
import assert from "node:assert/strict";
import { openCut } from "./support/saves.mjs";
import { withTab } from "./support/session.mjs";

await withTab(async tab => {
  await tab.resize(412, 915);
  await openCut(tab, "dozen", "AABB-A.BB-ACCC");
  await tab.run(() => scrollBy(0, 2000));
  const place = () => tab.boxOf("#cutting-board");

  const start = await place();
  assert.ok(start.y < 0, "the whole board is in sight");
  for (const [type, column] of [["touchStart", 0], ["touchMove", 1]]) {
    await tab.touch(type, [start.x + start.width * (column + 0.5) / 4, start.y + start.height * 0.8]);
    assert.deepEqual(await place(), start);
  }

  await tab.waitForText("Piece C is too small");
  assert.deepEqual(await place(), start);
});
