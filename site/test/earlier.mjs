#!/usr/bin/env node
// Each format that has been saved in a real browser's storage is read, and hides the ones before it.
import assert from "node:assert/strict";
import { drawnCut } from "./support/pictures.mjs";
import { openCut, store } from "./support/saves.mjs";
import { withTab } from "./support/session.mjs";

await withTab(async tab => {
  await tab.visit("/");
  for (const [area, tray, cut] of [["local", "fifteen", "AAA..-.....-....."], ["unsent", "square", "....-AAAA-....-...."]]) {
    await store(tab, area, "one-egg-over", JSON.stringify({ open_tray: tray, drafts: { [tray]: cut } }));
    await tab.visit("/");
    assert.equal(await drawnCut(tab), cut);
  }

  // The page's own save is in today's format, and so is the one that then replaces it.
  await tab.click("Clear");
  await tab.visit("/");
  assert.equal(await drawnCut(tab), "....-....-....-....");
  await openCut(tab, "square", "AAAA-A.BB-ABBB-ABBB");
});
