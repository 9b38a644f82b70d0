// Every script starts here, with the built site open in a real Chromium. A script is for whatever a
// page test can't see or do, and its opening comment says what that is.
import { existsSync } from "node:fs";
import { cp, mkdtemp, rm } from "node:fs/promises";
import { tmpdir } from "node:os";
import { join } from "node:path";
import { Browser } from "./chromium.mjs";
import { serve } from "./server.mjs";

// Calls `check` with a tab, and then stops the browser and the server. `check` is also given the
// functions below, each of which returns a new tab.
export async function withTab(check) {
  const server = await serve(process.env.SITE);
  const folder = await mkdtemp(join(tmpdir(), "eggs-"));
  const [profile, wreck] = [join(folder, "profile"), join(folder, "wreck")];
  const { port } = server.address();
  let browser = new Browser(profile);

  const openWindow = () => browser.openTab(port, { newWindow: true });

  function start() {
    browser = new Browser(profile);
    return browser.openTab(port);
  }

  async function restart() {
    await browser.close();
    return start();
  }

  // Kills the browser without warning, and starts it again. From the second call on, it starts with
  // what the first kill left on the disk, so that several things can be tried after one crash.
  async function crash() {
    await browser.kill();
    const [from, to] = existsSync(wreck) ? [wreck, profile] : [profile, wreck];
    await rm(to, { recursive: true, force: true, maxRetries: 5 });
    await cp(join(from, "Default"), join(to, "Default"), { recursive: true });
    return start();
  }

  try {
    await check(await browser.openTab(port), { openWindow, restart, crash });
  } finally {
    await browser.close();
    server.close();
    await rm(folder, { recursive: true, force: true, maxRetries: 5 });
  }
}
