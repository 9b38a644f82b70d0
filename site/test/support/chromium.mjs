// Starts and stops Chromium, and talks to it over a pipe.
import { spawn } from "node:child_process";
import { once } from "node:events";
import { Tab, patienceMs } from "./tab.mjs";

export class Browser {
  constructor(profile) {
    // It loads only this site, and its sandbox can't start in a container. It's detached so that
    // its processes make one group, and it still ends when its pipe closes.
    this.chromium = spawn(
      process.env.CHROME_PATH ?? process.env.CHROME ?? "chromium",
      ["--headless", "--no-sandbox", "--disable-background-networking", "--force-color-profile=srgb",
        "--hide-scrollbars", "--remote-debugging-pipe", `--user-data-dir=${profile}`],
      { detached: true, stdio: ["ignore", "ignore", "ignore", "pipe", "pipe"] },
    );
    this.closed = once(this.chromium, "close");
    this.send = connect(this.chromium);
  }

  async openTab(port, options) {
    const { targetId } = await this.send("Target.createTarget", { url: "about:blank", ...options });
    const { sessionId } = await this.send("Target.attachToTarget", { targetId, flatten: true });
    const tab = new Tab((method, params) => this.send(method, params, sessionId), port);
    await tab.resize(1280, 1100);
    await tab.fixDate();
    return tab;
  }

  async close() {
    await this.send("Browser.close").catch(() => this.chromium.kill());
    await this.closed;
  }

  async kill() {
    process.kill(-this.chromium.pid, "SIGKILL");
    await this.closed;
  }
}

// Chromium's DevTools protocol is JSON messages, each ended by a zero byte.
function connect(chromium) {
  const waiting = new Map();
  let lastId = 0, unread = "";
  chromium.stdio[4].setEncoding("utf8").on("data", text => {
    const messages = (unread + text).split("\0");
    unread = messages.pop();
    for (const message of messages.map(JSON.parse)) waiting.get(message.id)?.(message);
  });

  return (method, params, sessionId) => new Promise((resolve, reject) => {
    setTimeout(() => reject(new Error(`Chromium didn't answer ${method}`)), patienceMs).unref();
    waiting.set(++lastId, ({ result, error }) => error ? reject(new Error(error.message)) : resolve(result));
    chromium.stdio[3].write(JSON.stringify({ id: lastId, method, params, sessionId }) + "\0");
  });
}
