// Opens the built site in Chromium, for the checks that a page test can't make: what color a pixel
// is, whether the browser was asked to print, and what outlasts a crash.
import { spawn } from "node:child_process";
import { once } from "node:events";
import { existsSync } from "node:fs";
import { cp, mkdtemp, readFile, rm } from "node:fs/promises";
import { createServer } from "node:http";
import { tmpdir } from "node:os";
import { extname, join } from "node:path";
import { setTimeout as sleep } from "node:timers/promises";
import { inflateSync } from "node:zlib";

const patienceMs = 60_000;
const pixelRatio = 2;
const contentTypes = { ".html": "text/html", ".js": "text/javascript", ".css": "text/css", ".svg": "image/svg+xml" };

// Calls `check` with a tab, and then stops the browser and the server. `check` is also given the
// functions below, each of which returns a new tab.
export async function withTab(check) {
  const server = await serve(process.env.SITE);
  const folder = await mkdtemp(join(tmpdir(), "eggs-"));
  const [profile, wreck] = [join(folder, "profile"), join(folder, "wreck")];
  const { port } = server.address();
  let browser = new Browser(profile);

  const openWindow = () => browser.openTab(port, { newWindow: true });

  function start() {
    browser = new Browser(profile);
    return browser.openTab(port);
  }

  async function restart() {
    await browser.close();
    return start();
  }

  // Kills the browser without warning, and starts it again. From the second call on, it starts with
  // what the first kill left on the disk, so that several things can be tried after one crash.
  async function crash() {
    await browser.kill();
    const [from, to] = existsSync(wreck) ? [wreck, profile] : [profile, wreck];
    await rm(to, { recursive: true, force: true, maxRetries: 5 });
    await cp(join(from, "Default"), join(to, "Default"), { recursive: true });
    return start();
  }

  try {
    await check(await browser.openTab(port), { openWindow, restart, crash });
  } finally {
    await browser.close();
    server.close();
    await rm(folder, { recursive: true, force: true, maxRetries: 5 });
  }
}

class Browser {
  constructor(profile) {
    // It loads only this site, and its sandbox can't start in a container. It's detached so that
    // its processes make one group, and it still ends when its pipe closes.
    this.chromium = spawn(
      process.env.CHROME_PATH ?? process.env.CHROME ?? "chromium",
      ["--headless", "--no-sandbox", "--disable-background-networking", "--force-color-profile=srgb",
        "--hide-scrollbars", "--remote-debugging-pipe", `--user-data-dir=${profile}`],
      { detached: true, stdio: ["ignore", "ignore", "ignore", "pipe", "pipe"] },
    );
    this.closed = once(this.chromium, "close");
    this.send = connect(this.chromium);
  }

  async openTab(port, options) {
    const { targetId } = await this.send("Target.createTarget", { url: "about:blank", ...options });
    const { sessionId } = await this.send("Target.attachToTarget", { targetId, flatten: true });
    const tab = new Tab((method, params) => this.send(method, params, sessionId), port);
    await tab.resize(1280, 1100);
    await tab.fixDate();
    return tab;
  }

  async close() {
    await this.send("Browser.close").catch(() => this.chromium.kill());
    await this.closed;
  }

  async kill() {
    process.kill(-this.chromium.pid, "SIGKILL");
    await this.closed;
  }
}

async function serve(folder) {
  const server = createServer(async (request, response) => {
    const { pathname } = new URL(request.url, "http://127.0.0.1");
    const file = join(folder, pathname === "/" ? "index.html" : pathname);
    const body = await readFile(file).catch(() => null);
    response.writeHead(body ? 200 : 404, { "content-type": contentTypes[extname(file)] ?? "text/plain" });
    response.end(body);
  });

  await once(server.listen(0, "127.0.0.1"), "listening");
  return server;
}

// Chromium's DevTools protocol is JSON messages, each ended by a zero byte.
function connect(chromium) {
  const waiting = new Map();
  let lastId = 0, unread = "";
  chromium.stdio[4].setEncoding("utf8").on("data", text => {
    const messages = (unread + text).split("\0");
    unread = messages.pop();
    for (const message of messages.map(JSON.parse)) waiting.get(message.id)?.(message);
  });

  return (method, params, sessionId) => new Promise((resolve, reject) => {
    setTimeout(() => reject(new Error(`Chromium didn't answer ${method}`)), patienceMs).unref();
    waiting.set(++lastId, ({ result, error }) => error ? reject(new Error(error.message)) : resolve(result));
    chromium.stdio[3].write(JSON.stringify({ id: lastId, method, params, sessionId }) + "\0");
  });
}

class Tab {
  constructor(send, port) {
    this.send = send;
    this.port = port;
  }

  // Only what fits in the window can be clicked or read.
  resize(width, height) {
    return this.send("Emulation.setDeviceMetricsOverride", { width, height, deviceScaleFactor: pixelRatio, mobile: false });
  }

  // The page's buttons and text are larger on one.
  useTouchScreen() { return this.send("Emulation.setTouchEmulationEnabled", { enabled: true }); }

  // This is the browser's own setting, which is usually 16.
  setFontSize(size) { return this.send("Page.setFontSizes", { fontSizes: { standard: size } }); }

  // It's always 2027-03-01, as in the page tests, so that the day's egg is always the same one.
  async fixDate() {
    await this.send("Page.enable");
    await this.send("Emulation.setTimezoneOverride", { timezoneId: "UTC" });
    await this.runAsPagesOpen(() => Date.now = () => Date.parse("2027-03-01T09:00Z") + Math.floor(performance.now()));
  }

  // Like `run`, but in each page from now on, before its own script.
  runAsPagesOpen(code, ...args) {
    return this.send("Page.addScriptToEvaluateOnNewDocument", { source: `(${code})(...${JSON.stringify(args)})` });
  }

  // Puts the clock on by a day, without running any timer.
  skipDay() {
    return this.run(() => {
      const now = Date.now;
      Date.now = () => now() + 24 * 60 * 60 * 1000;
    });
  }

  setMedia(media, scheme) {
    return this.send("Emulation.setEmulatedMedia", { media, features: [{ name: "prefers-color-scheme", value: scheme }] });
  }

  async visit(address) {
    await this.send("Page.navigate", { url: `http://127.0.0.1:${this.port}${address}` });
    await this.waitForText("Always One Egg Over");
  }

  // Opens the page on a cut that has a red egg, and waits for the search. It's put where an earlier
  // version saved, so this only works until the page has saved a cut or a tray itself.
  async openCut(tray, cut) {
    await this.visit("/");
    await this.run(text => localStorage.setItem("one-egg-over", text), JSON.stringify({ open_tray: tray, drafts: { [tray]: cut } }));
    await this.visit("/");
    await this.waitForText("Reshape the lids");
  }

  // Runs a function in the page. Its arguments and its result have to be plain data.
  async run(code, ...args) {
    const { result, exceptionDetails } = await this.send("Runtime.evaluate", {
      expression: `(${code})(...${JSON.stringify(args)})`, awaitPromise: true, returnByValue: true,
    });
    if (exceptionDetails) throw new Error(result.description);
    return result.value;
  }

  async waitForText(text, { isShown = true } = {}) {
    const deadline = Date.now() + patienceMs;
    while (await this.run(text => document.body?.innerText.includes(text), text) !== isShown) {
      if (Date.now() > deadline) throw new Error(`The page never ${isShown ? "said" : "stopped saying"} "${text}"`);
      await sleep(20);
    }
  }

  mouse(type, [x, y]) { return this.send("Input.dispatchMouseEvent", { type, x, y, button: "left", clickCount: 1 }); }

  async drag(from, to) {
    for (const [type, point] of [["mouseMoved", from], ["mousePressed", from], ["mouseMoved", to], ["mouseReleased", to]]) {
      await this.mouse(type, point);
    }
  }

  clickAt(x, y) { return this.drag([x, y], [x, y]); }

  async click(label) {
    const box = await this.boxOfControl(label);
    await this.clickAt(box.x + box.width / 2, box.y + box.height / 2);
  }

  // The type is touchStart or touchMove, or else touchEnd, which takes no point.
  touch(type, ...points) {
    return this.send("Input.dispatchTouchEvent", { type, touchPoints: points.map(([x, y]) => ({ x, y })) });
  }

  // A finger goes down on the first point, moves through any others, and is lifted. If it were lifted
  // on the move, Chromium would take that for a fling, and ignore the next tap.
  async swipe(from, ...rest) {
    await this.touch("touchStart", from);
    for (const point of rest) await this.touch("touchMove", point);
    if (rest.length > 0) await sleep(200);
    await this.touch("touchEnd");
  }

  boxOfControl(label) {
    return this.run(label => {
      const controls = [...document.querySelectorAll("button, label, a")];
      const control = controls.find(it => (it.ariaLabel ?? it.innerText.trim()) === label);
      return control.getBoundingClientRect().toJSON();
    }, label);
  }

  // Where an element is, once the page has had time to answer the last step.
  boxOf(selector) {
    return this.run(async selector => {
      for (let i = 0; i < 3; i++) await new Promise(requestAnimationFrame);
      return document.querySelector(selector).getBoundingClientRect().toJSON();
    }, selector);
  }

  scrollTo(selector, block = "center") {
    return this.run((selector, block) => document.querySelector(selector).scrollIntoView({ block }), selector, block);
  }

  // Waits for everything to stop moving, and returns a function from a point to its [r, g, b].
  async screenshot() {
    await this.run(async () => {
      do await new Promise(requestAnimationFrame);
      while (document.getAnimations().some(animation => animation.playState === "running"));
    });
    const { data } = await this.send("Page.captureScreenshot", { optimizeForSpeed: true });
    const pixelAt = decodePng(Buffer.from(data, "base64"));
    return (x, y) => pixelAt(Math.floor(x * pixelRatio), Math.floor(y * pixelRatio));
  }
}

// This reads only what Chromium writes: 8 bits a channel, RGB or RGBA, and not interlaced.
function decodePng(png) {
  const [width, height] = [png.readUInt32BE(16), png.readUInt32BE(20)];
  const channels = png[25] === 6 ? 4 : 3, stride = width * channels + 1, chunks = [];
  for (let at = 8; at < png.length; at += png.readUInt32BE(at) + 12) {
    if (png.toString("ascii", at + 4, at + 8) === "IDAT") chunks.push(png.subarray(at + 8, at + 8 + png.readUInt32BE(at)));
  }

  const bytes = inflateSync(Buffer.concat(chunks));
  for (let y = 0; y < height; y++) {
    const filter = bytes[y * stride];
    for (let x = 1, at = y * stride + 1; x < stride; x++, at++) {
      const left = x > channels ? bytes[at - channels] : 0, up = y > 0 ? bytes[at - stride] : 0;
      bytes[at] += predict(filter, left, up, x > channels && y > 0 ? bytes[at - stride - channels] : 0);
    }
  }

  return (x, y) => {
    if (!(0 <= x && x < width && 0 <= y && y < height)) throw new Error(`(${x}, ${y}) is outside the window`);
    return [...bytes.subarray(y * stride + 1 + x * channels).subarray(0, 3)];
  };
}

function predict(filter, left, up, corner) {
  switch (filter) {
    case 0: return 0;
    case 1: return left;
    case 2: return up;
    case 3: return (left + up) >> 1;
  }

  const distance = value => Math.abs(left + up - corner - value);
  return [left, up, corner].reduce((best, value) => distance(value) < distance(best) ? value : best);
}
