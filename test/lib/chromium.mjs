// Opens the built site in Chromium, for what a page test can't do: find a word on the screen,
// change the font, turn on high contrast, or lay the page out at a real screen's density.
import { spawn } from "node:child_process";
import { once } from "node:events";
import { mkdtemp, readFile, rm } from "node:fs/promises";
import { createServer } from "node:http";
import { tmpdir } from "node:os";
import { extname, join } from "node:path";

const contentTypes = {
  ".css": "text/css",
  ".html": "text/html",
  ".js": "text/javascript",
  ".svg": "image/svg+xml",
};

const timeLimit = 5 * 60 * 1000;

// Gives `steps` a tab, on a screen with `density` of its own pixels across each of the page's.
export async function withTab(density, steps) {
  const server = await serveSite();
  const profile = await mkdtemp(join(tmpdir(), "water-"));
  const chromium = spawn(
    process.env.CHROME_PATH ?? process.env.CHROME ?? "chromium",
    [
      "--headless",
      "--no-sandbox",
      "--remote-debugging-pipe",
      `--force-device-scale-factor=${density}`,
      `--user-data-dir=${profile}`,
    ],
    { stdio: ["ignore", "ignore", "ignore", "pipe", "pipe"], timeout: timeLimit },
  );
  const exited = once(chromium, "exit");
  const call = connect(chromium);
  try {
    const { targetId } = await call("Target.createTarget", { url: "about:blank" });
    const { sessionId } = await call("Target.attachToTarget", { targetId, flatten: true });
    const origin = `http://127.0.0.1:${server.address().port}`;
    await steps(new Tab((method, params) => call(method, params, sessionId), origin));
  } finally {
    call("Browser.close").catch(() => {});
    await exited;
    server.close();
    await rm(profile, { recursive: true, force: true, maxRetries: 10 });
  }
}

async function serveSite() {
  const server = createServer(async (request, response) => {
    const path = new URL(request.url, "http://site").pathname.replace(/\/$/, "/index.html");
    const body = await readFile(join(process.env.SITE, path)).catch(() => null);
    response.writeHead(body ? 200 : 404, { "content-type": contentTypes[extname(path)] ?? "" });
    response.end(body);
  });
  await once(server.listen(0, "127.0.0.1"), "listening");
  return server;
}

// Returns a function that calls a method of the DevTools protocol.
function connect(chromium) {
  const [, , , requests, replies] = chromium.stdio;
  const waiting = new Map();
  let lastId = 0;
  let unread = "";
  replies.setEncoding("utf8").on("data", text => {
    const messages = (unread + text).split("\0");
    unread = messages.pop();
    for (const message of messages.map(it => JSON.parse(it))) {
      waiting.get(message.id)?.(message);
      waiting.delete(message.id);
    }
  });
  chromium.on("exit", () => waiting.forEach(answer => answer({ error: { message: "no reply" } })));

  return async (method, params, sessionId) => {
    const id = ++lastId;
    requests.write(JSON.stringify({ id, method, params, sessionId }) + "\0");
    const { result, error } = await new Promise(answer => waiting.set(id, answer));
    if (error) throw new Error(`${method}: ${error.message}`);
    return result;
  };
}

class Tab {
  constructor(call, origin) {
    this.call = call;
    this.origin = origin;
  }

  // Calls a function in the page. It sees only its arguments.
  async run(code, ...args) {
    const { result, exceptionDetails } = await this.call("Runtime.evaluate", {
      expression: `(${code})(...${JSON.stringify(args)})`,
      awaitPromise: true,
      returnByValue: true,
    });
    if (exceptionDetails) throw new Error(exceptionDetails.exception.description);
    return result.value;
  }

  // A script here looks only at the tablet, so the court is hidden, and needn't be painted.
  async visit(address) {
    await this.call("Page.navigate", { url: this.origin + address });
    await this.run(async () => {
      while (!document.querySelector("textarea")) await new Promise(requestAnimationFrame);
      document.querySelector("canvas").style.display = "none";
    });
    await this.nextFrame();
  }

  // The window is tall, so that all of the tablet is in it.
  async resize(width) {
    await this.call("Emulation.setDeviceMetricsOverride", {
      width,
      height: 2400,
      deviceScaleFactor: 0,
      mobile: width < 640,
    });
    await this.nextFrame();
  }

  async turnOnHighContrast(scheme) {
    await this.call("Emulation.setEmulatedMedia", {
      features: [
        { name: "forced-colors", value: "active" },
        { name: "prefers-color-scheme", value: scheme },
      ],
    });
  }

  // Returns that part of the page, as a PNG in base 64.
  async picture(clip) {
    return (await this.call("Page.captureScreenshot", { clip: { ...clip, scale: 1 } })).data;
  }

  // Replaces what's on the tablet.
  async write(speech) {
    await this.run(() => {
      document.querySelector("textarea").focus();
      document.querySelector("textarea").select();
    });
    await this.call("Input.insertText", { text: speech });
    await this.nextFrame();
  }

  async click({ x, y }, clickCount = 1) {
    await Promise.all(["mousePressed", "mouseReleased"].map(type =>
      this.call("Input.dispatchMouseEvent", { type, x, y, button: "left", clickCount })));
  }

  async doubleClick(point) {
    await this.click(point);
    await this.click(point, 2);
  }

  async pressBackspace() {
    await this.call("Input.dispatchKeyEvent", { type: "keyDown", windowsVirtualKeyCode: 8 });
  }

  // Waits until the browser has laid out and painted one more frame.
  nextFrame() {
    return this.run(() => new Promise(done => requestAnimationFrame(() => setTimeout(done))));
  }
}
