// Opens the built site in Chromium, to send it raw input or record what it sends to the speakers.
import { spawn } from "node:child_process";
import { once } from "node:events";
import { mkdtemp, readFile, rm } from "node:fs/promises";
import { createServer } from "node:http";
import { tmpdir } from "node:os";
import { extname, join } from "node:path";

export const rate = 48_000;

// This runs in the page, before the page's own script. Its AudioContext is the browser's offline
// one, which has the same nodes. Time only passes in `pass`, so a busy machine records the same.
function setUpStudio(rate, seconds) {
  let frameTime = 0, audioTime = 0, isRunning = false, context = null, lastFrame = 0;
  const frames = new Map();
  window.requestAnimationFrame = callback => (frames.set(++lastFrame, callback), lastFrame);
  window.cancelAnimationFrame = id => frames.delete(id);

  // As on a phone, it starts out suspended, and its clock stands still until it's resumed.
  window.AudioContext = class extends OfflineAudioContext {
    constructor() {
      super(2, seconds * rate, rate);
      context = this;
    }
    get currentTime() { return audioTime; }
    get state() { return isRunning ? "running" : "suspended"; }
    async resume() { isRunning = true; }
  };

  window.studio = {
    suspend() { isRunning = false; },
    async pass(seconds) {
      for (let count = 0; count < seconds * 60; count++) {
        frameTime += 1000 / 60;
        if (isRunning) audioTime += 1 / 60;
        const due = [...frames.values()];
        frames.clear();
        for (const callback of due) callback(frameTime);
        await scheduler.postTask(() => {});
      }
    },
    async ears() {
      const buffer = await context?.startRendering();
      return [0, 1].map(ear => buffer ? [...buffer.getChannelData(ear)] : []);
    },
  };
}

function serve(folder) {
  const types = { ".html": "text/html", ".js": "text/javascript", ".svg": "image/svg+xml" };
  return createServer(async (request, response) => {
    const path = join(folder, request.url === "/" ? "index.html" : request.url);
    const body = await readFile(path).catch(() => null);
    response.writeHead(body ? 200 : 404, { "content-type": types[extname(path)] ?? "text/plain" });
    response.end(body);
  }).listen(0, "127.0.0.1").unref();
}

// Returns a function that makes a call of the DevTools protocol, whose messages end in a zero byte.
function connect(chromium) {
  const waiting = new Map();
  let lastId = 0, unread = "";
  chromium.stdio[4].setEncoding("utf8").on("data", text => {
    const messages = text.split("\0");
    messages[0] = unread + messages[0];
    unread = messages.pop();
    for (const reply of messages.map(text => JSON.parse(text))) waiting.get(reply.id)?.(reply);
  });

  return async (method, params = {}, sessionId) => {
    const id = ++lastId;
    chromium.stdio[3].write(JSON.stringify({ id, method, params, sessionId }) + "\0");
    const { result, error } = await new Promise(resolve => waiting.set(id, resolve));
    if (error || result.exceptionDetails) throw new Error(JSON.stringify(error ?? result));
    return result;
  };
}

export async function openStudio(site) {
  const profile = await mkdtemp(join(tmpdir(), "xylophone-"));
  const flags = ["--headless", "--remote-debugging-pipe", `--user-data-dir=${profile}`];
  if (process.env.STET_NO_BROWSER_SANDBOX === "1") flags.push("--no-sandbox");
  const chromium = spawn(process.env.CHROME_PATH ?? "chromium", flags, {
    stdio: ["ignore", "ignore", "ignore", "pipe", "pipe"],
  });
  await once(chromium, "spawn");
  const call = connect(chromium), server = serve(site);
  await once(server, "listening");

  // Lets `play` use a new page, which has room for this many seconds of sound, and returns its result.
  async function visit(play, seconds = 1) {
    const { browserContextId } = await call("Target.createBrowserContext");
    const { targetId } = await call("Target.createTarget", { url: "about:blank", browserContextId });
    const { sessionId } = await call("Target.attachToTarget", { targetId, flatten: true });
    const send = (method, params) => call(method, params, sessionId);
    const run = async expression =>
      (await send("Runtime.evaluate", { expression, awaitPromise: true, returnByValue: true }))
        .result.value;

    await send("Page.enable");
    await send("Page.addScriptToEvaluateOnNewDocument", {
      source: `(${setUpStudio})(${rate}, ${seconds})`,
    });
    await send("Page.navigate", { url: `http://127.0.0.1:${server.address().port}/` });
    while (!await run(`document.querySelector(".bar") !== null`)) await run("window.studio?.pass(0.1)");

    const result = await play({
      run,
      wait: seconds => run(`studio.pass(${seconds})`),
      resize: (width, height) =>
        send("Emulation.setDeviceMetricsOverride", { width, height, deviceScaleFactor: 1, mobile: false }),
      suspendSound: () => run("studio.suspend()"),
      click: label => run(`[...document.querySelectorAll("button")]
        .find(button => (button.ariaLabel ?? button.textContent) === "${label}").click()`),
      async type(letters) {
        for (const key of letters) await send("Input.dispatchKeyEvent", { type: "keyDown", key });
      },
      press: (key, modifiers) => send("Input.dispatchKeyEvent", { type: "keyDown", key, modifiers }),

      // `button` is the one that's going down or up, or else the one that's held.
      async mouse(type, selector, button = "none") {
        const [x, y] = await run(`(box => [box.x + box.width / 2, box.y + box.height / 2])(
          document.querySelector("${selector}").getBoundingClientRect())`);
        const clickCount = type === "mouseMoved" ? 0 : 1;
        await send("Input.dispatchMouseEvent", { type, x, y, button, clickCount });
      },
    });

    await call("Target.disposeBrowserContext", { browserContextId });
    return result;
  }

  // Returns each ear's samples from the first sound on.
  const record = (seconds, play) => visit(async page => {
    await play(page);
    const [left, right] = await page.run("studio.ears()");
    return { left, right };
  }, seconds);

  async function close() {
    server.close();
    call("Browser.close");
    await once(chromium, "exit");
    await rm(profile, { recursive: true, force: true, maxRetries: 5 });
  }

  return { visit, record, close };
}
