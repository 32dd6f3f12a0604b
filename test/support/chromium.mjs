// Opens the built site in Chromium, for what a page test can't do.
import { spawn } from "node:child_process";
import { once } from "node:events";
import fs from "node:fs";
import http from "node:http";
import os from "node:os";
import path from "node:path";
import { setTimeout as sleep } from "node:timers/promises";

export const sampleSave = fs.readFileSync(new URL("../../site/src/golden/night_27.json", import.meta.url), "utf8");

const contentTypes = { ".html": "text/html", ".js": "text/javascript", ".svg": "image/svg+xml" };

// Calls `steps` with a function that opens a page, and cleans up however they end.
export async function withChromium(steps) {
  const server = http.createServer(serveSite).listen(0, "127.0.0.1");
  await once(server, "listening");
  const profile = fs.mkdtempSync(path.join(os.tmpdir(), "circus-"));
  const chromium = spawn(
    process.env.CHROME_PATH ?? "chromium",
    // Its sandbox can't start in a container, and it's shown nothing but our own page.
    ["--headless", "--no-sandbox", "--disable-lcd-text", "--remote-debugging-pipe", `--user-data-dir=${profile}`],
    { stdio: ["ignore", "ignore", "ignore", "pipe", "pipe"] },
  );
  const call = connect(chromium.stdio[3], chromium.stdio[4]);
  try {
    await steps(device => openPage(call, `http://127.0.0.1:${server.address().port}`, device));
  } finally {
    call("Browser.close");
    await once(chromium, "close");
    server.close();
    fs.rmSync(profile, { recursive: true, maxRetries: 5 });
  }
}

function serveSite(request, response) {
  const file = path.join(process.env.SITE, request.url === "/" ? "index.html" : request.url);
  if (!fs.existsSync(file)) return response.writeHead(404).end();
  response.writeHead(200, { "content-type": contentTypes[path.extname(file)] });
  response.end(fs.readFileSync(file));
}

// The DevTools protocol is JSON, with a zero byte after each message.
function connect(requests, replies) {
  const waiting = new Map();
  let unread = "";
  replies.setEncoding("utf8").on("data", text => {
    const messages = (unread + text).split("\0");
    unread = messages.pop();
    for (const reply of messages.map(message => JSON.parse(message))) waiting.get(reply.id)?.(reply);
  });

  return (method, params, sessionId) => new Promise((resolve, reject) => {
    const id = waiting.size + 1;
    waiting.set(id, ({ result, error }) => error ? reject(Error(error.message)) : resolve(result));
    requests.write(JSON.stringify({ id, method, params, sessionId }) + "\0");
  });
}

// `highContrast` is "light" or "dark".
async function openPage(call, url, { width = 1280, height = 800, hasTouch = false, highContrast, save }) {
  const { browserContextId } = await call("Target.createBrowserContext");
  const { targetId } = await call("Target.createTarget", { url: "about:blank", browserContextId });
  const { sessionId } = await call("Target.attachToTarget", { targetId, flatten: true });
  const page = {
    send: (method, params) => call(method, params, sessionId),

    // Runs a function in the page, and gives its result.
    async run(code, ...args) {
      const expression = `(${code})(...${JSON.stringify(args)})`;
      const reply = await page.send("Runtime.evaluate", { expression, awaitPromise: true, returnByValue: true });
      if (reply.exceptionDetails) throw Error(reply.exceptionDetails.exception.description);
      return reply.result.value;
    },

    // Waits until the page is drawn, with any fade at its end.
    drawn: () => page.run(async () => {
      await new Promise(requestAnimationFrame);
      for (const animation of document.getAnimations()) {
        if (animation.effect.getComputedTiming().endTime < Infinity) animation.finish();
      }

      await new Promise(requestAnimationFrame);
    }),

    resize: (width, height) =>
      page.send("Emulation.setDeviceMetricsOverride", { width, height, deviceScaleFactor: 1, mobile: false }),

    // Turns on a high contrast theme, or turns it off if there's none. The acts are kept still.
    async setHighContrast(theme) {
      await page.send("Emulation.setEmulatedMedia", {
        features: [
          { name: "forced-colors", value: theme ? "active" : "none" },
          { name: "prefers-color-scheme", value: theme ?? "light" },
          { name: "prefers-reduced-motion", value: "reduce" },
        ],
      });
    },

    // Presses the first button whose name has these words.
    async press(words) {
      await page.run(words => [...document.querySelectorAll("button")]
        .find(button => (button.ariaLabel ?? button.textContent).includes(words)).click(), words);
      await page.drawn();
    },

    close: () => call("Target.disposeBrowserContext", { browserContextId }),
  };

  await page.resize(width, height);
  await page.send("Emulation.setTouchEmulationEnabled", { enabled: hasTouch });
  await page.setHighContrast(highContrast);
  await page.send("Page.enable");
  if (save) {
    const source = `localStorage.setItem("circus", ${JSON.stringify(save)})`;
    await page.send("Page.addScriptToEvaluateOnNewDocument", { source });
  }

  await page.send("Page.navigate", { url });
  while (!await page.run(() => document.querySelector("main") !== null)) await sleep(50);
  return page;
}
