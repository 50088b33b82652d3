// Serves the built site on the loopback address, and opens it in Chromium by the DevTools protocol.
import { spawn } from "node:child_process";
import { once } from "node:events";
import { existsSync, mkdtempSync, readFileSync, rmSync } from "node:fs";
import { createServer } from "node:http";
import { tmpdir } from "node:os";
import { extname, join } from "node:path";

const types = { ".html": "text/html", ".js": "text/javascript", ".css": "text/css" };

function serveFile(request, response) {
  const path = new URL(request.url, "http://site").pathname;
  const file = join(process.env.SITE, path === "/" ? "index.html" : path);
  if (!existsSync(file)) return response.writeHead(404).end();
  response.writeHead(200, { "content-type": types[extname(file)] ?? "" }).end(readFileSync(file));
}

// Returns a function that sends a command and waits for its result. A zero byte ends each message.
function connect(browser) {
  const waiting = [];
  let unread = "";
  browser.stdio[4].setEncoding("utf8").on("data", text => {
    const messages = (unread + text).split("\0");
    unread = messages.pop();
    for (const { id, result, error } of messages.map(message => JSON.parse(message))) {
      if (error) waiting[id].reject(new Error(error.message));
      else waiting[id]?.resolve(result);
    }
  });
  return (method, params, sessionId) =>
    new Promise((resolve, reject) => {
      const id = waiting.push({ resolve, reject }) - 1;
      browser.stdio[3].write(JSON.stringify({ id, method, params, sessionId }) + "\0");
    });
}

// This runs in the page. Its answer is JSON, which is much quicker to send than an array.
async function decodePng(base64) {
  const picture = await createImageBitmap(new Blob([Uint8Array.from(atob(base64), c => c.charCodeAt(0))]));
  const canvas = new OffscreenCanvas(picture.width, picture.height).getContext("2d");
  canvas.drawImage(picture, 0, 0);
  const { data } = canvas.getImageData(0, 0, picture.width, picture.height);
  return JSON.stringify(Array.from({ length: data.length / 4 }, (_, n) => [...data.slice(4 * n, 4 * n + 3)]));
}

// Opens the page at 1280 by 800, with nothing saved, and with these media features.
async function openTab(send, address, media) {
  const context = await send("Target.createBrowserContext");
  const target = await send("Target.createTarget", { url: "about:blank", ...context });
  const { sessionId } = await send("Target.attachToTarget", { ...target, flatten: true });
  const call = (method, params) => send(method, params, sessionId);

  // Runs a function in the page, and lets the page draw what came of it.
  async function run(action, ...values) {
    const expression = `(async () => {
      const value = await (${action})(...${JSON.stringify(values)});
      for (const _ of [1, 2]) await new Promise(requestAnimationFrame);
      return value;
    })()`;
    const answer = await call("Runtime.evaluate", { expression, awaitPromise: true, returnByValue: true });
    if (answer.exceptionDetails) throw new Error(answer.result.description);
    return answer.result.value;
  }

  const features = Object.entries(media).map(([name, value]) => ({ name, value }));
  await call("Emulation.setEmulatedMedia", { features });
  await call("Emulation.setDeviceMetricsOverride", { width: 1280, height: 800, deviceScaleFactor: 1, mobile: false });
  await call("Page.navigate", { url: address });
  await run(async () => {
    while (!document.querySelector(".mark")) await new Promise(requestAnimationFrame);
  });

  return {
    run,
    async press(key) {
      for (const type of ["keyDown", "keyUp"]) await call("Input.dispatchKeyEvent", { type, key });
      await run(() => {});
    },
    click: selector => run(selector => document.querySelector(selector).click(), selector),
    slideTo: minutes =>
      run(minutes => {
        const slider = document.querySelector(".timeline input");
        slider.value = minutes * 1000;
        slider.dispatchEvent(new Event("input", { bubbles: true }));
      }, minutes),

    // The red, green and blue of each pixel on the screen, in a part's box and a margin around it.
    async pixels(selector, margin = 0) {
      const box = await run(part => document.querySelector(part).getBoundingClientRect().toJSON(), selector);
      const [x, y] = [box.x - margin, box.y - margin];
      const clip = { x, y, width: box.width + 2 * margin, height: box.height + 2 * margin, scale: 1 };
      const { data } = await call("Page.captureScreenshot", { clip });
      return JSON.parse(await run(decodePng, data));
    },
  };
}

// Calls `test` with a function that opens a tab, and then stops the browser and the server.
export async function inChromium(test) {
  const server = createServer(serveFile).listen(0, "127.0.0.1");
  await once(server, "listening");
  const profile = mkdtempSync(join(tmpdir(), "noodle-bowl-"));
  const flags = ["--headless", "--remote-debugging-pipe", `--user-data-dir=${profile}`];

  // Chromium can't have its own sandbox when it's run by root.
  if (process.getuid() === 0) flags.push("--no-sandbox");
  const browser = spawn(process.env.CHROME_PATH ?? "chromium", flags, {
    stdio: ["ignore", "ignore", "ignore", "pipe", "pipe"],
  });
  const send = connect(browser);
  try {
    await test(media => openTab(send, `http://127.0.0.1:${server.address().port}/`, media));
  } finally {
    send("Browser.close");
    await once(browser, "exit");
    server.close();
    rmSync(profile, { recursive: true, force: true, maxRetries: 5 });
  }
}
