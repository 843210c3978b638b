// Opens the built site in Chromium, for what a page test can't do, such as to force colors or to
// read the screen's pixels.
import { spawn } from "node:child_process";
import { once } from "node:events";
import { mkdtemp, readFile, rm } from "node:fs/promises";
import { createServer } from "node:http";
import { tmpdir } from "node:os";
import { extname, join } from "node:path";
import { readPicture } from "./picture.mjs";

const types = { ".html": "text/html", ".js": "text/javascript", ".css": "text/css" };

async function serve(folder) {
  const server = createServer(async (request, response) => {
    const { pathname } = new URL(request.url, "http://127.0.0.1");
    const file = join(folder, pathname === "/" ? "index.html" : pathname);
    const body = await readFile(file).catch(() => null);
    response.writeHead(body ? 200 : 404, { "content-type": types[extname(file)] ?? "text/plain" });
    response.end(body);
  });
  await once(server.listen(0, "127.0.0.1"), "listening");
  return server;
}

// Returns a function that sends Chromium one command of its DevTools protocol.
function connect(chromium) {
  const waiting = new Map();
  let unread = "", sent = 0;
  chromium.stdio[4].setEncoding("utf8").on("data", chunk => {
    const messages = (unread + chunk).split("\0");
    unread = messages.pop();
    for (const message of messages.map(JSON.parse)) waiting.get(message.id)?.(message);
  });
  return (method, params = {}, sessionId) => new Promise((resolve, reject) => {
    waiting.set(++sent, ({ result, error }) => error ? reject(new Error(error.message)) : resolve(result));
    chromium.stdio[3].write(JSON.stringify({ id: sent, method, params, sessionId }) + "\0");
  });
}

async function openPage(sendToBrowser, address, media) {
  const { browserContextId } = await sendToBrowser("Target.createBrowserContext");
  const { targetId } = await sendToBrowser("Target.createTarget", { url: "about:blank", browserContextId });
  const { sessionId } = await sendToBrowser("Target.attachToTarget", { targetId, flatten: true });
  const send = (method, params) => sendToBrowser(method, params, sessionId);

  // Calls a function in the page, and then waits for the page to be drawn.
  async function run(inPage, ...values) {
    const expression = `(async () => {
      const answer = await (${inPage})(...${JSON.stringify(values)});
      await new Promise(drawn => requestAnimationFrame(() => requestAnimationFrame(drawn)));
      return answer;
    })()`;
    const { result, exceptionDetails } =
      await send("Runtime.evaluate", { expression, awaitPromise: true, returnByValue: true });
    if (exceptionDetails) throw new Error(exceptionDetails.exception.description);
    return result.value;
  }

  const features = Object.entries(media).map(([name, value]) => ({ name, value }));
  await send("Emulation.setEmulatedMedia", { features });
  await send("Page.navigate", { url: address });
  await run(async () => {
    while (!document.querySelector("main")) await new Promise(requestAnimationFrame);
  });

  return {
    run,
    click: selector => run(selector => document.querySelector(selector).click(), selector),
    set: (selector, value) => run((selector, value) => {
      const input = document.querySelector(selector);
      input.value = value;
      input.dispatchEvent(new Event("input", { bubbles: true }));
    }, selector, value),
    resize: (width, height) =>
      send("Emulation.setDeviceMetricsOverride", { width, height, deviceScaleFactor: 1, mobile: false }),
    picture: async () => {
      await run(() => document.getAnimations().forEach(animation => animation.finish()));
      return readPicture(Buffer.from((await send("Page.captureScreenshot")).data, "base64"));
    },
  };
}

// Gives `steps` a function that opens a fresh page, with media features such as "forced-colors".
export async function withChromium(steps) {
  const server = await serve(process.env.SITE);
  const profile = await mkdtemp(join(tmpdir(), "windup-"));
  const chromium = spawn(
    process.env.CHROME ?? process.env.CHROME_PATH ?? "chromium",
    ["--headless", "--no-sandbox", "--remote-debugging-pipe", `--user-data-dir=${profile}`],
    { stdio: ["ignore", "ignore", "ignore", "pipe", "pipe"], timeout: 300_000 },
  );
  const closed = once(chromium, "close");
  const send = connect(chromium);
  try {
    await steps((media = {}) => openPage(send, `http://127.0.0.1:${server.address().port}/`, media));
  } finally {
    send("Browser.close");
    await closed;
    server.close();
    await rm(profile, { recursive: true, force: true, maxRetries: 5 });
  }
}

// A failure is printed, and the script goes on to find any others.
export function expect(isRight, what) {
  if (isRight) return;
  console.error(`failed: ${what}`);
  process.exitCode = 1;
}
