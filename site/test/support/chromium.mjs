// Opens the built site in Chromium, for what a page test can't show.
import { spawn, spawnSync } from "node:child_process";
import { once } from "node:events";
import { mkdtemp, readFile, rm } from "node:fs/promises";
import { createServer } from "node:http";
import { tmpdir } from "node:os";
import { extname, join } from "node:path";

const contentTypes = {
  ".html": "text/html",
  ".css": "text/css",
  ".js": "text/javascript",
  ".svg": "image/svg+xml",
  ".wasm": "application/wasm",
};

async function serve(folder) {
  const server = createServer(async (request, response) => {
    const path = request.url === "/" ? "index.html" : join("/", request.url);
    const body = await readFile(join(folder, path)).catch(() => null);
    response.writeHead(body ? 200 : 404, { "content-type": contentTypes[extname(path)] ?? "" });
    response.end(body);
  });
  await once(server.listen(0, "127.0.0.1"), "listening");
  return server;
}

function launch(profile) {
  const program = [process.env.CHROME_PATH, "chromium", "chromium-browser", "google-chrome"]
    .find((name) => name && spawnSync(name, ["--version"]).status === 0);
  if (!program) throw new Error("Chromium wasn't found");
  const flags = ["--headless", "--remote-debugging-pipe", `--user-data-dir=${profile}`];

  // Chromium has no sandbox for root, and won't start without being told so.
  if (process.getuid() === 0) flags.push("--no-sandbox");
  return spawn(program, flags, {
    stdio: ["ignore", "ignore", "ignore", "pipe", "pipe"],
    timeout: 300_000,
  });
}

// Returns a function that sends a command of the DevTools protocol, and waits for its result.
function connect(browser) {
  const waiting = new Map();
  let unread = "";
  browser.stdio[4].setEncoding("utf8").on("data", (text) => {
    const messages = (unread + text).split("\0");
    unread = messages.pop();
    for (const reply of messages.map((message) => JSON.parse(message))) {
      waiting.get(reply.id)?.(reply);
    }
  });
  browser.on("exit", () => {
    for (const answer of waiting.values()) answer({ error: { message: "Chromium has gone" } });
  });

  return async (method, params, sessionId) => {
    const id = waiting.size + 1;
    browser.stdio[3].write(JSON.stringify({ id, method, params, sessionId }) + "\0");
    const { result, error } = await new Promise((answer) => waiting.set(id, answer));
    if (error) throw new Error(`${method}: ${error.message}`);
    return result;
  };
}

// A first visit, at the time when a page test's clock starts.
async function openTab(command, url, width, height) {
  const { browserContextId } = await command("Target.createBrowserContext");
  const { targetId } = await command("Target.createTarget", { url: "about:blank", browserContextId });
  const { sessionId } = await command("Target.attachToTarget", { targetId, flatten: true });
  const send = (method, params) => command(method, params, sessionId);

  async function evaluate(expression) {
    const { result, exceptionDetails } =
      await send("Runtime.evaluate", { expression, awaitPromise: true, returnByValue: true });
    if (exceptionDetails) throw new Error(result.description);
    return result.value;
  }

  const all = (selector) => `[...document.querySelectorAll(${JSON.stringify(selector)})]`;
  const drawn = () =>
    evaluate("new Promise(done => requestAnimationFrame(() => requestAnimationFrame(done)))");
  const tab = {
    evaluate,
    texts: (selector) => evaluate(`${all(selector)}.map(element => element.textContent)`),
    box: (selector) => evaluate(`${all(selector)}[0].getBoundingClientRect().toJSON()`),
    async call(selector, method) {
      await evaluate(`${all(selector)}[0].${method}`);
      await drawn();
    },
    async mouse(type, x, y) {
      await send("Input.dispatchMouseEvent", { type, x, y, button: "left", clickCount: 1 });
      await drawn();
    },
    close: () => command("Target.disposeBrowserContext", { browserContextId }),
  };

  await send("Page.enable");
  await send("Emulation.setDeviceMetricsOverride", { width, height, deviceScaleFactor: 1, mobile: false });
  await send("Emulation.setTimezoneOverride", { timezoneId: "UTC" });
  await send("Page.addScriptToEvaluateOnNewDocument", { source: "Date.now = () => Date.UTC(2027, 2, 1, 9)" });
  await send("Page.navigate", { url });
  while ((await tab.texts("main")).length === 0) await drawn();
  await evaluate(`Promise.all(${all("img")}.map(image => image.decode()))`);
  await drawn();
  return tab;
}

// Gives `use` a function that opens the site in a window of a given width and height.
export async function withChromium(use) {
  const server = await serve(process.env.SITE);
  const url = `http://127.0.0.1:${server.address().port}/`;
  const profile = await mkdtemp(join(tmpdir(), "varnish-"));
  const browser = launch(profile);
  const closed = once(browser, "close");
  const command = connect(browser);
  try {
    await use((width, height) => openTab(command, url, width, height));
  } finally {
    browser.kill();
    await closed;
    server.close();
    await rm(profile, { recursive: true, maxRetries: 10 });
  }
}
