// Serves the built site, and drives it in a headless Chromium. A page test can turn on the print
// styles, but only a real print splits the page into sheets.
import { spawn } from "node:child_process";
import { once } from "node:events";
import { mkdtemp, readFile, rm } from "node:fs/promises";
import { createServer } from "node:http";
import { tmpdir } from "node:os";
import { extname, join } from "node:path";

const contentTypes = {
  ".html": "text/html",
  ".css": "text/css",
  ".js": "text/javascript",
  ".svg": "image/svg+xml",
  ".wasm": "application/wasm",
};

async function serve(folder) {
  const server = createServer(async (request, response) => {
    const path = new URL(request.url, "http://127.0.0.1").pathname.replace(/\/$/, "/index.html");
    const body = await readFile(join(folder, path)).catch(() => null);
    response.writeHead(body ? 200 : 404, { "content-type": contentTypes[extname(path)] ?? "text/plain" });
    response.end(body);
  });
  await once(server.listen(0, "127.0.0.1"), "listening");
  return server;
}

// Returns a function that sends a command of the DevTools protocol, and waits for its answer.
function connect(chromium) {
  const waiting = new Map();
  let lastId = 0, unread = "";
  chromium.stdio[4].setEncoding("utf8").on("data", (chunk) => {
    const messages = chunk.split("\0");
    messages[0] = unread + messages[0];
    unread = messages.pop();
    for (const message of messages.map((text) => JSON.parse(text))) waiting.get(message.id)?.(message);
  });

  return async (method, params = {}, sessionId) => {
    const id = ++lastId;
    chromium.stdio[3].write(JSON.stringify({ id, method, params, sessionId }) + "\0");
    const { result, error } = await new Promise((resolve) => waiting.set(id, resolve));
    waiting.delete(id);
    if (error) throw new Error(`${method}: ${error.message}`);
    return result;
  };
}

const inchesPerCm = 1 / 2.54;

export async function openBrowser(site) {
  const server = await serve(site);
  const profile = await mkdtemp(join(tmpdir(), "paper-"));
  const chromium = spawn(
    process.env.CHROME_PATH || process.env.CHROME || "chromium",
    ["--headless", "--no-sandbox", "--remote-debugging-pipe", `--user-data-dir=${profile}`],
    { stdio: ["ignore", "ignore", "ignore", "pipe", "pipe"] },
  );
  const sendToBrowser = connect(chromium);
  const { targetId } = await sendToBrowser("Target.createTarget", { url: "about:blank", width: 1280, height: 900, newWindow: true });
  const { sessionId } = await sendToBrowser("Target.attachToTarget", { targetId, flatten: true });
  const send = (method, params) => sendToBrowser(method, params, sessionId);

  // Calls the function in the page.
  async function run(action, ...args) {
    const expression = `(${action})(...${JSON.stringify(args)})`;
    const { result, exceptionDetails } = await send("Runtime.evaluate", { expression, awaitPromise: true, returnByValue: true });
    if (exceptionDetails) throw new Error(result.description);
    return result.value;
  }

  async function visit(path, selector) {
    await send("Page.navigate", { url: `http://127.0.0.1:${server.address().port}${path}` });
    await run(async (selector) => {
      for (let tries = 0; !document.querySelector(selector); tries++) {
        if (tries === 3000) throw new Error(`${selector} never appeared`);
        await new Promise((resolve) => setTimeout(resolve, 10));
      }
    }, selector);
  }

  return {
    run,

    // The page reads the plan from where earlier versions saved it, since it's never changed here.
    async show(step, plan) {
      await visit("/icon.svg", "svg");
      await run((saved) => localStorage.setItem("plan", saved), JSON.stringify(plan));
      await visit(`/?step=${step}`, "main h1");
    },

    async print({ width, height }) {
      const { data } = await send("Page.printToPDF", {
        paperWidth: width,
        paperHeight: height,
        marginTop: inchesPerCm,
        marginBottom: inchesPerCm,
        marginLeft: inchesPerCm,
        marginRight: inchesPerCm,
      });
      return Buffer.from(data, "base64");
    },

    async close() {
      const exited = once(chromium, "exit");
      sendToBrowser("Browser.close");
      await exited;
      server.close();
      await rm(profile, { recursive: true, force: true, maxRetries: 5 });
    },
  };
}
