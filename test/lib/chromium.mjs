// Opens the built site in Chromium, for what Stet's own page tests can't set, such as the font.
import { spawn } from "node:child_process";
import { mkdtempSync, readFileSync, rmSync } from "node:fs";
import { createServer } from "node:http";
import { tmpdir } from "node:os";
import { extname, join } from "node:path";

const types = { ".html": "text/html", ".js": "text/javascript" };

function serve(site) {
  const server = createServer((request, response) => {
    const path = new URL(request.url, "http://site").pathname.replace(/\/$/, "/index.html");
    try {
      const body = readFileSync(join(site, path));
      response.writeHead(200, { "content-type": types[extname(path)] ?? "text/plain" }).end(body);
    } catch {
      response.writeHead(404).end();
    }
  });
  return new Promise(resolve => server.listen(0, "127.0.0.1", () => resolve(server)));
}

// Returns a function that sends a DevTools command, and gives its result.
function connect(browser) {
  const waiting = new Map();
  let lastId = 0, unread = "";
  browser.stdio[4].setEncoding("utf8").on("data", text => {
    const messages = (unread + text).split("\0");
    unread = messages.pop();
    for (const message of messages.map(JSON.parse)) waiting.get(message.id)?.(message);
  });
  return (method, params = {}, sessionId) => new Promise((resolve, reject) => {
    waiting.set(++lastId, ({ result, error }) => error ? reject(Error(error.message)) : resolve(result));
    browser.stdio[3].write(JSON.stringify({ id: lastId, method, params, sessionId }) + "\0");
  });
}

// Calls `use` with a tab, and then closes the browser and the server. Chromium can't have its own
// sandbox in most containers, so only open this site with it.
export async function withTab(site, use) {
  const server = await serve(site);
  const profile = mkdtempSync(join(tmpdir(), "llama-"));
  const browser = spawn(
    process.env.CHROME_PATH ?? process.env.CHROME ?? "chromium",
    ["--headless", "--no-sandbox", "--remote-debugging-pipe", `--user-data-dir=${profile}`],
    { stdio: ["ignore", "ignore", "ignore", "pipe", "pipe"], timeout: 300_000 },
  );
  const closed = new Promise(resolve => browser.on("close", resolve));
  closed.then(() => server.close().closeAllConnections());
  const toBrowser = connect(browser);
  try {
    const { targetId } = await toBrowser("Target.createTarget", { url: "about:blank" });
    const { sessionId } = await toBrowser("Target.attachToTarget", { targetId, flatten: true });
    const send = (method, params) => toBrowser(method, params, sessionId);

    // Runs a function in the page.
    async function run(code, ...values) {
      const expression = `(${code})(...${JSON.stringify(values)})`;
      const { result, exceptionDetails } =
        await send("Runtime.evaluate", { expression, awaitPromise: true, returnByValue: true });
      if (exceptionDetails) throw Error(result.description);
      return result.value;
    }

    async function visit(address) {
      await send("Page.navigate", { url: `http://127.0.0.1:${server.address().port}${address}` });
      await run(async () => {
        while (!document.querySelector("main")) await new Promise(requestAnimationFrame);
      });
    }

    await use({
      send,
      run,
      visit,
      setFont: size => send("Page.setFontSizes", { fontSizes: { standard: size } }),
      resize: (width, height) =>
        send("Emulation.setDeviceMetricsOverride", { width, height, deviceScaleFactor: 1, mobile: false }),
    });
  } finally {
    toBrowser("Browser.close");
    await closed;
    rmSync(profile, { recursive: true, force: true, maxRetries: 5 });
  }
}
