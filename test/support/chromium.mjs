// Opens the built site in Chromium, for what a page test can't ask of it: a real printout, and a
// high-contrast theme.
import { spawn } from "node:child_process";
import { once } from "node:events";
import { mkdtemp, readFile, rm } from "node:fs/promises";
import { createServer } from "node:http";
import { tmpdir } from "node:os";
import { extname, join } from "node:path";
import { inflateSync } from "node:zlib";

const types = { ".html": "text/html", ".js": "text/javascript", ".css": "text/css" };

async function serveFile(request, response) {
  const path = new URL(request.url, "http://127.0.0.1").pathname.replace(/^\/$/, "/index.html");
  const body = await readFile(join(process.env.SITE, path)).catch(() => null);
  response.writeHead(body ? 200 : 404, { "content-type": types[extname(path)] ?? "text/plain" });
  response.end(body);
}

// Returns a function that sends a command of the DevTools protocol, and waits for its answer.
function connect(browser) {
  const waiting = [];
  let unread = "";
  browser.stdio[4].setEncoding("utf8").on("data", (text) => {
    const messages = (unread + text).split("\0");
    unread = messages.pop();
    for (const message of messages.map((it) => JSON.parse(it))) waiting[message.id]?.(message);
  });

  return async (method, params, sessionId) => {
    const { result, error } = await new Promise((resolve) => {
      const id = waiting.push(resolve) - 1;
      browser.stdio[3].write(JSON.stringify({ id, method, params, sessionId }) + "\0");
    });

    if (error) throw new Error(`${method}: ${error.message}`);
    return result;
  };
}

class Tab {
  constructor(origin, send) {
    this.origin = origin;
    this.send = send;
  }

  // Calls a function in the page.
  async run(code, ...values) {
    const expression = `(${code})(...${JSON.stringify(values)})`;
    const { result, exceptionDetails } =
      await this.send("Runtime.evaluate", { expression, returnByValue: true, awaitPromise: true });
    if (exceptionDetails) throw new Error(exceptionDetails.exception.description);
    return result.value;
  }

  async visit(address) {
    await this.send("Page.navigate", { url: this.origin + address });
    await this.run(async () => {
      while (document.readyState != "complete" || !document.querySelector("#leavers .column")) {
        await new Promise(requestAnimationFrame);
      }
    });
  }

  // Prints to a PDF, and returns the drawing commands of its sheets, one to a line.
  async print(printBackground) {
    const { data } = await this.send("Page.printToPDF", { printBackground });
    return [...atob(data).matchAll(/FlateDecode[^>]*>> stream\n([^]*?)\nendstream/g)]
      .map((stream) => inflateSync(Buffer.from(stream[1], "latin1")).toString("latin1"))
      .filter((text) => text.includes(" cm\n"))
      .flatMap((text) => text.split("\n"));
  }
}

export async function withTab(check) {
  const server = createServer(serveFile).listen(0, "127.0.0.1");
  await once(server, "listening");
  const origin = `http://127.0.0.1:${server.address().port}`;
  const profile = await mkdtemp(join(tmpdir(), "chromium-"));
  const browser = spawn(
    process.env.CHROME ?? process.env.CHROME_PATH ?? "chromium",
    // Chromium's sandbox won't start in a container, and it's only shown this site.
    ["--headless", "--no-sandbox", "--remote-debugging-pipe", `--user-data-dir=${profile}`],
    { stdio: ["ignore", "ignore", "ignore", "pipe", "pipe"], timeout: 240_000 },
  );

  const exit = once(browser, "exit");
  const send = connect(browser);
  async function checkInNewTab() {
    const { targetId } = await send("Target.createTarget", { url: "about:blank" });
    const { sessionId } = await send("Target.attachToTarget", { targetId, flatten: true });
    await check(new Tab(origin, (method, params) => send(method, params, sessionId)));
  }

  try {
    await Promise.race([checkInNewTab(), exit.then(() => Promise.reject(new Error("Chromium ended")))]);
  } finally {
    browser.kill();
    await exit;
    server.close();
    await rm(profile, { recursive: true, maxRetries: 10 });
  }
}
