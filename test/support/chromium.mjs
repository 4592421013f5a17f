// Serves the built site, and drives one tab of Chromium over its debugging pipe.
import { spawn, spawnSync } from "node:child_process";
import { EventEmitter, once } from "node:events";
import { mkdtempSync, readFileSync, rmSync, writeFileSync } from "node:fs";
import { createServer } from "node:http";
import { tmpdir } from "node:os";
import { extname, join } from "node:path";

const patience = 60_000;
const types = { ".html": "text/html", ".js": "text/javascript", ".css": "text/css" };

function serve(request, response) {
  const path = new URL(request.url, "http://127.0.0.1").pathname.replace(/\/$/, "/index.html");
  try {
    const body = readFileSync(join(process.env.SITE, path));
    response.writeHead(200, { "content-type": types[extname(path)] ?? "" }).end(body);
  } catch {
    response.writeHead(404).end();
  }
}

// Calls `steps` with a tab, whose `run` calls a function in the page and gives its result.
export async function withTab(steps) {
  const program = ["chromium", "chromium-browser", "google-chrome"]
    .find((name) => spawnSync(name, ["--version"]).status === 0);
  if (!program) return writeFileSync(process.env.SKIP_FILE, "Chromium isn't on the PATH.");

  const server = createServer(serve).listen(0, "127.0.0.1");
  await once(server, "listening");
  const address = `http://127.0.0.1:${server.address().port}/`;

  const profile = mkdtempSync(join(tmpdir(), "vowels-"));
  const flags = ["--headless", "--remote-debugging-pipe", `--user-data-dir=${profile}`];
  if (process.env.STET_NO_BROWSER_SANDBOX === "1") flags.push("--no-sandbox");
  const browser = spawn(program, flags, { stdio: ["ignore", "ignore", "ignore", "pipe", "pipe"] });
  const exited = once(browser, "exit");

  const waiting = [];
  const events = new EventEmitter();
  let unread = "";
  browser.stdio[4].setEncoding("utf8").on("data", (text) => {
    const messages = (unread + text).split("\0");
    unread = messages.pop();
    for (const message of messages.map(JSON.parse)) {
      if (message.method) events.emit(message.method);
      else waiting[message.id](message);
    }
  });

  const send = (method, params, sessionId) => new Promise((resolve, reject) => {
    const id = waiting.push(({ result, error }) => error ? reject(error) : resolve(result)) - 1;
    browser.stdio[3].write(JSON.stringify({ id, method, params, sessionId }) + "\0");
    setTimeout(() => reject(new Error(`Chromium didn't answer ${method}.`)), patience).unref();
  });

  try {
    const { targetId } = await send("Target.createTarget", { url: "about:blank" });
    const { sessionId } = await send("Target.attachToTarget", { targetId, flatten: true });
    const command = (method, params) => send(method, params, sessionId);
    await command("Page.enable");
    const screen = { width: 1280, height: 800, deviceScaleFactor: 1, mobile: false };
    await command("Emulation.setDeviceMetricsOverride", screen);

    async function run(code, ...values) {
      const expression = `(${code})(...${JSON.stringify(values)})`;
      const answer = await command("Runtime.evaluate", { expression, returnByValue: true });
      if (answer.exceptionDetails) throw new Error(answer.result.description);
      return answer.result.value;
    }

    async function waitFor(selector, text = "") {
      const isThere = (selector, text) =>
        [...document.querySelectorAll(selector)].some((found) => found.textContent.includes(text));
      for (let tries = 0; tries < patience / 50; tries++) {
        if (await run(isThere, selector, text).catch(() => false)) return;
        await new Promise((resolve) => setTimeout(resolve, 50));
      }

      throw new Error(`No ${selector} came that says "${text}".`);
    }

    // A new query makes it a new page. Chromium may lose a visit that starts during another.
    let visits = 0;
    async function visit(fragment) {
      await Promise.all([
        once(events, "Page.loadEventFired", { signal: AbortSignal.timeout(patience) }),
        command("Page.navigate", { url: `${address}?${++visits}#${fragment}` }),
      ]);
    }

    async function click(label) {
      await waitFor("button", label);
      await run((label) => [...document.querySelectorAll("button")]
        .findLast((button) => button.textContent.includes(label)).click(), label);
    }

    await waitFor("body");
    await steps({ run, waitFor, visit, click });
  } finally {
    send("Browser.close").catch(() => browser.kill());
    await exited;
    server.close();
    rmSync(profile, { recursive: true, force: true, maxRetries: 10 });
  }
}
