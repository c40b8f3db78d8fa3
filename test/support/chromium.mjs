// Opens the built site in Chromium, for what Stet's page tests can't emulate.
import { spawn, spawnSync } from "node:child_process";
import { once } from "node:events";
import { existsSync, mkdtempSync, readFileSync, rmSync } from "node:fs";
import { createServer } from "node:http";
import { tmpdir } from "node:os";
import { extname, join } from "node:path";

const types = { ".html": "text/html", ".js": "text/javascript", ".css": "text/css", ".svg": "image/svg+xml" };

function serve(request, response) {
  const file = join(process.env.SITE, request.url === "/" ? "index.html" : request.url);
  if (!existsSync(file)) return response.writeHead(404).end();
  response.writeHead(200, { "content-type": types[extname(file)] ?? "text/plain" }).end(readFileSync(file));
}

function startChromium(profile) {
  const names = [process.env.CHROME, process.env.CHROME_PATH, "chromium", "chromium-browser", "google-chrome"];
  const program = names.find((name) => name && spawnSync(name, ["--version"]).status === 0);
  if (!program) throw new Error("Chromium wasn't found. Put it on PATH, or name it in CHROME_PATH.");
  const flags = ["--headless", "--remote-debugging-pipe", "--disable-background-networking", `--user-data-dir=${profile}`];

  // Chromium won't start as root with its sandbox on.
  if (process.getuid() === 0) flags.push("--no-sandbox");
  return spawn(program, flags, { stdio: ["ignore", "ignore", "ignore", "pipe", "pipe"], timeout: 300_000 });
}

// Returns a function that sends one command of the DevTools protocol, and waits for its result.
function connect(chromium) {
  const waiting = new Map();
  let unread = "";
  chromium.stdio[4].setEncoding("utf8").on("data", (chunk) => {
    const messages = (unread + chunk).split("\0");
    unread = messages.pop();
    for (const message of messages.map((text) => JSON.parse(text))) waiting.get(message.id)?.(message);
  });
  chromium.on("exit", () => waiting.forEach((settle) => settle({ error: { message: "Chromium stopped" } })));

  return (method, params, sessionId) => new Promise((resolve, reject) => {
    const id = waiting.size + 1;
    waiting.set(id, ({ result, error }) => (error ? reject(new Error(error.message)) : resolve(result)));
    chromium.stdio[3].write(JSON.stringify({ id, method, params, sessionId }) + "\0");
  });
}

function pageOf(send, address) {
  // Runs a function in the page, and then waits for the page to be drawn.
  async function run(code, ...values) {
    const expression = `(async () => {
      const result = await (${code})(...${JSON.stringify(values)});
      for (let frame = 0; frame < 2; frame++) await new Promise(requestAnimationFrame);
      return result;
    })()`;
    const reply = await send("Runtime.evaluate", { expression, awaitPromise: true, returnByValue: true });
    if (reply.exceptionDetails) throw new Error(reply.exceptionDetails.exception.description);
    return reply.result.value;
  }

  return {
    send,
    run,
    async open(save) {
      await send("Page.navigate", { url: `${address}/icon.svg` });
      await run((text) => (text ? localStorage.setItem("subnets", text) : localStorage.clear()), JSON.stringify(save) ?? null);
      await send("Page.navigate", { url: address });
      await run(async () => {
        while (!document.querySelector(".question")) await new Promise(requestAnimationFrame);
      });
    },
    click: (label) => run((wanted) => {
      const buttons = [...document.querySelectorAll("button")].filter((button) => button.checkVisibility());
      buttons.find((button) => (button.ariaLabel ?? button.textContent) === wanted).click();
    }, label),
    emulate: (features) => send("Emulation.setEmulatedMedia", {
      features: Object.entries(features).map(([name, value]) => ({ name, value })),
    }),
  };
}

export async function withPage(steps) {
  const profile = mkdtempSync(join(tmpdir(), "subnets-"));
  const chromium = startChromium(profile);
  const [send, stopped] = [connect(chromium), once(chromium, "exit")];
  const server = createServer(serve).listen(0, "127.0.0.1");
  try {
    await once(server, "listening");
    const { targetId } = await send("Target.createTarget", { url: "about:blank" });
    const { sessionId } = await send("Target.attachToTarget", { targetId, flatten: true });
    await steps(pageOf((method, params) => send(method, params, sessionId), `http://127.0.0.1:${server.address().port}`));
  } finally {
    chromium.kill();
    await stopped;
    server.close();
    rmSync(profile, { recursive: true, force: true, maxRetries: 10 });
  }
}
