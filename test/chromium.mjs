// Serves the built site on the loopback address, and opens it in a headless Chromium.
import { spawn } from "node:child_process";
import { once } from "node:events";
import { existsSync } from "node:fs";
import { mkdtemp, readFile, rm } from "node:fs/promises";
import { createServer } from "node:http";
import { tmpdir } from "node:os";
import { delimiter, extname, join } from "node:path";

const contentTypes = { ".html": "text/html", ".js": "text/javascript", ".css": "text/css" };

async function serve(folder) {
  const server = createServer(async (request, response) => {
    const { pathname } = new URL(request.url, "http://127.0.0.1");
    const file = join(folder, pathname === "/" ? "index.html" : pathname);
    if (!existsSync(file)) return response.writeHead(404).end();
    response.writeHead(200, { "content-type": contentTypes[extname(file)] ?? "text/plain" });
    response.end(await readFile(file));
  });
  await once(server.listen(0, "127.0.0.1"), "listening");
  return server;
}

function findChromium() {
  const { CHROME, CHROME_PATH, PATH } = process.env;
  const names = ["chromium", "chromium-browser", "google-chrome"];
  const onPath = PATH.split(delimiter).flatMap((folder) => names.map((name) => join(folder, name)));
  const found = CHROME || CHROME_PATH || onPath.find(existsSync);
  if (!found) throw new Error("Chromium wasn't found. Set CHROME_PATH.");
  return found;
}

// Returns a function that sends one DevTools command down Chromium's pipe, and awaits its result.
function connect(chromium) {
  const [, , , commands, replies] = chromium.stdio;
  const waiting = [];
  let partial = "";
  replies.setEncoding("utf8").on("data", (text) => {
    const messages = text.split("\0");
    messages[0] = partial + messages[0];
    partial = messages.pop();
    for (const { id, error, result } of messages.map((message) => JSON.parse(message))) {
      if (error) waiting[id].reject(new Error(error.message));
      else waiting[id]?.resolve(result);
    }
  });
  chromium.on("exit", () => waiting.forEach(({ reject }) => reject(new Error("Chromium quit"))));

  return (method, params, sessionId) =>
    new Promise((resolve, reject) => {
      const id = waiting.push({ resolve, reject }) - 1;
      commands.write(JSON.stringify({ id, method, params, sessionId }) + "\0");
    });
}

// `prelude` is a script that each tab runs before the page's own.
export async function launch(site, prelude) {
  const program = findChromium();
  const server = await serve(site);
  const profile = await mkdtemp(join(tmpdir(), "railings-"));

  // Chromium won't start with its sandbox as root, and it opens nothing here but this site.
  const flags = ["--headless", "--no-sandbox", "--disable-background-networking"];
  const chromium = spawn(
    program,
    [...flags, "--remote-debugging-pipe", `--user-data-dir=${profile}`],
    { stdio: ["ignore", "ignore", "ignore", "pipe", "pipe"], timeout: 5 * 60_000 },
  );
  const send = connect(chromium);

  return {
    async open(address) {
      const { targetId } = await send("Target.createTarget", { url: "about:blank" });
      const { sessionId } = await send("Target.attachToTarget", { targetId, flatten: true });
      const url = `http://127.0.0.1:${server.address().port}${address}`;
      await send("Page.enable", {}, sessionId);
      await send("Page.addScriptToEvaluateOnNewDocument", { source: prelude }, sessionId);
      await send("Page.navigate", { url }, sessionId);

      return {
        send: (method, params) => send(method, params, sessionId),
        async run(expression) {
          const options = { expression, awaitPromise: true, returnByValue: true };
          const { result, exceptionDetails } = await send("Runtime.evaluate", options, sessionId);
          if (exceptionDetails) throw new Error(result.description);
          return result.value;
        },
        resize(width, height) {
          const screen = { width, height, deviceScaleFactor: 1, mobile: false };
          return send("Emulation.setDeviceMetricsOverride", screen, sessionId);
        },

        // Gives a PNG, in base64.
        screenshot: async () => (await send("Page.captureScreenshot", {}, sessionId)).data,
        close: () => send("Target.closeTarget", { targetId }),
      };
    },

    async close() {
      server.close();
      server.closeAllConnections();
      if (chromium.kill()) await once(chromium, "exit");
      await rm(profile, { recursive: true, force: true, maxRetries: 10 });
    },
  };
}
