// Opens the built site in Chromium, for the input that a page test can't send.
import { spawn } from "node:child_process";
import { once } from "node:events";
import fs from "node:fs";
import http from "node:http";
import os from "node:os";
import path from "node:path";

const types = { ".html": "text/html", ".css": "text/css", ".js": "text/javascript" };

function serveSite(request, response) {
  const name = request.url.split("?")[0].replace(/\/$/, "/index.html");
  fs.readFile(path.join(process.env.SITE, name), (error, body) => {
    response.writeHead(error ? 404 : 200, { "content-type": types[path.extname(name)] ?? "" });
    response.end(body);
  });
}

// Returns a function that calls a method of Chromium's debugging protocol.
function connect(chromium) {
  const waiting = new Map();
  let lastId = 0, unread = "";
  chromium.stdio[4].setEncoding("utf8").on("data", (text) => {
    const messages = (unread + text).split("\0");
    unread = messages.pop();
    for (const message of messages.map((it) => JSON.parse(it))) waiting.get(message.id)?.(message);
  });

  return (method, params = {}, sessionId) => new Promise((resolve, reject) => {
    waiting.set(++lastId, ({ result, error }) => error ? reject(Error(error.message)) : resolve(result));
    chromium.stdio[3].write(JSON.stringify({ id: lastId, method, params, sessionId }) + "\0");
  });
}

async function openTab(call) {
  const { targetId } = await call("Target.createTarget", { url: "about:blank" });
  const { sessionId } = await call("Target.attachToTarget", { targetId, flatten: true });
  const send = (method, params) => call(method, params, sessionId);

  async function evaluate(expression) {
    const answer = await send("Runtime.evaluate", { expression, returnByValue: true, awaitPromise: true });
    if (answer.exceptionDetails) throw Error(`${expression}: ${answer.result.description}`);
    return answer.result.value;
  }

  async function until(expression) {
    for (let tries = 0; tries < 1000; tries++) {
      if (await evaluate(`Boolean(${expression})`)) return;
      await new Promise((resolve) => setTimeout(resolve, 30));
    }

    throw Error(`this never came true: ${expression}`);
  }

  return { send, evaluate, until };
}

export async function withTab(use) {
  const server = http.createServer(serveSite).listen(0, "127.0.0.1");
  await once(server, "listening");
  const site = `http://127.0.0.1:${server.address().port}`;
  const profile = fs.mkdtempSync(path.join(os.tmpdir(), "zebras-"));
  const chromium = spawn(
    process.env.CHROME_PATH ?? process.env.CHROME ?? "chromium",
    ["--headless", "--no-sandbox", "--remote-debugging-pipe", `--user-data-dir=${profile}`],
    { stdio: ["ignore", "ignore", "ignore", "pipe", "pipe"], timeout: 300_000 },
  );
  const call = connect(chromium);
  const exited = once(chromium, "exit");
  const crashed = exited.then(() => Promise.reject(Error("Chromium stopped")));
  try {
    await Promise.race([openTab(call).then((tab) => use({ ...tab, site })), crashed]);
  } finally {
    chromium.kill();
    await exited;
    server.close();

    // Chromium's helpers may still be writing there, and only this form lists the files again.
    await fs.promises.rm(profile, { recursive: true, force: true, maxRetries: 10 });
  }
}
