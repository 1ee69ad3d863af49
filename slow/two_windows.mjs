// Works through a large job in a real Chromium, with a second window that's slowed down and left
// alone, and then kills the browser. The page tests can't make a window really lag, or really crash.
//
//     stet build && node slow/two_windows.mjs site/tmp/site
import assert from "node:assert/strict";
import { spawn } from "node:child_process";
import { once } from "node:events";
import { mkdtemp, readFile, rm, writeFile } from "node:fs/promises";
import { createServer } from "node:http";
import { tmpdir } from "node:os";
import { extname, join } from "node:path";
import { setTimeout as sleep } from "node:timers/promises";

const types = { ".html": "text/html", ".js": "text/javascript", ".css": "text/css" };
const server = createServer(async (request, response) => {
  const path = new URL(request.url, "http://127.0.0.1").pathname.replace(/^\/$/, "/index.html");
  const body = await readFile(join(process.argv[2], path)).catch(() => null);
  response.writeHead(body ? 200 : 404, { "content-type": types[extname(path)] ?? "text/plain" });
  response.end(body);
}).listen(0, "127.0.0.1");
await once(server, "listening");
const profile = await mkdtemp(join(tmpdir(), "planner-"));

async function until(condition) {
  for (const deadline = Date.now() + 300_000; !(await condition()); await sleep(50)) {
    assert(Date.now() < deadline, `gave up waiting for ${condition}`);
  }
}

async function launch() {
  const flags = ["--headless", "--no-sandbox", "--remote-debugging-port=0", `--user-data-dir=${profile}`];
  const child = spawn(process.env.CHROME_PATH ?? "chromium", flags, { detached: true });
  let log = "";
  child.stderr.on("data", (text) => (log += text));
  await until(() => /ws:\S+\s/.test(log));
  const socket = new WebSocket(log.match(/ws:\S+/)[0]);
  await once(socket, "open");

  const waiting = [];
  socket.onmessage = ({ data }) => waiting[JSON.parse(data).id]?.(JSON.parse(data).result);
  const send = (method, params, sessionId) =>
    new Promise((resolve) => socket.send(JSON.stringify({ id: waiting.push(resolve) - 1, method, params, sessionId })));

  async function openWindow() {
    const url = `http://127.0.0.1:${server.address().port}/`;
    const { targetId } = await send("Target.createTarget", { url, newWindow: true });
    const { sessionId } = await send("Target.attachToTarget", { targetId, flatten: true });
    const call = (method, params) => send(method, params, sessionId);
    const run = async (expression) => (await call("Runtime.evaluate", { expression }))?.result;
    const find = (label) =>
      `[...document.querySelectorAll("button")].find((it) => (it.ariaLabel ?? it.textContent).trim() == "${label}")`;
    const tally = async () => (await run(`document.querySelector(".tally")?.textContent`))?.value;
    const press = async (label) => {
      await until(async () => (await run(`${find(label)}?.matches(":enabled")`)).value);
      await run(`${find(label)}.click()`);
    };
    const reload = async () => {
      await run(`document.querySelector(".tally").remove(), location.reload()`);
      await until(tally);
    };
    await until(tally);
    return { call, run, tally, press, reload };
  }

  async function kill() {
    process.kill(-child.pid, "SIGKILL");
    await once(child, "exit");
  }

  return { openWindow, kill };
}

const rows = ["kind,name,memory_gb,cores,host,backups,flags"];
for (let n = 0; n < 40; n++) rows.push(`host,h${n},512,64,,,`);
for (let n = 0; n < 400; n++) rows.push(`machine,m${n},8,1,h${n % 40},${n % 2 ? `m${n - 1}` : ""},`);
rows.push("setting,fill_limit,,,,,90%", "setting,survive_host_loss,,,,,yes");
const sheet = join(profile, "fleet.csv");
await writeFile(sheet, rows.join("\n"));
const done = (count) => `${count} of 352 done`;

let browser = await launch();
try {
  const first = await browser.openWindow();
  await first.press("Fleet");
  await first.press("Import a spreadsheet…");
  const { objectId } = await first.run(`document.querySelector("input[type=file]")`);
  await first.call("DOM.setFileInputFiles", { objectId, files: [sheet] });
  await until(async () => (await first.tally()) == done(0));

  const idle = await browser.openWindow();
  await idle.call("Emulation.setCPUThrottlingRate", { rate: 6 });
  for (let count = 1; count <= 40; count++) {
    await first.press("Mark done");
    await sleep(500);
    assert.equal(await first.tally(), done(count));
  }

  await until(async () => (await idle.tally()) == done(40));
  for (const [label, end] of [["Undo", 0], ["Redo", 40]]) {
    for (let count = 0; count < 40; count++) await first.press(label);
    assert.equal(await first.tally(), done(end));
  }

  for (const window of [first, idle]) {
    await window.reload();
    assert.equal(await window.tally(), done(40));
  }

  for (let count = 0; count < 3; count++) await first.press("Mark done");
  await sleep(1500);
  await browser.kill();
  browser = await launch();
  const reopened = await browser.openWindow();
  await until(async () => (await reopened.tally()) == done(43));
  await reopened.reload();
  assert.equal(await reopened.tally(), done(43));
  console.log("No tick was lost.");
} finally {
  await browser.kill();
  server.close();
  await rm(profile, { recursive: true, maxRetries: 5 });
}
