#!/usr/bin/env node
// Prints the example on paper of many heights, so that a sheet ends near each heading in turn, and
// checks that no heading is parted from its table's first row. A page test can't see sheets.
import { spawn } from "node:child_process";
import { mkdtempSync, readFileSync, rmSync } from "node:fs";
import { createServer } from "node:http";
import { tmpdir } from "node:os";
import { extname, join } from "node:path";

const types = { ".html": "text/html", ".js": "text/javascript", ".svg": "image/svg+xml" };
const server = createServer((request, response) => {
  const path = new URL(request.url, "http://site").pathname.replace(/\/$/, "/index.html");
  if (!types[extname(path)]) return response.writeHead(404).end();
  response.writeHead(200, { "content-type": types[extname(path)] });
  response.end(readFileSync(join(process.env.SITE, path)));
}).listen(0, "127.0.0.1");

// Chromium's sandbox doesn't start in every container, and this opens only our own page.
const profile = mkdtempSync(join(tmpdir(), "page-breaks-"));
const chromium = spawn(
  process.env.CHROME_PATH ?? "chromium",
  ["--headless", "--no-sandbox", "--remote-debugging-pipe", `--user-data-dir=${profile}`],
  { stdio: ["ignore", "ignore", "pipe", "pipe", "pipe"], timeout: 240_000 },
);
// Chromium's helper processes outlive it, and go on writing to the profile. They inherit its stderr,
// so with that as a pipe, "close" waits for the last of them.
chromium.stderr.resume();
chromium.on("close", () => {
  server.close();
  rmSync(profile, { recursive: true, force: true });
});

const waiting = new Map();
let unread = "", lastId = 0, sessionId;
chromium.stdio[4].on("data", (chunk) => {
  const messages = (unread + chunk).split("\0");
  unread = messages.pop();
  for (const message of messages.map((text) => JSON.parse(text))) waiting.get(message.id)?.(message);
});

async function send(method, params) {
  chromium.stdio[3].write(JSON.stringify({ id: ++lastId, sessionId, method, params }) + "\0");
  const { result, error } = await new Promise((resolve) => waiting.set(lastId, resolve));
  if (error || result.exceptionDetails) throw new Error(JSON.stringify(error ?? result));
  return result;
}

// Runs `action` in the page, on the elements that match, once there are any.
async function onElements(selector, action) {
  const found = `[...document.querySelectorAll(${JSON.stringify(selector)})]`;
  while (!(await send("Runtime.evaluate", { expression: `${found}.length` })).result.value) {
    await new Promise((resolve) => setTimeout(resolve, 50));
  }
  await send("Runtime.evaluate", { expression: `${found}.forEach(${action})` });
}

// A PDF's text is hard to read back, but its links aren't. So each table's heading and first row
// become links to an address that has the table's number.
function linkToFirstRow(heading, table) {
  for (const element of [heading, ...heading.nextElementSibling.querySelector("tbody tr").cells]) {
    const link = Object.assign(document.createElement("a"), { href: `/table/${table}` });
    link.append(...element.childNodes);
    element.append(link);
  }
}

function sheetsByTable(pdf) {
  const objects = new Map([...pdf.matchAll(/^(\d+) 0 obj(.*?)endobj/gms)].map((it) => [it[1], it[2]]));
  const sheets = [new Set(), new Set(), new Set()];
  for (const [sheet, body] of objects) {
    for (const [, link] of body.match(/\/Annots \[(.*?)\]/s)?.[1].matchAll(/(\d+) 0 R/g) ?? []) {
      sheets[objects.get(link).match(/\/table\/(\d)/)[1]].add(sheet);
    }
  }
  return sheets;
}

try {
  const { targetId } = await send("Target.createTarget", { url: "about:blank" });
  ({ sessionId } = await send("Target.attachToTarget", { targetId, flatten: true }));
  await send("Page.navigate", { url: `http://127.0.0.1:${server.address().port}/` });
  await onElements(".pitch button", (button) => button.click());
  await onElements(".progress a[aria-label=Application]", (link) => link.click());
  await onElements(".sheet h3", linkToFirstRow);

  for (let paperHeight = 2.5; paperHeight <= 12; paperHeight += 0.25) {
    const { data } = await send("Page.printToPDF", { paperHeight });
    sheetsByTable(atob(data)).forEach((sheets, table) => {
      if (sheets.size === 1) return;
      console.error(`At ${paperHeight} inches, table ${table + 1} starts on ${sheets.size} sheets.`);
      process.exitCode = 1;
    });
  }
} finally {
  chromium.stdio[3].end(); // Chromium quits when its commands end.
}
