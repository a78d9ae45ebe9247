#!/usr/bin/env node
// Times the built page in Chromium, with up to 500 releases, 300 fixes and 1,000 sites.
// A page test can't do this, since its clock is simulated.
import { spawn } from "node:child_process";
import { mkdtempSync, readFileSync, writeFileSync } from "node:fs";
import { rm } from "node:fs/promises";
import { createServer } from "node:http";
import { tmpdir } from "node:os";
import { extname, join } from "node:path";

const limitsFor = (releases) => ({ opening: 5000, step: releases <= 60 ? 1000 : 3000 });
const mostInGrid = 100;
const range = (size) => [...Array(size).keys()];
const date = (day) => new Date(Date.UTC(2023, 0, 1 + day)).toISOString().slice(0, 10);

const filesOf = (releases, fixes, rows) => ({
  "releases.csv": ["version,published", ...releases],
  "fixes.csv": ["id,severity,module,title,faulty_lines,repairs", ...fixes],
  "installations.csv": ["customer,site,modules,since,running,planned", ...rows],
});

// `repairOf` gives the patch of a line that first has a fix. Every site plans a newer line.
function recordsOf({ customers, modulesPerSite, repairOf }) {
  const lines = range(6).map((line) => `2.${line + 8}`);
  const releases = lines.flatMap((name, line) =>
    range(10).map((patch) => `${name}.${patch},${date(patch * 117 + line * 8)}`));
  const fixes = range(300).map((id) => {
    const repairs = lines.map((name, line) => `${name}.${repairOf(id, line)}`);
    return `${id},high,Module ${id % 20},Bug ${id},${lines.join(" ")},${repairs.join(" ")}`;
  });
  const rows = range(1000).flatMap((site) => range(5).map((row) => {
    const modules = range(modulesPerSite).map((i) => `Module ${(site + i) % 20}`).join(";");
    const [line, patch] = [site % 5, row * 2];
    const plan = `${lines[line + 1 + (site % 7) % (5 - line)]}.${Math.max(0, patch - (site % 3))}`;
    const since = date(patch * 117 + 40 + (site % 110));
    return `Customer ${site % customers},Site ${site},${modules},${since},${lines[line]}.${patch},${plan}`;
  }));
  return filesOf(releases, fixes, rows);
}

// Ten versions, whose releases are a week apart from 2016-01-04. One fix comes halfway through each.
function weeklyRecords(patches) {
  const lines = range(10).map((line) => `1.${line}`);
  const releases = lines.flatMap((name, line) =>
    range(patches).map((patch) => `${name}.${patch},${date((line * patches + patch) * 7 - 2554)}`));
  const repairs = lines.map((name) => `${name}.${patches / 2}`);
  return filesOf(
    releases,
    [`1,high,Tax,A bug,${lines.join(" ")},${repairs.join(" ")}`],
    [`Acme,Main,Tax,2026-01-01,${repairs[0]},1.1.0`],
  );
}

// 300 fixes that are faulty in every version, and 1,000 sites that use every module. All run the
// oldest version's last patch, so each has nearly every release to search. A repair of -1 is none.
function longRecords({ versions, patches, repairOf }) {
  const lines = range(versions).map((line) => `${1 + Math.floor(line / 12)}.${line % 12}`);
  const releases = lines.flatMap((name, line) =>
    range(patches).map((patch) => `${name}.${patch},${date(patch * versions + line)}`));
  const fixes = range(300).map((id) => {
    const repairs = lines.map((name, line) => `${name}.${line ? repairOf(id, line) : 0}`).filter((it) => !it.endsWith("-1"));
    return `${id},${id % 2 ? "low" : "high"},Module ${id % 20},Bug ${id},${lines.join(" ")},${repairs.join(" ")}`;
  });
  const modules = range(20).map((i) => `Module ${i}`).join(";");
  const rows = range(1000).flatMap((site) => range(5).map((row) => {
    const plan = `${lines[1 + (site + row) % (versions - 1)]}.${site % patches}`;
    return `Customer ${site},Site,${modules},${date(500 + row * 110 + (site % 100))},${lines[0]}.${patches - 1},${plan}`;
  }));
  return filesOf(releases, fixes, rows);
}

// Each version gets the fixes a few at a time, and never gets one in eight.
const scattered = (patches) => (id, line) => ((id * 7 + line * 3) % 8 ? (id + line) % patches : -1);
const onlyTheLast = (id) => (id < 295 ? 0 : -1);

const sets = {
  "600 customers, a few modules each": recordsOf({ customers: 600, modulesPerSite: 4, repairOf: (id, line) => Math.min(9, (id % 9) + (id * line) % 3) }),
  // No search ends early here, since few fixes are lost, and those are the last.
  "every module, few losses": recordsOf({ customers: 1000, modulesPerSite: 20, repairOf: (id, line) => (id < 295 ? 0 : 4 + line) }),
  "one customer, many losses": recordsOf({ customers: 1, modulesPerSite: 20, repairOf: (id, line) => (line ? 9 : 0) }),
  "weekly releases, as many as the grid has": weeklyRecords(mostInGrid / 10),
  "a full grid of ten versions": longRecords({ versions: 10, patches: mostInGrid / 10, repairOf: scattered(10) }),
  "a full grid of single releases": longRecords({ versions: mostInGrid, patches: 1, repairOf: scattered(1) }),
  "500 releases, scattered losses": longRecords({ versions: 10, patches: 50, repairOf: scattered(50) }),
  "500 releases, few losses": longRecords({ versions: 10, patches: 50, repairOf: onlyTheLast }),
  "100 versions, scattered losses": longRecords({ versions: 100, patches: 5, repairOf: scattered(5) }),
  "500 versions, few losses": longRecords({ versions: 500, patches: 1, repairOf: onlyTheLast }),
  "500 weekly releases": weeklyRecords(50),
};

const folder = mkdtempSync(join(tmpdir(), "speed-"));
const server = createServer((request, response) => {
  const path = new URL(request.url, "http://localhost").pathname.replace(/\/$/, "/index.html");
  const type = { ".html": "text/html", ".js": "text/javascript", ".css": "text/css" }[extname(path)];
  try {
    const body = readFileSync(join(process.env.SITE, path));
    response.writeHead(200, { "content-type": type ?? "application/octet-stream" }).end(body);
  } catch {
    response.writeHead(404).end();
  }
});
await new Promise((resolve) => server.listen(0, "127.0.0.1", resolve));

const chromium = spawn(
  process.env.CHROME_PATH ?? "chromium",
  ["--headless", "--no-sandbox", "--remote-debugging-pipe", "--window-size=1400,900", `--user-data-dir=${folder}/profile`],
  { stdio: ["ignore", "ignore", "ignore", "pipe", "pipe"] },
);
const giveUp = setTimeout(() => { console.log("timed out"); chromium.kill(); process.exit(1); }, 180_000);

// Chromium's DevTools protocol, whose messages end in a zero byte.
const waiting = new Map();
let received = "", lastId = 0, sessionId;
chromium.stdio[4].setEncoding("utf8").on("data", (text) => {
  const messages = (received + text).split("\0");
  received = messages.pop();
  for (const message of messages.map((it) => JSON.parse(it))) waiting.get(message.id)?.(message);
});

async function call(method, params = {}) {
  chromium.stdio[3].write(`${JSON.stringify({ id: ++lastId, method, params, sessionId })}\0`);
  const { result, error } = await new Promise((resolve) => waiting.set(lastId, resolve));
  if (error || result.exceptionDetails) throw new Error(JSON.stringify(error ?? result.exceptionDetails));
  return result;
}

const run = async (expression) => (await call("Runtime.evaluate", { expression, awaitPromise: true })).result;
const find = (selector) => `document.querySelector(${JSON.stringify(selector)})`;
const click = (selector) => () => run(`${find(selector)}.click()`);
const slide = (day) => () => run(`{
  const slider = ${find("input[type=range]")};
  slider.value = (Date.parse("${date(day)}") - Date.parse(${find("input[type=date]")}.min)) / 86_400_000;
  slider.dispatchEvent(new Event("input", { bubbles: true }));
}`);

// Waits until the condition holds, and the frame that shows it has been drawn.
const until = (condition) => run(`(async () => {
  do await new Promise((resolve) => requestAnimationFrame(() => setTimeout(resolve))); while (!(${condition}));
})()`);

async function time(name, limit, step, condition) {
  const start = performance.now();
  await step();
  await until(condition);
  const took = Math.round(performance.now() - start);
  console.log(`  ${name}: ${took} ms${took < limit ? "" : ", which is too slow"}`);
  if (took >= limit) process.exitCode = 1;
}

try {
  const { targetId } = await call("Target.createTarget", { url: "about:blank" });
  ({ sessionId } = await call("Target.attachToTarget", { targetId, flatten: true }));
  await call("Page.navigate", { url: `http://127.0.0.1:${server.address().port}/` });
  await until(find("#open-records"));

  // Each set has the same three paths, so this also chooses the same files again.
  for (const [name, records] of Object.entries(sets)) {
    console.log(name);
    const files = Object.entries(records).map(([file, rows]) => {
      writeFileSync(join(folder, file), rows.join("\n"));
      return join(folder, file);
    });
    const releases = records["releases.csv"].length - 1;
    const limits = limitsFor(releases);
    const { objectId } = await run(find("input[type=file]"));

    // The last set left a date in the address, and opening this one clears it.
    const isOpen = `!location.search && ${find("#introduction")}.textContent.includes("have ${releases} releases")`;
    await time("opening", limits.opening, () => call("DOM.setFileInputFiles", { files, objectId }), isOpen);

    const hasGrid = releases <= mostInGrid || (await run(`!!${find("[role=grid]")}`)).value;
    const hasMoreDelays = records["fixes.csv"].length > 7;
    const lettingGo = ["letting go of it", click(".picked"), `!${find(".picked")}`];
    for (const [what, step, condition] of [
      ["a date", slide(1100), `location.search.includes("${date(1100)}")`],
      ...(hasGrid ? [["a square", click(".square.has-customers"), find("#picked-square")], lettingGo] : []),
      ["a severity", click("[data-choice=Low]"), find(".picked")],
      lettingGo,
      ["a module", click("[aria-label=Module] button:not(.is-empty)"), find(".picked")],
      lettingGo,
      ["a fix", click("[data-fix] button"), find(".picked")],
      lettingGo,
      ["a customer", click("#customers .name"), find("dialog .verdict")],
      ["closing the sheet", click("dialog [aria-label=Close]"), `!${find("dialog")}`],
      ...(hasMoreDelays ? [["every delay", click("#delays .more"), `${find("#delays .more")}.textContent.includes("fewer")`]] : []),
      ["an earlier date", slide(700), `location.search.includes("${date(700)}")`],
    ]) await time(what, limits.step, step, condition);
  }
} finally {
  clearTimeout(giveUp);
  server.close();

  // A browser that's killed leaves helpers behind, which go on writing to its profile.
  sessionId = undefined;
  call("Browser.close");
  await new Promise((resolve) => chromium.on("close", resolve));
  await rm(folder, { recursive: true, maxRetries: 10 });
}
