#!/usr/bin/env node
// A pilot files 25,000 reports on Fish Harbor, each with the longest remarks. The built server has
// to close them by a survey, and reopen them by voiding that.
import assert from "node:assert/strict";
import { spawn } from "node:child_process";
import { setTimeout as sleep } from "node:timers/promises";

const flood = 25_000;
const password = "a-long-password";
const url = process.env.URL;

const settings = { ADMIN_EMAIL: "admin@example.com", ADMIN_PASSWORD: password, SMTP: "log" };
const server = spawn(process.env.PROGRAM, { env: { ...process.env, ...settings } });
process.on("exit", () => server.kill());
let printed = "";
for (const stream of [server.stdout, server.stderr]) stream.on("data", (text) => (printed += text));

async function eventually(find) {
  for (let tries = 0; tries < 600; tries++) {
    const found = await find();
    if (found) return found;
    await sleep(100);
  }
  assert.fail(`Gave up waiting. The server printed:\n${printed}`);
}

// Returns a function that calls an export, as one person.
function client() {
  let cookie = "";
  return async (path, args = {}) => {
    const headers = { "content-type": "application/json", origin: url, cookie };
    const reply = await fetch(`${url}/_calls/${path}`, { method: "POST", headers, body: JSON.stringify(args) });
    const body = await reply.text();
    if (!reply.ok) throw new Error(`${path} got ${reply.status}: ${body}`);
    cookie = reply.headers.getSetCookie()[0]?.split(";")[0] ?? cookie;
    return body ? JSON.parse(body) : null;
  };
}

async function signedIn(name) {
  const person = client();
  await person("account/sign_in", { email: `${name}@example.com`, password });
  return person;
}

async function invited(name, role) {
  const since = printed.length;
  await admin("people/invite", { name, email: `${name}@example.com`, role });
  const [, code] = await eventually(() => printed.slice(since).match(/\/reset#([\w.-]+)[^\w.-]/));
  await client()("reset/set_password", { code, password });
  return signedIn(name);
}

const minutesAgo = (minutes) => new Date(Date.now() - minutes * 60_000).toISOString();

// The port's open reports, and Fish Quay's depth.
async function standing() {
  const { stretches, berths } = await pilot("port/chart");
  const open = stretches.reduce((sum, stretch) => sum + stretch.open_reports, 0);
  return [open, Number(berths.find((berth) => berth.name === "Fish Quay").depth)];
}

await eventually(() => fetch(`${url}/healthz`).catch(() => null));
const admin = await signedIn("admin");
await admin("sample/load");
const pilot = await invited("pia", "pilot");
const surveyor = await invited("sam", "surveyor");
const stretch_id = (await pilot("port/chart")).stretches.find((it) => it.name === "Fish Harbor").id;

const report = { stretch_id, noticed: { at: minutesAgo(10) }, reading: null, remarks: "🌊".repeat(1_000) };
const request = () => surveyor("surveys/request", { stretch_id });
const enter = (seen) => surveyor("surveys/enter", { seen, depth: "5.2", measured_at: minutesAgo(1) });

let left = flood - 1;
await Promise.all(Array.from({ length: 32 }, async () => {
  while (left-- > 0) await pilot("reports/file", report);
}));

await surveyor("reports/oldest_on", { stretch_id });
await surveyor("surveys/open_reports", { stretch_id });
const stale = await request();
await pilot("reports/file", report);
await assert.rejects(enter(stale), /changed_elsewhere/);
assert.deepEqual(await standing(), [flood + 6, 5.5]);

assert.deepEqual(await enter(await request()), { closed: flood, still_open: 0 });
assert.deepEqual(await standing(), [6, 5.2]);

const survey_id = await surveyor("voiding/last_survey", { stretch_id });
await surveyor("voiding/closed_reports", { survey_id });
const seen = await surveyor("voiding/preview", { survey_id });
await surveyor("voiding/void", { seen, reason: "A slip" });
assert.deepEqual(await standing(), [flood + 6, 5.5]);
process.exit(0);
