// Starts the built server for a script, and makes calls to it.
import assert from "node:assert/strict";
import { spawn } from "node:child_process";
import { mkdtempSync, rmSync } from "node:fs";
import { tmpdir } from "node:os";
import { join } from "node:path";
import { setTimeout as sleep } from "node:timers/promises";

const { PROGRAM, URL: address } = process.env;
const password = "a-password";
const data = mkdtempSync(join(tmpdir(), "shaker-"));
const settings = { DATA: data, SMTP: "log", ADMIN_EMAIL: "admin@example.com", ADMIN_PASSWORD: password };
const server = spawn(PROGRAM, { env: { ...process.env, ...settings }, timeout: 240_000 });

let log = "";
for (const stream of [server.stdout, server.stderr]) stream.on("data", text => (log += text));

async function logged(pattern) {
  for (let tries = 0; tries < 600 && !pattern.test(log); tries++) await sleep(100);
  assert.match(log, pattern);
  return log.match(pattern);
}

function post(name, args, cookie = "") {
  const headers = { "content-type": "application/json", origin: address, cookie };
  return fetch(`${address}/_calls/${name}`, { method: "POST", headers, body: JSON.stringify(args) });
}

// Gives a function that makes calls as that person.
async function signIn(email) {
  const signedIn = await post("account/sign_in", { email, password });
  const cookie = signedIn.headers.getSetCookie().map(line => line.split(";")[0]).join("; ");
  return async (name, args = {}) => {
    const reply = await post(name, args, cookie);
    if (!reply.ok) throw new Error(`${name}: ${reply.status} ${await reply.text()}`);
    return reply.json();
  };
}

export async function timed(label, work) {
  const start = performance.now();
  const result = await work();
  console.log(`${label}: ${Math.round(performance.now() - start)} ms`);
  return result;
}

export function inDays(days) {
  return new Date(Date.now() + days * 86_400_000).toISOString().slice(0, 10);
}

export async function invited(admin, name) {
  log = "";
  const email = `${name.toLowerCase()}@example.com`;
  const id = await admin("people/invite", { name, email, role: "engineer" });
  await post("reset/set_password", { code: (await logged(/reset#([\w-]+)/))[1], password });
  return [await signIn(email), id];
}

// Calls `run` with the admin once the server is ready, and then stops the server.
export async function inLab(run) {
  try {
    await logged(/ready \d+/);
    await run(await signIn("admin@example.com"));
  } finally {
    server.kill();
    if (server.exitCode === null) await new Promise(resolve => server.on("exit", resolve));
    rmSync(data, { recursive: true });
  }
}
