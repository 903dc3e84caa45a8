// Runs the built server for the scripts in test/, and calls it as the page would.
import { execFileSync, spawn } from "node:child_process";
import { once } from "node:events";
import { mkdirSync, rmSync } from "node:fs";
import { setTimeout as sleep } from "node:timers/promises";

export const password = "a-long-password";
let server;
let log = "";

async function until(find) {
  for (let tries = 0; tries < 1200; tries++) {
    const found = await find();
    if (found) return found;
    await sleep(50);
  }
  throw new Error(`Gave up waiting. The log ends with:\n${log.slice(-2000)}`);
}

// Replaces the folder "data" with one that an earlier release saved.
export function unpack(name) {
  rmSync("data", { recursive: true, force: true });
  mkdirSync("data", { mode: 0o700 });
  execFileSync("tar", ["-xzf", `${import.meta.dirname}/${name}.tar.gz`, "-C", "data"]);
}

export async function start(officer) {
  const env = { ...process.env, ADMIN_EMAIL: officer, ADMIN_PASSWORD: password, SMTP: "log" };
  server = spawn(process.env.PROGRAM, [], { env });
  for (const output of [server.stdout, server.stderr]) output.on("data", (text) => (log += text));
  await until(() => fetch(`${process.env.URL}/healthz`).then((reply) => reply.ok, () => false));
}

export async function kill() {
  if (server?.kill("SIGKILL")) await once(server, "exit");
}

export async function stop() {
  if (server?.kill("SIGTERM")) await once(server, "exit");
}

// Returns the code in the link that `send` has the server mail.
export async function mailedCode(send) {
  log = "";
  await send();
  return (await until(() => log.match(/reset#([\w-]+)[^\w-]/)))[1];
}

export function post(route, body, cookie = "") {
  const headers = { "content-type": "application/json", origin: process.env.URL, cookie };
  return fetch(`${process.env.URL}/_calls/${route}`, { method: "POST", headers, body: JSON.stringify(body) });
}

// Returns a function that calls the server as this person, and throws if it's refused.
export async function signIn(email) {
  const { headers } = await post("account/sign_in", { email, password });
  const cookie = headers.getSetCookie().map((line) => line.split(";")[0]).join("; ");
  return async (route, body = {}) => {
    const reply = await post(route, body, cookie);
    if (!reply.ok) throw new Error(`${route}: ${await reply.text()}`);
    return reply.json();
  };
}

// Replaces a unit's reply, which is `was` or else null, with `now`. `lesson` is a bulletin, or just
// the number and the details that the supervisor saw.
export function saveReply(supervisor, lesson, unit_id, was, now) {
  return supervisor("replies/save", { number: lesson.number, unit_id, seen_lesson: lesson.details, change: { was, now } });
}
