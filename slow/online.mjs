#!/usr/bin/env node
// Follows README.md's "Putting it online" in a fresh clone of HEAD, which takes several minutes. The
// released server opens data that commit d5f16a6 saved, takes a reply, and is backed up. Another is
// then started from each backup. Run it by hand, with a free port in PORT if 8090 isn't one.
import assert from "node:assert/strict";
import { execFileSync, spawnSync } from "node:child_process";
import { mkdtempSync, readFileSync, rmSync } from "node:fs";
import { tmpdir } from "node:os";
import { kill, saveReply, signIn, start, stop, unpack } from "../test/support/server.mjs";

const folder = mkdtempSync(`${tmpdir()}/online-`);
const run = (command) => execFileSync("sh", ["-c", command], { stdio: "inherit" });

// Returns the README's command that begins with these words.
function step(beginning) {
  const section = readFileSync("README.md", "utf8").split("## Putting it online")[1];
  return section.match(new RegExp(`\`(${beginning}[^\`]*)\``))[1];
}

// Returns false if this machine's Stet lacks the extra tools that write those files.
function writeDeployFiles() {
  const { status, stderr } = spawnSync("sh", ["-c", step("stet deploy docker")], { encoding: "utf8" });
  if (status === 3 && stderr.includes("isn't beside this stet")) return false;
  assert.equal(status, 0, stderr);
  return true;
}

async function reportChange() {
  const majed = await signIn("majed@example.com");
  const [{ unit_id }] = await majed("unit_replies/to_lesson", { number: 1 });
  const lesson = await majed("lessons/bulletin", { number: 1 });
  await saveReply(majed, lesson, unit_id, null, { stance: "changed", text: "We fitted a second gauge." });
}

function backUp(beginning, name) {
  run(step(beginning).replace("NEW_FOLDER", name).replace("FOLDER", "data"));
}

async function checkBackup(name) {
  Object.assign(process.env, { DATA: name, DATA_THERE: "1" });
  await start("huda@example.com");
  const majed = await signIn("majed@example.com");
  const [{ standing, wordings }] = await majed("unit_replies/to_lesson", { number: 1 });
  assert.deepEqual([standing, wordings[0].answer.text], ["to_be_checked", "We fitted a second gauge."]);
  await stop();
  console.log(`A server that was started from ${name} has the change.`);
}

try {
  execFileSync("git", ["clone", "--quiet", `${import.meta.dirname}/..`, folder]);
  process.chdir(folder);
  run(step("stet release"));
  const hasBackupTool = writeDeployFiles();

  const PORT = process.env.PORT ?? "8090";
  Object.assign(process.env, { PORT, URL: `http://127.0.0.1:${PORT}`, PROGRAM: "out/main", DATA: "data" });
  unpack("with_twins");
  await start("huda@example.com");
  await reportChange();
  if (hasBackupTool) backUp("out/backup --from", "backup");
  await stop();
  backUp("cp -a", "copy");

  await checkBackup("copy");
  if (hasBackupTool) await checkBackup("backup");
  else console.log("NOT TRIED: the Dockerfile and out/backup, since Stet's extra tools aren't installed.");
} finally {
  await kill();
  rmSync(folder, { recursive: true });
}
