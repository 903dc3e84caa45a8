#!/usr/bin/env node
// Starts the built server on data that commit d5f16a6 saved, which took spaces and hyphens to tell
// names apart. "Train 1" (code "T 1") has a "Knock out drum", and "Train-1" ("T-1") a "Knockout
// drum". The lesson is tagged with the first kind, and every unit but Inlet has dismissed it.
import assert from "node:assert/strict";
import { kill, signIn, start, unpack } from "./support/server.mjs";

try {
  unpack("with_twins");
  await start("huda@example.com");
  const huda = await signIn("huda@example.com");
  const standings = async () =>
    (await huda("progress/of_lesson", { number: 1 })).statuses.map((status) => [status.name, status.standing]);
  assert.deepEqual(await standings(), [
    ["Inlet", "unanswered"],
    ["Sweetening", "awaiting"],
    ["Sulfur", "not_equipped"],
    ["Train 1", "awaiting"],
    ["Train-1", "not_equipped"],
  ]);

  const kinds = Object.fromEntries((await huda("equipment/list")).map((kind) => [kind.name, kind.id]));
  const was = (await huda("lessons/bulletin", { number: 1 })).details;
  await huda("lessons/update", { number: 1, change: { was, now: { ...was, tags: [...was.tags, kinds["Knockout drum"]] } } });
  assert.deepEqual((await standings()).at(-1), ["Train-1", "awaiting"]);

  async function editUnit(name, edits) {
    const { id, unit } = (await huda("units/list")).find((listed) => listed.unit.name === name);
    await huda("units/update", { id, change: { was: unit, now: { ...unit, ...edits } } });
  }

  for (const name of ["Train 1", "Train-1"]) await editUnit(name, { equipment: [kinds["Flare"]] });
  await assert.rejects(editUnit("Train-1", { name: "TRAIN 1" }), /has that name/);
  await assert.rejects(editUnit("Train-1", { code: "T 1" }), /has that code/);
  await assert.rejects(editUnit("Inlet", { name: "Train1" }), /has that name/);
  await assert.rejects(editUnit("Inlet", { code: "T1" }), /has that code/);
  await editUnit("Train-1", { name: "TRAIN-1", code: "T1" });
  await editUnit("TRAIN-1", { name: "Train 2" });
  await assert.rejects(editUnit("Train 2", { name: "Train-1" }), /has that name/);

  const rename = (id, was, now) => huda("equipment/rename", { id, change: { was, now } });
  for (const name of ["Knock out drum", "Knockout drum"]) await rename(kinds[name], name, name);
  await assert.rejects(rename(kinds["Knockout drum"], "Knockout drum", "Knock out drum"), /already on/);
  await assert.rejects(rename(kinds["Knock out drum"], "Knock out drum", "Knockout drum"), /already on/);
  await assert.rejects(huda("equipment/add", { name: "Knock-out drum" }), /already on/);
  await rename(kinds["Knockout drum"], "Knockout drum", "Knockout Drum");
} finally {
  await kill();
}
