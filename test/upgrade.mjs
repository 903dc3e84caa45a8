#!/usr/bin/env node
// Starts the built server on data that the last release without checks saved (commit 02f0376). There,
// Majed has reported a change for Inlet, which has a pig receiver and an H₂S detector. Sweetening's
// dismissal is endorsed, and Sulfur's needs no endorsement. The lesson is tagged "Pig receiver".
import assert from "node:assert/strict";
import { kill, saveReply, signIn, start, unpack } from "./support/server.mjs";

async function startOnOldData() {
  await kill();
  unpack("before_checks");
  await start("huda@example.com");
}

// The copy of a change from before checks has to be checked, and the original stays as it was.
async function adoptOldChange() {
  const noura = await signIn("noura@example.com");
  const replies = () => noura("unit_replies/to_lesson", { number: 1 });
  const [own, inlet] = await replies();
  await noura("adoptions/add", {
    number: 1,
    source_id: inlet.unit_id,
    seen_lesson: (await noura("lessons/bulletin", { number: 1 })).details,
    seen: inlet.wordings.at(-1).position,
    seen_own: { unit_id: own.unit_id, position: own.wordings.at(-1).position },
  });

  await kill();
  await start("huda@example.com");
  const after = await replies();
  assert.deepEqual(after.map((reply) => reply.standing), ["to_be_checked", "changed", "not_equipped"]);
  assert.deepEqual(after[1], inlet);
  const { answer, author, origin } = after[0].wordings.at(-1);
  assert.deepEqual([answer, author, origin], [inlet.wordings[0].answer, "Noura", { writer: "Majed", unit_name: "Inlet" }]);
}

try {
  await startOnOldData();
  const [huda, majed] = [await signIn("huda@example.com"), await signIn("majed@example.com")];
  const checkInlet = async (standing, stage, waitingForHuda) => {
    const progress = await huda("progress/of_lesson", { number: 1 });
    assert.deepEqual(progress.statuses.map((status) => status.standing), [standing, "endorsed", "not_equipped"]);
    assert.equal(progress.stage, stage);
    assert.equal((await huda("to_do/mine")).count, waitingForHuda);
  };

  await checkInlet("changed", "complete", 0);

  const was = (await huda("lessons/bulletin", { number: 1 })).details;
  const detector = (await huda("equipment/list")).find((kind) => kind.name === "H₂S detector");
  const details = { ...was, tags: [...was.tags, detector.id] };
  await huda("lessons/update", { number: 1, change: { was, now: details } });
  await checkInlet("changed", "complete", 0);

  const [{ unit_id, wordings: [{ answer }] }] = await majed("unit_replies/to_lesson", { number: 1 });
  const save = (now) => saveReply(majed, { number: 1, details }, unit_id, answer, now);
  await save(answer);
  await checkInlet("changed", "complete", 0);
  await save({ ...answer, text: "We fitted a door interlock." });
  await checkInlet("to_be_checked", "open", 1);

  await kill();
  await start("huda@example.com");
  await checkInlet("to_be_checked", "open", 1);

  await startOnOldData();
  await adoptOldChange();
} finally {
  await kill();
}
