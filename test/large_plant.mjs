#!/usr/bin/env node
// Gives the built server years of lessons, with every text as long as it may be. On each lesson,
// pairs of supervisors endorse each other at the same moment, over real connections. The server is
// then killed, and has to come back with the same board, and with what an officer did to a unit.
// On the first lessons, every reply is then sent back, replaced by a plan, and at last by a change.
// On a few, one unit then sends another plan, which all the others adopt at the same moment.
import assert from "node:assert/strict";
import { kill, mailedCode, password, post, saveReply, signIn, start } from "./support/server.mjs";

const UNITS = 8;
const LESSONS = 200;
const FOLLOWED = 50; // With all of them, the script takes a minute.
const ADOPTED = 10;

// Prints how long the call takes. Returns its result, and that time in milliseconds.
async function clocked(what, call) {
  const began = performance.now();
  const result = await call();
  const time = performance.now() - began;
  console.log(`${what} took ${Math.round(time)} ms.`);
  return [result, time];
}

async function addUnit(officer, n, equipment) {
  const id = await officer("units/add", { unit: { code: `U${n}`, name: `Unit ${n}`, equipment } });
  const email = `supervisor${n}@example.com`;
  const placement = { name: `Supervisor ${n}`, role: "supervisor", unit_id: id };
  const code = await mailedCode(() => officer("people/invite", { placement, email }));
  await post("reset/set_password", { code, password });
  return { id, supervisor: await signIn(email) };
}

async function postAndDismiss(officer, units, tags) {
  const [title, story, text] = [120, 5000, 3000].map((length) => "غ".repeat(length));
  const details = { title, story, advice: story, severity: "fatal", happened_on: "2020-01-01", tags, due: "2999-01-01" };
  const number = await officer("lessons/post", { details });
  for (const { id, supervisor } of units) {
    await saveReply(supervisor, { number, details }, id, null, { stance: "dismissed", text });
  }
  return number;
}

// In each pair exactly one press wins. A supervisor of the next pair then endorses the other.
async function raceToEndorse(units, kinds, number) {
  const endorse = (by, of) =>
    units[by].supervisor("replies/review", {
      number,
      unit_id: units[of].id,
      seen: { position: of, kinds },
      verdict: "endorsed",
      note: "",
    });

  for (let first = 0; first < UNITS; first += 2) {
    const presses = await Promise.allSettled([endorse(first + 1, first), endorse(first, first + 1)]);
    assert.deepEqual(presses.map((press) => press.status).sort(), ["fulfilled", "rejected"]);
    const loser = presses.findIndex((press) => press.status === "rejected");
    assert.match(presses[loser].reason.message, /has endorsed yours/);
    await endorse((first + 2) % UNITS, first + loser);
  }
}

const searchBoard = (reader, search) => reader("board/list", { shelf: "everything", search, page: 1 });

async function checkBoard(reader, search) {
  const [board] = await clocked(`The board, searching for "${search}",`, () => searchBoard(reader, search));
  assert.deepEqual(board.totals, { open: 0, overdue: 0, waiting_dismissals: 0, complete: LESSONS });
}

// The longest search that fits in a request costs only a few times what one word does. The limit
// leaves room for a busy machine.
async function checkLongSearches(reader) {
  const [, usual] = await clocked("A search of one word", () => searchBoard(reader, "receiver"));
  for (const [shape, search, shown] of [
    ["one word, repeated", "r ".repeat(900_000), 12],
    ["one long word", "r".repeat(1_800_000), 0],
    ["words that match nothing", Array.from({ length: 200_000 }, (_, n) => `w${n}`).join(" "), 0],
    ["words that all match", Array.from({ length: 1300 }, (_, n) => "غ".repeat(n + 1)).join(" "), 12],
    ["invisible marks", "\u200f".repeat(600_000), 12],
  ]) {
    const [{ cards }, time] = await clocked(`A search of ${shape}`, () => searchBoard(reader, search));
    assert.equal(cards.length, shown);
    assert.ok(time < 1000 + 10 * usual, `A search of ${shape} took too long.`);
  }
}

// One save puts a line on each of the unit's replies, and putting the equipment back leaves it there.
async function takeOffAndPutBack(officer, id) {
  const { unit } = (await officer("units/list")).find((listed) => listed.id === id);
  const bare = { ...unit, equipment: [] };
  await clocked("Taking equipment off a unit", () => officer("units/update", { id, change: { was: unit, now: bare } }));
  await officer("units/update", { id, change: { was: bare, now: unit } });
}

async function checkLines(reader, id) {
  for (let number = 1; number <= LESSONS; number++) {
    for (const reply of await reader("unit_replies/to_lesson", { number })) {
      const lines = reply.unit_edits.map((line) => [line.signature.officer, line.taken_off]);
      assert.deepEqual(lines, reply.unit_id === id ? [["Safety Officer", ["Pig receiver"]]] : []);
    }
  }
}

// Calls `step` for every unit's reply to every followed lesson. The units go at the same time.
async function eachReply(units, step) {
  for (let number = 1; number <= FOLLOWED; number++) {
    await Promise.all(units.map((unit) => step(number, unit)));
  }
}

async function followPlans(officer, units, kinds) {
  const [responsible, note, text] = [100, 1000, 3000].map((length) => "غ".repeat(length));
  const { details } = await officer("lessons/bulletin", { number: 1 });
  const reword = (was, now) =>
    eachReply(units, (number, { id, supervisor }) => saveReply(supervisor, { number, details }, id, was, now));
  const check = async (finding) => {
    for (let number = 1; number <= FOLLOWED; number++) {
      const replies = await officer("unit_replies/to_lesson", { number });
      const presses = replies.map(({ unit_id, wordings }) => {
        const seen = { position: wordings.at(-1).position, kinds };
        return officer("checks/add", { number, unit_id, seen, finding, note });
      });
      await Promise.all(presses);
    }
  };

  const plan = { stance: { planned: { meanwhile: note, responsible, target: "2999-06-30" } }, text };
  await check("sent_back");
  await reword({ stance: "dismissed", text }, plan);
  const [waiting] = await clocked("The officer's tasks", () => officer("to_do/mine"));
  assert.equal(waiting.count, FOLLOWED * UNITS);
  await check("accepted");
  const [rows] = await clocked("The list of plans", () => officer("actions/list"));
  assert.deepEqual(rows.map((row) => row.unit.deadline), Array(FOLLOWED * UNITS).fill("2999-06-30"));
  await reword(plan, { stance: "changed", text });
  await clocked("Accepting every change", () => check("accepted"));
  assert.deepEqual(await officer("actions/list"), []);
}

async function adoptPlan([first, ...others], number) {
  const [responsible, meanwhile, text] = [100, 1000, 3000].map((length) => "ع".repeat(length));
  const plan = { stance: { planned: { meanwhile, responsible, target: "2999-06-30" } }, text };
  const lesson = await first.supervisor("lessons/bulletin", { number });
  const latest = async () => {
    const replies = await first.supervisor("unit_replies/to_lesson", { number });
    return new Map(replies.map(({ unit_id, wordings }) => [unit_id, wordings.at(-1)]));
  };

  await saveReply(first.supervisor, lesson, first.id, (await latest()).get(first.id).answer, plan);
  const before = await latest();
  const presses = others.map(({ id, supervisor }) => {
    const [seen, seen_own] = [before.get(first.id).position, { unit_id: id, position: before.get(id).position }];
    return supervisor("adoptions/add", { number, source_id: first.id, seen_lesson: lesson.details, seen, seen_own });
  });
  await Promise.all(presses);

  const after = await latest();
  assert.deepEqual(after.get(first.id), before.get(first.id));
  for (const [n, { id }] of others.entries()) {
    const { answer, author, origin } = after.get(id);
    assert.deepEqual([answer, author, origin], [plan, `Supervisor ${n + 1}`, { writer: "Supervisor 0", unit_name: "Unit 0" }]);
  }
}

try {
  await start("officer@example.com");
  const officer = await signIn("officer@example.com");
  const tags = [await officer("equipment/add", { name: "Pig receiver" })];
  const units = [];
  for (let n = 0; n < UNITS; n++) units.push(await addUnit(officer, n, tags));
  for (let n = 0; n < LESSONS; n++) await raceToEndorse(units, tags, await postAndDismiss(officer, units, tags));
  await checkBoard(officer, "");
  await checkLongSearches(officer);
  await takeOffAndPutBack(officer, units[0].id);

  await kill();
  await start("officer@example.com");
  await checkBoard(officer, "receiver");
  await checkLines(officer, units[0].id);
  await followPlans(officer, units, tags);
  await checkBoard(officer, "");
  await clocked(`Adopting a plan on ${ADOPTED} lessons`, async () => {
    for (let number = 1; number <= ADOPTED; number++) await adoptPlan(units, number);
  });
  await clocked("A lesson's replies", () => units[1].supervisor("unit_replies/to_lesson", { number: 1 }));
} finally {
  await kill();
}
