#!/usr/bin/env node
// Backups on the built server: removing one just as its circuit's strand is requested, and one
// withdrawal that unblocks 100 jobs, each of which cuts a full closure.
import assert from "node:assert/strict"
import { call, hour, onSample, post } from "./calls.mjs"

const window = { start: new Date(Date.now() + 48 * hour), end: new Date(Date.now() + 52 * hour) }
const everyStrand = Array.from({ length: 144 }, (_, i) => ({ tray: 1 + Math.floor(i / 12), fiber: 1 + (i % 12) }))

function addCircuit({ admin }, closure_id, strand, backs_up) {
  return call(admin, "survey/add_circuit", { route: [{ closure_id, strand }], name: "Link", owner_id: "bank", backs_up })
}

// Returns the job's terms, and what the bank was shown as it consented.
async function consentedJob({ sam, bea }, closure_id, strands) {
  const plan = { strands, window, notes: "" }
  const id = await call(sam, "planning/request", { closure_id, work: "repair", plan })
  const { question, impacts } = await call(bea, "notices/one", { id })
  await call(bea, "notices/answer", { seen: question, verdict: "consented" })
  return { seen: { id, plan, objection: null }, impacts }
}

async function race(people, [north, south], strand) {
  const id = await addCircuit(people, south, strand, await addCircuit(people, north, strand, null))
  const [{ seen, impacts }, removal] = await Promise.all([
    consentedJob(people, north, [strand]),
    post(people.admin, "survey/remove_circuit", { id }),
  ])

  assert.equal(impacts[0].other_path ?? null, removal.ok ? null : "Link")
  if (!removal.ok) assert.match(await removal.text(), new RegExp(`${seen.id} cuts Link`))
  await call(people.sam, "field_work/withdraw", { seen })
}

async function unblockMany(people, [north, south]) {
  for (const strand of everyStrand) await addCircuit(people, south, strand, await addCircuit(people, north, strand, null))
  const { seen } = await consentedJob(people, south, everyStrand)
  await call(people.dana, "signing/sign", { seen })
  let last
  for (let i = 0; i < 100; i++) last = (await consentedJob(people, north, everyStrand)).seen.id

  const status = async () => (await call(people.sam, "sheet/one", { id: last })).status
  assert.equal(await status(), "blocked")
  await call(people.sam, "field_work/withdraw", { seen })
  assert.equal(await status(), "ready")
}

function twoClosures({ admin }) {
  const add = name => call(admin, "survey/add_closure", { typed: { name, place: "", tray_count: 12 } })
  return Promise.all([add("North"), add("South")])
}

await onSample(["sam", "bea", "dana"], async people => {
  const closures = await twoClosures(people)
  for (const strand of everyStrand) await race(people, closures, strand)
  await unblockMany(people, await twoClosures(people))
})
