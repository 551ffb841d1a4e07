#!/usr/bin/env node
// Backups on the built server: removing one just as its circuit's strand is requested, and one
// withdrawal that unblocks 100 jobs, each of which cuts a full closure.
import assert from "node:assert/strict"
import { call, onSample, post } from "./calls.mjs"
import { consentedJob, everyStrand, night } from "./jobs.mjs"

function addCircuit({ admin }, closure_id, strand, backs_up) {
  return call(admin, "survey/add_circuit", { route: [{ closure_id, strand }], name: "Link", owner_id: "bank", backs_up })
}

async function race(people, [north, south], strand) {
  const id = await addCircuit(people, south, strand, await addCircuit(people, north, strand, null))
  const [{ terms, shown }, removal] = await Promise.all([
    consentedJob(people, north, night(2), [strand]),
    post(people.admin, "survey/remove_circuit", { id }),
  ])

  assert.equal(shown.impacts[0].other_path ?? null, removal.ok ? null : "Link")
  if (!removal.ok) assert.match(await removal.text(), new RegExp(`${terms.id} cuts Link`))
  await call(people.sam, "field_work/withdraw", { seen: terms })
}

async function unblockMany(people, [north, south]) {
  for (const strand of everyStrand) await addCircuit(people, south, strand, await addCircuit(people, north, strand, null))
  const { terms } = await consentedJob(people, south, night(2), everyStrand)
  await call(people.dana, "signing/sign", { seen: terms })
  let last
  for (let i = 0; i < 100; i++) last = (await consentedJob(people, north, night(2), everyStrand)).id

  const status = async () => (await call(people.sam, "sheet/one", { id: last })).status
  assert.equal(await status(), "blocked")
  await call(people.sam, "field_work/withdraw", { seen: terms })
  assert.equal(await status(), "ready")
}

function twoClosures({ admin }) {
  const add = name => call(admin, "survey/add_closure", { typed: { name, place: "", tray_count: 12 } })
  return Promise.all([add("North"), add("South")])
}

await onSample(["sam", "bea", "dana"], async people => {
  const closures = await twoClosures(people)
  for (const strand of everyStrand) await race(people, closures, strand)
  await unblockMany(people, await twoClosures(people))
})
