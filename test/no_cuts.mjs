#!/usr/bin/env node
// No-cut times on the built server: adding one just as its job is signed, and the largest search for
// clear windows, in a full closure where each strand's owner has all the times that it may.
import assert from "node:assert/strict"
import { call, onSample, post } from "./calls.mjs"
import { consentedJob, everyStrand, night } from "./jobs.mjs"

const weekdays = ["monday", "tuesday", "wednesday", "thursday", "friday", "saturday", "sunday"]

async function race({ sam, bea, dana }, window) {
  const { id, terms } = await consentedJob({ sam, bea }, "mill", window)
  const typed = { circuit_id: null, schedule: { once: window }, reason: "" }
  const seen = await call(bea, "no_cuts/at_stake", { typed })
  const [signing] = await Promise.all([
    post(dana, "signing/sign", { seen: terms }),
    call(bea, "no_cuts/add", { typed, seen }),
  ])

  if (!signing.ok) assert.match(await signing.text(), /signs last/)
  const { status, decision } = await call(sam, "sheet/one", { id })
  assert.deepEqual([status, decision], ["declined", "pending"])
}

// Hugo answers for each new company in turn. Returns the closure's id and its strands.
async function fullClosure({ admin, hugo }) {
  const closure = { name: "Full", place: "", tray_count: 12 }
  const closure_id = await call(admin, "survey/add_closure", { typed: closure })
  const weekly = { days: weekdays, from: "10:00", until: "11:00", zone: "Europe/London" }
  const daily = { circuit_id: null, schedule: { weekly }, reason: "é".repeat(200) }
  const long = { ...daily, schedule: { once: { start: night(1).start, end: night(60).end } } }
  let { id, post: was } = (await call(admin, "people/list", {})).find(it => it.email.startsWith("hugo"))
  for (const strand of everyStrand) {
    const owner_id = await call(admin, "survey/add_company", { typed: { name: "Owner", phone: "" } })
    await call(admin, "survey/add_circuit", { route: [{ closure_id, strand }], name: "Link", owner_id, backs_up: null })
    was = await call(admin, "people/set_post", { id, change: { was, now: { ...was, company_id: owner_id } } })
    const times = [...Array(49).fill(daily), strand === everyStrand.at(-1) ? long : daily]
    await Promise.all(times.map(typed => call(hugo, "no_cuts/add", { typed, seen: [] })))
  }

  return { closure_id, strands: everyStrand }
}

await onSample(["sam", "bea", "dana", "hugo"], async people => {
  for (let days = 1; days <= 50; days++) await race(people, night(days))

  const later = Array.from({ length: 60 }, (_, i) => night(2 + i))
  const plan = { ...(await fullClosure(people)), permit_id: null, window: night(1), later }
  const { offers } = await call(people.sam, "preview/of_plan", plan)
  assert.deepEqual(offers.map(offer => new Date(offer.start)), [night(61).start])
  assert.equal((await call(people.sam, "network/no_cut_times", {})).length, 145 * 50)
})
