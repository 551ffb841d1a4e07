#!/usr/bin/env node
// A scene's server has one core and a simulated disk. This has two duty officers sign conflicting
// permits at once on the built server, until it holds 200 signed ones, which every change checks.
import assert from "node:assert/strict"
import { spawn } from "node:child_process"
import { randomUUID } from "node:crypto"
import { setTimeout as sleep } from "node:timers/promises"

const nights = 200
const hour = 3_600_000
const password = "a-password"

async function post(cookie, name, args) {
  const headers = { "content-type": "application/json", "idempotency-key": randomUUID(), cookie }
  const url = `${process.env.URL}/_calls/${name}`
  return fetch(url, { method: "POST", headers, body: JSON.stringify(args) })
}

async function call(cookie, name, args) {
  const reply = await post(cookie, name, args)
  const body = await reply.text()
  assert(reply.ok, `${name} got ${reply.status}: ${body}`)
  return body === "" ? null : JSON.parse(body)
}

async function signIn(name) {
  const reply = await post("", "account/sign_in", { email: `${name}@example.com`, password })
  assert(reply.ok, `${name} couldn't sign in`)
  return reply.headers.getSetCookie().map(cookie => cookie.split(";")[0]).join("; ")
}

async function waitForServer() {
  for (let tries = 0; tries < 300; tries++) {
    if (await fetch(`${process.env.URL}/healthz`).then(reply => reply.ok, () => false)) return
    await sleep(100)
  }

  assert.fail("the server didn't start")
}

// Returns the terms of a job on the bank's circuit at "mill", or on its backup at "yard".
async function consentedJob(people, closure_id, start) {
  const window = { start: new Date(start), end: new Date(start + 4 * hour) }
  const plan = { strands: [{ tray: 1, fiber: 1 }], window, notes: "" }
  const id = await call(people.sam, "planning/request", { closure_id, work: "repair", plan })
  const { question } = await call(people.bea, "notices/one", { id })
  await call(people.bea, "notices/answer", { seen: question, verdict: "consented" })
  return { id, plan, objection: null }
}

async function race(people, start) {
  const north = await consentedJob(people, "mill", start)
  const south = await consentedJob(people, "yard", start + hour)
  const replies = await Promise.all([
    post(people.dana, "signing/sign", { seen: north }),
    post(people.omar, "signing/sign", { seen: south }),
  ])

  const refusals = replies.filter(reply => !reply.ok)
  assert.equal(refusals.length, 1)
  assert.match(await refusals[0].text(), /is already signed/)
  for (const [i, { id }] of [north, south].entries()) {
    const { status } = await call(people.sam, "sheet/one", { id })
    assert.equal(status, replies[i].ok ? "signed" : "blocked")
  }
}

const env = { ...process.env, ADMIN_EMAIL: "admin@example.com", ADMIN_PASSWORD: password }
const server = spawn(process.env.PROGRAM, { env, stdio: "inherit", timeout: 180_000 })
try {
  await waitForServer()
  await call(await signIn("admin"), "sample/load", { password, with_jobs: false, offset: 0 })
  const people = {}
  for (const name of ["sam", "bea", "dana", "omar"]) people[name] = await signIn(name)
  for (let night = 1; night <= nights; night++) await race(people, Date.now() + night * 24 * hour)
} finally {
  server.kill()
}
