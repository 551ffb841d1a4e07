// What the scripts here share: starting the built server on the sample network, and calling it.
import assert from "node:assert/strict"
import { spawn } from "node:child_process"
import { randomUUID } from "node:crypto"
import { setTimeout as sleep } from "node:timers/promises"

const password = "a-password"

export async function post(cookie, name, args) {
  const headers = { "content-type": "application/json", "idempotency-key": randomUUID(), cookie }
  const url = `${process.env.URL}/_calls/${name}`
  return fetch(url, { method: "POST", headers, body: JSON.stringify(args) })
}

export async function call(cookie, name, args) {
  const reply = await post(cookie, name, args)
  const body = await reply.text()
  assert(reply.ok, `${name} got ${reply.status}: ${body}`)
  return body === "" ? null : JSON.parse(body)
}

async function signIn(name) {
  const reply = await post("", "account/sign_in", { email: `${name}@example.com`, password })
  assert(reply.ok, `${name} couldn't sign in`)
  return reply.headers.getSetCookie().map(cookie => cookie.split(";")[0]).join("; ")
}

async function waitForServer() {
  for (let tries = 0; tries < 300; tries++) {
    if (await fetch(`${process.env.URL}/healthz`).then(reply => reply.ok, () => false)) return
    await sleep(100)
  }

  assert.fail("the server didn't start")
}

// `run` is given the cookie of each of these people, by name.
export async function onSample(names, run) {
  const env = { ...process.env, ADMIN_EMAIL: "admin@example.com", ADMIN_PASSWORD: password }
  const server = spawn(process.env.PROGRAM, { env, stdio: "inherit", timeout: 180_000 })
  try {
    await waitForServer()
    const people = { admin: await signIn("admin") }
    await call(people.admin, "sample/load", { password, with_jobs: false, offset: 0 })
    for (const name of names) people[name] = await signIn(name)
    await run(people)
  } finally {
    server.kill()
  }
}
