// Who is calling, and which rows they may reach. A statement takes each table from one of these
// functions. Everyone works for one company, so anyone who's signed in may read every dialect.

import error
import json { Json }
import keys
import sql { Row }
import server/auth
import server/db { Tx }
import server/http { SignedIn, Staff }
import server/row_ids { Id }
import server/tables
import server/verbs

// ## Callers

// In order of rank, since the library knows a role by its number.
pub type Role = linguist | lead | admin
pub Role is Json
pub Role is Row

// A handler takes one of these first. Each also lets in the roles above it.
pub type Linguist = SignedIn<Text>
pub type Lead = verbs.HasRole<Text, 1>
pub type Admin = Staff<Text>

expect Int(Role.lead) == 1

// The first migration adds this account.
const admin_id: Str = "1"

pub fn account_id(caller: Linguist) -> Int {
  caller.id.to_int() else panic("sign_in gives each caller their account's number")
}

pub fn may_unlock(caller: Linguist, locked_by: Int) -> Bool {
  caller.role >= Int(Role.lead) or account_id(caller) == locked_by
}

data TokenOwner is Row { id: Int, role: Role }

// The admin's token is a setting. Every other is stored, as its hash.
pub fn sign_in(request: http.SignInRequest, admin_token: keys.Key) -> auth.SignIn<Text> {
  proof = auth.verify_key("ADMIN_TOKEN", request.bearer(), admin_token) catch e {
    return auth.key_unavailable(e)
  }

  if proof is not none {
    return auth.by_proof_lookup(proof, _ => :found(copy admin_id, Int(Role.admin)))
  }

  auth.by_hash(request.bearer(), hash => {
    owner = Accounts.whole().find_by_token<TokenOwner>("token_hash", hash) else return :unknown
    :found("{owner.id}", Int(owner.role))
  })
}

// ## Tables

pub type Accounts {}

Accounts is tables.OfMember {
  name = "account"
  member_column = "id"
}

pub fn accounts(admin: Admin) -> sql.Writable<Accounts, sql.Everyone> {
  Accounts.whole().for_staff(admin)
}

pub type Dialects {}
Dialects is tables.Shared { name = "dialect" }

pub Dialects is row_ids.Table {
  Key = Int
  fn column() -> row_ids.Column { Dialects.whole().ids_in("id") }
}

pub fn dialects() -> sql.Rows<Dialects> { Dialects.rows().read_only() }

// Shows that this transaction holds a dialect's lock. A write to any of the dialect's rows needs
// one, so its writers take turns, and what one has read stays true until it commits.
pub check Editing { pub dialect_id: Id<Dialects>, pub revision: Int }

data Revised is Row { id: Id<Dialects>, revision: Int }

// Waits for the dialect's lock, and gives it its next revision.
pub fn begin_edit(edit tx: Tx, id: Id<Dialects>) -> Editing {
  revised = error.found(
    tx.execute_one<Revised>(
      "update {Dialects.rows()} set revision = revision + 1 where id = {id} returning *"
    )
  )
  Editing { dialect_id: revised.id, revision: revised.revision }
}

// Counts a change as applied, which makes all of the dialect's fingerprints stale.
pub fn Editing.count_change(self, _: Lead, edit tx: Tx) {
  tx.must_change(
    "update {Dialects.rows()} set applied_changes = applied_changes + 1 where id = {@dialect_id}"
  )
}

// Keeps a dialect's writers waiting until the commit, so that several reads of it agree.
pub fn hold_still(edit tx: Tx, id: Id<Dialects>) {
  _ = error.found(tx.one<Int>("select id from {Dialects.rows()} where id = {id} for share"))
}

// Adds an empty dialect, which nobody else sees until the commit.
pub fn begin_dialect(_: Lead, edit tx: Tx, name: Str) -> Editing {
  proved require not name.is_blank()

  added = tx.execute_one<Revised>(
    "insert into {Dialects.rows()} (name) values ({name}) on conflict (name) do nothing returning *"
  ) else fail error.conflict("Another dialect has that name.", code: "name_taken")
  Editing { dialect_id: added.id, revision: added.revision }
}

pub type Sounds {}

Sounds is tables.Shared {
  name = "sound"
  fixed = ["dialect_id", "symbol"]
}

pub fn sounds(dialect_id: Id<Dialects>) -> sql.Rows<Sounds> {
  Sounds.rows().where("dialect_id = {dialect_id}").read_only()
}

pub fn Editing.sounds(self, _: Lead) -> sql.Writable<Sounds, sql.Everyone> {
  Sounds.rows().where("dialect_id = {@dialect_id}")
}

pub type Words {}

Words is tables.Shared {
  name = "word"
  fixed = ["dialect_id"]
}

pub Words is row_ids.Table {
  Key = Int
  fn column() -> row_ids.Column { Words.whole().ids_in("id") }
}

pub fn words(dialect_id: Id<Dialects>) -> sql.Rows<Words> {
  Words.rows().where("dialect_id = {dialect_id}").read_only()
}

pub fn Editing.words(self) -> sql.Writable<Words, sql.Everyone> {
  Words.rows().where("dialect_id = {@dialect_id}")
}

pub type Recordings {}

Recordings is tables.Shared {
  name = "recording"
  fixed = ["dialect_id", "location"]
}

pub Recordings is row_ids.Table {
  Key = Int
  fn column() -> row_ids.Column { Recordings.whole().ids_in("id") }
}

pub fn recordings(dialect_id: Id<Dialects>) -> sql.Rows<Recordings> {
  Recordings.rows().where("dialect_id = {dialect_id}").read_only()
}

// This names no dialect, since Postgres has no statistics for a new one, and would then look
// through all of its recordings to find these.
pub fn recordings_of(word_ids: [Id<Words>]) -> sql.Rows<Recordings> {
  Recordings.rows().where("word_id = any({word_ids})").read_only()
}

pub fn Editing.recordings(self) -> sql.Writable<Recordings, sql.Everyone> {
  Recordings.rows().where("dialect_id = {@dialect_id}")
}
