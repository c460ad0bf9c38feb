// Who is calling, and which rows they may reach. A statement takes each table from one of these
// functions, so a handler can't forget whose rows it may use.

import error
import json { Json }
import keys
import sql { Row }
import server/auth
import server/db { Tx }
import server/http { SignedIn, Staff }
import server/tables
import server/verbs
import ./turns

// ## Callers

// The library knows a role by its number, and takes the last of these for its staff.
pub type Role = learner | volunteer | reviewer | admin
pub Role is Json
pub Role is Row

// The first migration adds this account.
const admin_id = 1

// An account, and the token that signed it in. The first admin's is a setting, so has no hash.
pub type Login { account_id: Int, token_hash: List<u8>? }

fn Login.name(self) -> Text { "{@account_id}" }

data TokenOwner is Row { id: Int, role: Role }

pub fn sign_in(request: http.SignInRequest, admin_token: keys.Key) -> auth.SignIn<Login> {
  proof = auth.verify_key("ADMIN_TOKEN", request.bearer(), admin_token) catch e {
    return auth.key_unavailable(e)
  }

  if proof is not none {
    return auth.by_proof_lookup_with_id(
      proof,
      _ => :found(Login { account_id: admin_id, token_hash: none }, Int(Role.admin)),
      login => login.name(),
    )
  }

  auth.by_hash_with_id(
    request.bearer(),
    hash => {
      owner = Accounts.whole().find_by_token<TokenOwner>("token_hash", hash) else return :unknown
      :found(Login { account_id: owner.id, token_hash: copy hash[..] }, Int(owner.role))
    },
    login => login.name(),
  )
}

// `sign_in` runs on the headers, and the token or the role may be gone before the body arrives. So
// each caller below takes its turn, and then reads the account again. No admin can change that
// until the turn is over.
fn current_role(edit tx: Tx, by: SignedIn<Login>) -> Role {
  tx.one<Role>("""
    select role from {Accounts.readable(by.owner())}
    where token_hash is not distinct from {by.id.token_hash}
    """)
    else fail error.new(401, "the token has been replaced")
}

// Anyone with an account may learn.
pub check Learner { owner: auth.Owner }

pub Learner is verbs.Caller<Login> {
  checks = ["account"]

  fn admit(take by: SignedIn<Login>, _given: (), edit tx: Tx) -> Learner {
    turns.lock_progress(edit tx, by.owner())
    _ = current_role(edit tx, by)
    Learner { owner: by.owner() }
  }
}

// Someone who writes the course, which a reviewer may do too.
pub check Volunteer { pub readonly id: Int, pub readonly is_reviewer: Bool }

pub Volunteer is verbs.Caller<Login> {
  checks = ["volunteer"]

  fn admit(take by: SignedIn<Login>, _given: (), edit tx: Tx) -> Volunteer {
    turns.lock_course(edit tx)
    role = current_role(edit tx, by)
    if role is not :volunteer | :reviewer { fail error.forbidden() }
    Volunteer { id: by.id.account_id, is_reviewer: role == :reviewer }
  }
}

// A fluent speaker. An admin needn't be one, so isn't let in.
pub check Reviewer { pub readonly id: Int }

pub Reviewer is verbs.Caller<Login> {
  checks = ["reviewer"]

  fn admit(take by: SignedIn<Login>, _given: (), edit tx: Tx) -> Reviewer {
    turns.lock_course(edit tx)
    if current_role(edit tx, by) != :reviewer { fail error.forbidden() }
    Reviewer { id: by.id.account_id }
  }
}

pub fn Reviewer.as_volunteer(self) -> Volunteer { Volunteer { id: @id, is_reviewer: true } }

pub check Admin { staff: Staff<Login> }

pub Admin is verbs.Caller<Login> {
  checks = ["admin"]

  fn admit(take by: Staff<Login>, _given: (), edit tx: Tx) -> Admin {
    turns.lock_course(edit tx)
    _ = turns.pause_learners(edit tx)
    if current_role(edit tx, http.caller_of_staff(by)) != :admin { fail error.forbidden() }
    Admin { staff: by }
  }
}

// ## Tables

pub type Accounts {}

Accounts is tables.OfMember {
  name = "account"
  member_column = "id"
}

// The first admin is left out, since the settings decide its token and its role.
pub fn accounts(admin: Admin) -> sql.Writable<Accounts, sql.Everyone> {
  Accounts.whole().for_staff(admin.staff).where("id <> {admin_id}")
}

pub type Entries {}
Entries is tables.Shared { name = "entry" }

pub fn entries() -> sql.Rows<Entries> { Entries.rows().read_only() }

pub fn entries_to_add(_: Volunteer) -> sql.Writable<Entries, sql.Everyone> { Entries.rows() }

// Approved sentences show an entry's meaning, so correcting or removing one takes a reviewer.
// Questions and answers go by it too, so learners have to be paused.
pub fn entries_to_change(_: Reviewer, _: turns.Paused) -> sql.Writable<Entries, sql.Everyone> {
  Entries.rows()
}

pub type Starters {}
Starters is tables.Shared { name = "starter" }

pub fn starters() -> sql.Rows<Starters> { Starters.rows().read_only() }

// Learners are shown an explanation as soon as it's saved, so writing one takes a reviewer.
pub fn starters_to_choose(_: Reviewer) -> sql.Writable<Starters, sql.Everyone> { Starters.rows() }

pub type Sentences {}

Sentences is tables.Shared {
  name = "sentence"
  fixed = ["author_id"]
}

// All that a learner may be shown.
pub fn approved_sentences() -> sql.Rows<Sentences> {
  Sentences.rows().where("status = 'approved'").read_only()
}

pub fn all_sentences(_: Volunteer) -> sql.Rows<Sentences> { Sentences.rows().read_only() }

// A volunteer writes their own sentences, and a reviewer anyone's.
pub fn sentences_to_write(volunteer: Volunteer) -> sql.Writable<Sentences, sql.Everyone> {
  if volunteer.is_reviewer { return Sentences.rows() }
  Sentences.rows().restrict_to("author_id = {volunteer.id}")
}

pub fn sentences_to_review(_: Reviewer) -> sql.Writable<Sentences, sql.Everyone> {
  Sentences.rows()
}

// The sentences that a phrase may send back, when this volunteer records it. Approved ones take a
// reviewer who has agreed to that.
pub fn sentences_to_return(
  volunteer: Volunteer,
  return_approved: Bool,
) -> sql.Writable<Sentences, sql.Everyone> {
  if volunteer.is_reviewer and return_approved {
    Sentences.rows()
  } else {
    Sentences.rows().where("status = 'pending'")
  }
}

pub type Links {}
Links is tables.Shared { name = "link" }

pub fn links() -> sql.Rows<Links> { Links.rows().read_only() }

// package.stet lets only links.stet call this, which checks the links against their sentence.
pub fn links_to_write(_: Volunteer) -> sql.Writable<Links, sql.Everyone> { Links.rows() }

pub type Objections {}
Objections is tables.Shared { name = "objection" }

// A learner is never shown these.
pub fn objections(_: Volunteer) -> sql.Rows<Objections> { Objections.rows().read_only() }

pub fn objections_to_add(reviewer: Reviewer) -> sql.Writable<Objections, sql.Everyone> {
  Objections.rows().restrict_to("reviewer_id = {reviewer.id}")
}

// A learner sees only their own progress.
pub type Questions {}

Questions is tables.OfMember {
  name = "question"
  member_column = "learner_id"
}

// package.stet lets only questions.stet call this.
pub fn own_questions(learner: Learner) -> sql.Writable<Questions> {
  Questions.writable(learner.owner)
}

pub type Known {}

Known is tables.OfMember {
  name = "known"
  member_column = "learner_id"
}

pub fn known(learner: Learner) -> sql.Rows<Known> { Known.readable(learner.owner) }

// package.stet lets only questions.stet call this.
pub fn known_to_change(learner: Learner) -> sql.Writable<Known> { Known.writable(learner.owner) }
