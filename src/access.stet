// Who is calling, and which rows they may reach. A statement takes each table from one of these
// functions, so a handler can't forget whose rows it may use.

import error
import json { Json }
import keys
import sql { Row }
import server/auth
import server/http { SignedIn, Staff }
import server/tables
import server/verbs

// ## Callers

// The library knows a role by its number, and takes the last of these for its staff.
pub type Role = learner | volunteer | reviewer | admin
pub Role is Json
pub Role is Row

// The first migration adds this account.
const admin_id = 1

data TokenOwner is Row { id: Int, role: Role }

// The admin's token is a setting. Every other is stored, as its hash.
pub fn sign_in(request: http.SignInRequest, admin_token: keys.Key) -> auth.SignIn<Text> {
  proof = auth.verify_key("ADMIN_TOKEN", request.bearer(), admin_token) catch e {
    return auth.key_unavailable(e)
  }

  if proof is not none {
    return auth.by_proof_lookup(proof, _ => :found("{admin_id}", Int(Role.admin)))
  }

  auth.by_hash(request.bearer(), hash => {
    owner = Accounts.whole().find_by_token<TokenOwner>("token_hash", hash) else return :unknown
    :found("{owner.id}", Int(owner.role))
  })
}

// Someone who writes the course, which a reviewer may do too.
pub check Volunteer { pub readonly id: Int, pub readonly is_reviewer: Bool }

pub Volunteer is verbs.Caller<Text> {
  checks = ["volunteer"]

  fn admit(take by: SignedIn<Text>, _given: (), edit _tx: verbs.NoDatabase) -> Volunteer {
    is_reviewer = by.role == Int(Role.reviewer)
    if not is_reviewer and by.role != Int(Role.volunteer) { fail error.forbidden() }
    Volunteer { id: account_id(by), is_reviewer }
  }
}

// A fluent speaker. An admin needn't be one, so isn't let in.
pub check Reviewer { pub readonly id: Int }

pub Reviewer is verbs.Caller<Text> {
  checks = ["reviewer"]

  fn admit(take by: SignedIn<Text>, _given: (), edit _tx: verbs.NoDatabase) -> Reviewer {
    if by.role != Int(Role.reviewer) { fail error.forbidden() }
    Reviewer { id: account_id(by) }
  }
}

fn account_id(caller: SignedIn<Text>) -> Int {
  caller.id.to_int() else panic("sign_in names a caller by their account's id")
}

// ## Tables

pub type Accounts {}

Accounts is tables.OfMember {
  name = "account"
  member_column = "id"
}

// The first admin is left out, since the settings decide its token and its role.
pub fn accounts(admin: Staff<Text>) -> sql.Writable<Accounts, sql.Everyone> {
  Accounts.whole().for_staff(admin).where("id <> {admin_id}")
}

pub type Entries {}
Entries is tables.Shared { name = "entry" }

pub fn entries() -> sql.Rows<Entries> { Entries.rows().read_only() }

pub fn entries_to_add(_: Volunteer) -> sql.Writable<Entries, sql.Everyone> { Entries.rows() }

// Approved sentences show an entry's meaning, so changing one takes a reviewer.
pub fn entries_to_correct(_: Reviewer) -> sql.Writable<Entries, sql.Everyone> { Entries.rows() }

pub type Sentences {}

Sentences is tables.Shared {
  name = "sentence"
  fixed = ["author_id"]
}

// All that a learner may be shown.
pub fn approved_sentences() -> sql.Rows<Sentences> {
  Sentences.rows().where("status = 'approved'").read_only()
}

pub fn all_sentences(_: Volunteer) -> sql.Rows<Sentences> { Sentences.rows().read_only() }

// A volunteer writes their own sentences, and a reviewer anyone's.
pub fn sentences_to_write(volunteer: Volunteer) -> sql.Writable<Sentences, sql.Everyone> {
  if volunteer.is_reviewer { return Sentences.rows() }
  Sentences.rows().restrict_to("author_id = {volunteer.id}")
}

pub fn sentences_to_review(_: Reviewer) -> sql.Writable<Sentences, sql.Everyone> {
  Sentences.rows()
}

// The sentences that a phrase may send back, when this volunteer records it.
pub fn sentences_to_return(volunteer: Volunteer) -> sql.Writable<Sentences, sql.Everyone> {
  if volunteer.is_reviewer {
    Sentences.rows()
  } else {
    Sentences.rows().where("status = 'pending'")
  }
}

pub type Links {}
Links is tables.Shared { name = "link" }

pub fn links() -> sql.Rows<Links> { Links.rows().read_only() }

// package.stet lets only links.stet call this, which checks the links against their sentence.
pub fn links_to_write(_: Volunteer) -> sql.Writable<Links, sql.Everyone> { Links.rows() }

// Anyone with an account may learn, and sees only their own progress.
pub type Questions {}

Questions is tables.OfMember {
  name = "question"
  member_column = "learner_id"
}

// package.stet lets only questions.stet call this.
pub fn own_questions(learner: SignedIn<Text>) -> sql.Writable<Questions> {
  Questions.writable(learner.owner())
}

pub type Known {}

Known is tables.OfMember {
  name = "known"
  member_column = "learner_id"
}

pub fn known(learner: SignedIn<Text>) -> sql.Rows<Known> { Known.readable(learner.owner()) }

// package.stet lets only questions.stet call this.
pub fn known_to_change(learner: SignedIn<Text>) -> sql.Writable<Known> {
  Known.writable(learner.owner())
}
