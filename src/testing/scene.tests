// Helpers for tests that run the real server beside an empty database.
import json { Json }
import keys { FakeKeys }
import server/db { Schema }
import server/scenarios { Reply, TestClient, as_user }
import server/test_db
import ../database
import ../main

const admin_token: Str = "the admin's token for tests"

// The test database accepts any client, so its password is empty.
pub fn test_keys() -> FakeKeys {
  FakeKeys.with_keys([("DATABASE_URL", "".bytes), ("ADMIN_TOKEN", admin_token.bytes)])
}

pub fn with_server(scene: fn()) { test_db.run(main.main, database.Migrations.steps, scene) }

fn with_token(name: Str, token: Str) -> TestClient {
  as_user(name).with_header("authorization", "Bearer {token}")
}

pub fn admin() -> TestClient { with_token("admin", admin_token) }

pub fn join(name: Str, role: Str) -> TestClient {
  body = json.object().put("name", name).put("role", role).finish()
  with_token(name, admin().post("/accounts", body).text_at("token"))
}

pub fn account_id(name: Str) -> Int {
  accounts = test_db.rows("select name, id from account")
  found = accounts.first_where(row => (row[0] else "") == name) else panic("nobody has that name")
  (found[1] else "").to_int() else panic("an id is a number")
}

pub fn set_role(by: TestClient, name: Str, role: Str) -> Reply {
  by.put("/accounts/{account_id(name)}/role", json.object().put("role", role).finish())
}

pub fn replace_token(by: TestClient, name: Str) -> Reply {
  by.post("/accounts/{account_id(name)}/token", "")
}

// A client for an account that's there already, whose last token then stops working.
pub fn rejoin(name: Str) -> TestClient {
  with_token(name, replace_token(admin(), name).text_at("token"))
}

// A volunteer and a reviewer, who build a course.
pub data Team { volunteer: TestClient, reviewer: TestClient }

pub fn team() -> Team {
  Team { volunteer: join("vai", "volunteer"), reviewer: join("rosa", "reviewer") }
}

pub fn post_entry(by: TestClient, headword: Str, meaning: Str) -> Reply {
  by.post("/entries", json.object().put("headword", headword).put("meaning", meaning).finish())
}

// Records a phrase, and agrees to its returning approved sentences.
pub fn insist_on_entry(by: TestClient, headword: Str, meaning: Str) -> Reply {
  body = json.object().put("headword", headword).put("meaning", meaning)
  by.post("/entries", body.put("return_approved", true).finish())
}

pub fn Team.entry(self, headword: Str, meaning: Str) -> Int {
  post_entry(@volunteer, headword, meaning).int_at("id")
}

pub fn correct(by: TestClient, id: Int, meaning: Str) -> Reply {
  by.put("/entries/{id}/meaning", json.object().put("meaning", meaning).finish())
}

pub fn choose(by: TestClient, id: Int, explanation: Str) -> Reply {
  by.put("/entries/{id}/starter", json.object().put("explanation", explanation).finish())
}

data LinkBody is Json { entry_id: Int, usage: Text }

// `usages` has one for each entry, or is empty if they're all everyday.
pub fn sentence_body(
  text: Str,
  entries: [Int],
  translation: Str? = none,
  usages: [Str] = [],
) -> json.Writer {
  links = List.filled_by(entries.size, i => LinkBody {
    entry_id: entries[i],
    usage: if usages.is_empty() { "everyday" } else { usages[i] },
  })

  english = translation.map(given => copy given) else "In English: {text}"
  json.object().put("text", text).put("translation", english).put("links", links)
}

pub fn post_sentence(
  by: TestClient,
  text: Str,
  entries: [Int],
  translation: Str? = none,
  usages: [Str] = [],
) -> Reply {
  by.post("/sentences", sentence_body(text, entries, translation, usages).finish())
}

pub fn revise(
  by: TestClient,
  id: Int,
  text: Str,
  entries: [Int],
  revision: Int = 1,
  translation: Str? = none,
  usages: [Str] = [],
) -> Reply {
  body = sentence_body(text, entries, translation, usages).put("revision", revision)
  by.put("/sentences/{id}", body.finish())
}

pub fn approve(by: TestClient, id: Int, revision: Int = 1) -> Reply {
  by.post("/sentences/{id}/approve", json.object().put("revision", revision).finish())
}

pub fn send_back(
  by: TestClient,
  id: Int,
  revision: Int = 1,
  note: Str = "Nobody says this.",
) -> Reply {
  body = json.object().put("revision", revision).put("note", note).finish()
  by.post("/sentences/{id}/return", body)
}

pub fn Team.pending(self, text: Str, entries: [Int]) -> Int {
  post_sentence(@volunteer, text, entries).int_at("id")
}

pub fn Team.approved(self, text: Str, entries: [Int]) -> Int {
  approve(@reviewer, @pending(text, entries)).int_at("id")
}

pub fn ask(learner: TestClient, entry_id: Int) -> Reply {
  learner.post("/questions", json.object().put("entry_id", entry_id).finish())
}

pub fn choices(question: Reply) -> List<Text> {
  json.decode<List<Text>>(question.json_at("choices"))
}

pub fn answer(learner: TestClient, question: Reply, meaning: Str) -> Reply {
  choice = choices(question).find(meaning) else panic("that isn't one of the choices")
  body = json.object().put("choice", choice).finish()
  learner.post("/questions/{question.int_at("id")}/answer", body)
}

pub fn learn(learner: TestClient, entry_id: Int) {
  meaning = learner.get("/entries/{entry_id}").text_at("meaning")
  expect answer(learner, ask(learner, entry_id), meaning).json_at("is_right") == "true"
}

// One field of each of a page's items, or of another list in a reply.
pub fn column(page: Reply, field: Str, list: Str = "items") -> List<Text> {
  List.filled_by(page.int_at("{list}.size"), i => page.text_at("{list}.{i}.{field}"))
}

pub fn expect_bad_field(reply: Reply, field: Str) {
  expect reply.status() == 400 and reply.text_at("field") == field
}

// The texts of a learner's next lesson. There are none if there's no lesson.
pub fn taught(learner: TestClient, query: Str = "") -> List<Text> {
  reply = learner.get("/lesson{query}")
  if reply.body == `{"lesson":null}` { return [] }
  column(reply, "text", "lesson.sentences")
}
