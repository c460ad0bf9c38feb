// One valid request to each route that writes.
import server/scenarios { TestClient }
import ./scene { join }

pub table Write | route: Str                    | role: Str {
  add_account   | "POST /accounts"              | "admin"
  set_role      | "PUT /accounts/:id/role"      | "admin"
  replace_token | "POST /accounts/:id/token"    | "admin"
  add_entry     | "POST /entries"               | "volunteer"
  correct       | "PUT /entries/:id/meaning"    | "reviewer"
  remove_entry  | "DELETE /entries/:id"         | "reviewer"
  choose        | "PUT /entries/:id/starter"    | "reviewer"
  drop_starter  | "DELETE /entries/:id/starter" | "reviewer"
  add_sentence  | "POST /sentences"             | "volunteer"
  revise        | "PUT /sentences/:id"          | "volunteer"
  remove        | "DELETE /sentences/:id"       | "volunteer"
  approve       | "POST /sentences/:id/approve" | "reviewer"
  send_back     | "POST /sentences/:id/return"  | "reviewer"
  ask           | "POST /questions"             | "learner"
  answer        | "POST /questions/:id/answer"  | "learner"
}

fn join_patiently(name: Str, role: Str) -> TestClient { join(name, role).with_timeout(10m) }

// Returns tasi, who may make the write, and the team.
pub fn Write.prepare(self) -> (TestClient, scene.Team) {
  tasi = join_patiently("tasi", @role)
  team = scene.Team {
    volunteer: join_patiently("vai", "volunteer"),
    reviewer: join_patiently("rosa", "reviewer"),
  }

  _ = join("lea", "learner")
  (yes, no) = (team.entry("ioe", "yes"), team.entry("leai", "no"))
  author = if @role == "volunteer" { tasi } else { team.volunteer }
  expect scene.post_sentence(author, "Ioe.", [yes]).status() == 201
  expect scene.choose(team.reviewer, no, "A little word.").status() == 200
  expect scene.ask(tasi, yes).status() == 201
  (tasi, team)
}

// Returns its status.
pub fn Write.send(self, by: TestClient) -> Int {
  reply = match self {
    :add_account => by.post("/accounts", `{"name":"sina","role":"admin"}`)
    :set_role => scene.set_role(by, "lea", "admin")
    :replace_token => scene.replace_token(by, "lea")
    :add_entry => scene.post_entry(by, "fale", "house")
    :correct => scene.correct(by, 1, "indeed")
    :remove_entry => by.delete("/entries/2")
    :choose => scene.choose(by, 1, "Another little word.")
    :drop_starter => by.delete("/entries/2/starter")
    :add_sentence => scene.post_sentence(by, "Ioe, ioe.", [1, 1])
    :revise => scene.revise(by, 1, "Ioe, ioe.", [1, 1])
    :remove => by.delete("/sentences/1")
    :approve => scene.approve(by, 1)
    :send_back => scene.send_back(by, 1)
    :ask => scene.ask(by, 1)
    :answer => by.post("/questions/1/answer", `{"choice":null}`)
  }

  reply.status()
}
