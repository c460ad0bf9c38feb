// Runs generated actions on the server and on a plain model of the rules in NOTES.md, and compares
// what learners and volunteers are shown after each. It covers the SQL around the proved functions,
// and shows that the database's rules let honest requests through.
import keys
import server/scenarios { Reply, TestClient, kill, start }
import ./testing/scene { Team, column, join, post_entry, with_server }

with scenarios
with Keys, keys.KeyChecks = scene.test_keys()

// An entry's meaning begins as its name. The phrase is only recorded by an action, so it's the
// newest.
table Word | headword: Str {
  the      | "le"
  child    | "tama"
  father   | "tamā"
  phrase   | "le tama"
}

table Wording | text: Str {
  lone        | "Le."
  repeated    | "Tamā, tamā!"
  pair        | "Le tamā."
  split       | "Le tama."
  whole       | "Le tama, tamā."
  paused      | "Le, tama tamā."
}

fn Wording.words(self) -> List<Word> {
  match self {
    :lone => [:the]
    :repeated => [:father, :father]
    :pair => [:the, :father]
    :split => [:the, :child]
    :whole => [:phrase, :father]
    :paused => [:the, :child, :father]
  }
}

// The first two are one meaning.
type Gloss = first_given | capitals | other

fn Word.glossed(self, gloss: Gloss) -> Text {
  match gloss {
    :first_given => @name
    :capitals => @name.upper_ascii()
    :other => "{@name}s"
  }
}

type Slot = first | second | third
type Learner = lea | manu
type Reviewer = rosa | tasi
type Note = rude | odd
type Explanation = brief | full

type Action =
  | write(Slot, Wording)
  | publish(Slot, Wording)
  | approve(Slot)
  | send_back(Slot, Reviewer, Note)
  | remove(Slot)
  | record_phrase(by_reviewer: Bool, agrees: Bool)
  | correct(Word, Gloss)
  | choose(Word, Explanation)
  | drop_starter(Word)
  | ask(Learner, Word)
  | answer(Learner, Word, is_right: Bool)
  | quiz(Learner, Word, is_right: Bool)
  | put_off(Learner, Word)
  | restart

type Actions = List<Action> where it.size <= 12

type Status = pending | approved | returned
data Sentence { id: Int, wording: Wording, revision: Int, status: Status }
data Objection { sentence_id: Int, revision: Int, by: Reviewer, note: Note }
data Question { asked: Reply, meaning: Text, was_right: Bool? = none, is_ended: Bool = false }

type Model {
  team: Team,
  reviewers: List<TestClient>,
  learners: List<TestClient>,
  ids: Map<Word, Int>,
  glosses: Map<Word, Gloss> = Map(),
  starters: Map<Word, Explanation> = Map(),
  sentences: Map<Slot, Sentence> = Map(),
  objections: List<Objection> = [],
  questions: Map<(Learner, Word), Question> = Map(),
  latest_was_right: Map<(Learner, Word), Bool> = Map(),
  put_off: Set<(Learner, Word)> = Set(),
}

// ## Actions

fn Model.act(edit self, action: Action) {
  match action {
    :write(slot, wording) => @write(slot, wording)
    :publish(slot, wording) => {
      @write(slot, wording)
      @act(:approve(slot))
    }
    :approve(slot) => if edit @sentences.get(slot) is some(sentence) {
      status = scene.approve(@team.reviewer, sentence.id, sentence.revision).status()
      expect status == if sentence.status == :returned { 409 } else { 200 }
      if status == 200 { sentence.status = :approved }
    }
    :send_back(slot, by, note) => if edit @sentences.get(slot) is some(sentence) {
      (id, revision) = (sentence.id, sentence.revision)
      expect scene.send_back(@reviewers[Int(by)], id, revision, note.name).status() == 200
      sentence.status = :returned
      @objections.push_unique(Objection { sentence_id: id, revision, by, note })
    }
    :remove(slot) => if @sentences.swap_remove(slot) is some(sentence) {
      expect @team.volunteer.delete("/sentences/{sentence.id}").status() == 204
    }
    :record_phrase(by_reviewer, agrees) => @record_phrase(by_reviewer, agrees)
    :correct(word, gloss) => @correct(word, gloss)
    :choose(word, explanation) => if @ids.get(word) is some(id) {
      expect scene.choose(@team.reviewer, id, explanation.name).int_at("uses") == @uses(word)
      @starters[word] = explanation
    }
    :drop_starter(word) => if @ids.get(word) is some(id) {
      expect @team.reviewer.delete("/entries/{id}/starter").status() == 204
      _ = @starters.swap_remove(word)
    }
    :ask(learner, word) => if @ids.get(word) is some(id) {
      asked = scene.ask(@learners[Int(learner)], id)
      @questions[(learner, word)] = Question { asked, meaning: @meaning(word) }
    }
    :answer(learner, word, is_right) => @answer(learner, word, is_right)
    :quiz(learner, word, is_right) => {
      @act(:ask(learner, word))
      @answer(learner, word, is_right)
    }
    :put_off(learner, word) => if @ids.has(word) { @put_off.add((learner, word)) }
    :restart => {
      kill()
      start([])
    }
  }
}

// Contributes the slot's sentence, or revises it if there is one.
fn Model.write(edit self, slot: Slot, wording: Wording) {
  entries = wording.words().map(word => @ids.get(word) else 999)
  body = scene.sentence_body(wording.text, entries, translation: slot.name)
  revision = @sentences.get(slot)?.revision else 0
  reply = match @sentences.get(slot)?.id {
    some(id) => @team.volunteer.put("/sentences/{id}", body.put("revision", revision).finish())
    none => @team.volunteer.post("/sentences", body.finish())
  }

  if wording == :split and @ids.has(:phrase) {
    expect reply.text_at("code") == "split_phrase"
  } else if wording == :whole and not @ids.has(:phrase) {
    expect reply.text_at("code") == "no_such_entry"
  } else {
    id = reply.int_at("id")
    @sentences[slot] = Sentence { id, wording, revision: revision + 1, status: :pending }
  }
}

fn Model.record_phrase(edit self, by_reviewer: Bool, agrees: Bool) {
  by = if by_reviewer { @team.reviewer } else { @team.volunteer }
  (headword, meaning) = (Word.phrase.headword, @meaning(:phrase))
  reply = if agrees {
    scene.insist_on_entry(by, headword, meaning)
  } else {
    post_entry(by, headword, meaning)
  }

  splits_approved = @with_status(:approved).any(each => each.wording == :split)
  if @ids.has(:phrase) {
    expect reply.text_at("code") == "duplicate"
  } else if splits_approved and not by_reviewer {
    expect reply.text_at("code") == "needs_reviewer"
  } else if splits_approved and not agrees {
    expect reply.text_at("code") == "splits_approved"
  } else {
    @ids[:phrase] = reply.int_at("id")
    for slot in Slot.all {
      if edit @sentences.get(slot) is some(sentence) and sentence.wording == :split {
        sentence.status = :returned
      }
    }
  }
}

fn Model.correct(edit self, word: Word, gloss: Gloss) {
  id = @ids.get(word) else return
  expect scene.correct(@team.reviewer, id, word.glossed(gloss)).status() == 200
  is_same = @meaning(word).equals_no_case_ascii(word.glossed(gloss))
  @glosses[word] = gloss
  for learner in Learner.all {
    edit question = @questions.get((learner, word)) else continue
    if not is_same and question.was_right is none { question.is_ended = true }
  }
}

fn Model.answer(edit self, learner: Learner, word: Word, is_right: Bool) {
  edit question = @questions.get((learner, word)) else return
  offered = scene.choices(question.asked)
  chosen = offered.first_where(meaning => (meaning == question.meaning) == is_right)
    else panic("three entries give a right choice and a wrong one")
  reply = scene.answer(@learners[Int(learner)], question.asked, chosen)
  if question.is_ended {
    expect reply.text_at("code") == "outdated"
  } else if question.was_right == some(not is_right) {
    expect reply.text_at("code") == "answered"
  } else {
    expect reply.json_at("is_right") == "{is_right}"
    question.was_right = is_right
    @latest_was_right[(learner, word)] = is_right
  }
}

// ## What the rules say

// The oldest comes first.
fn Model.with_status(self, status: Status) -> List<Sentence> {
  @sentences.values().filter(each => each.status == status).sorted_by(each => each.id)
}

fn Sentence.new_words(self, known: [Word]) -> List<Word> {
  Word.all.filter(word => @wording.words().has(word) and not known.has(word))
}

fn Model.teaching(self, word: Word, known: [Word], status: Status = :approved) -> List<Sentence> {
  @with_status(status).filter(each => each.new_words(known) == [word])
}

fn Model.opens(self, word: Word, known: [Word]) -> Int {
  @with_status(:approved)
    .map(each => each.new_words(known))
    .count(new => { new.has(word) and new.size <= 2 })
}

fn Model.uses(self, word: Word, status: Status = :approved) -> Int {
  @with_status(status).count(each => each.wording.words().has(word))
}

// Those that aren't put off, or all of them if that leaves none.
fn wanted(words: [Word], put_off: [Word]) -> List<Word> {
  others = words.filter(word => not put_off.has(word))
  if others.is_empty() { copy words } else { others }
}

fn Model.next_word(self, known: [Word], put_off: [Word] = []) -> Word? {
  teachable = Word.all.filter(word => not @teaching(word, known).is_empty())
  if not teachable.is_empty() {
    return wanted(teachable, put_off).sorted_by(word => -@opens(word, known)).first()
  }

  in_use = Word.all.filter(word => @starters.has(word) and @uses(word) > 0)
  wanted(in_use.filter(word => not known.has(word)), put_off)
    .sorted_by(word => (-@opens(word, known), -@uses(word)))
    .first()
}

fn Model.meaning(self, word: Word) -> Text { word.glossed(@glosses.get(word) else :first_given) }

fn Model.meanings(self, words: [Word]) -> List<Text> { words.map(word => @meaning(word)) }

fn Model.check_learner(self, learner: Learner) {
  client = @learners[Int(learner)]
  known = Word.all.filter(word => @latest_was_right.get((learner, word)) == some(true))
  expect column(client.get("/known"), "meaning") == @meanings(known)

  readable = @with_status(:approved).filter(each => each.new_words(known).is_empty())
  expect column(client.get("/reading"), "text") == readable.map(each => copy each.wording.text)

  put_off = Word.all.filter(word => @put_off.has((learner, word)))
  if not put_off.is_empty() {
    listed = put_off.map(word => "{@ids[word]}").join(",")
    @check_lesson(client.get("/lesson?skip={listed}"), known, put_off)
  }

  @check_lesson(client.get("/lesson"), known, put_off: [])
}

fn Model.check_lesson(self, reply: Reply, known: [Word], put_off: [Word]) {
  word = @next_word(known, put_off) else {
    expect reply.body == `{"lesson":null}`
    return
  }

  expect reply.text_at("lesson.entry.meaning") == @meaning(word)
  expect reply.int_at("lesson.opens") == @opens(word, known)
  match @starters.get(word) {
    some(explanation) => expect reply.text_at("lesson.explanation") == explanation.name
    none => expect not reply.body.contains("explanation")
  }

  taught = @teaching(word, known).sorted_by(each => each.wording.words().size)
  expect column(reply, "id", "lesson.sentences") == taught.map(each => "{each.id}")
  for i, each in taught {
    expect reply.text_at("lesson.sentences.{i}.text") == each.wording.text
    expect column(reply, "meaning", "lesson.sentences.{i}.links") == @meanings(each.wording.words())
  }
}

fn Model.need(self, word: Word, reached: [Word]) -> Text {
  if @starters.has(word) {
    return if @uses(word, :pending) > 0 { "review" } else { "sentence" }
  }

  if not @teaching(word, reached, :pending).is_empty() { return "review" }

  live = @with_status(:approved) + @with_status(:pending)
  var known = @starters.keys().filter(each => @uses(each) + @uses(each, :pending) > 0)
  while live.map(each => each.new_words(known)).first_where(new => new.size == 1) is some(new) {
    known.extend(new)
  }

  if known.has(word) { "other_reviews" } else { "sentence" }
}

fn Model.check_gaps(self) {
  var reached = List<Word>()
  while @next_word(reached) is some(word) { reached.push(word) }
  expect column(@team.volunteer.get("/reachable"), "meaning").sorted()
    == @meanings(reached).sorted()

  gaps = @ids.keys().filter(word => not reached.has(word)).sorted_by(word => -@opens(word, reached))
  reply = @team.volunteer.get("/gaps")
  expect column(reply, "entry.meaning") == @meanings(gaps) and reply.int_at("total") == gaps.size
  for i, word in gaps {
    expect reply.int_at("items.{i}.opens") == @opens(word, reached)
    expect reply.text_at("items.{i}.need") == @need(word, reached)

    users = (@with_status(:approved) + @with_status(:pending)).filter(each => {
      each.wording.words().has(word)
    })

    nearest = users.min_by(each => (each.new_words(reached).size, each.id)) else {
      expect not reply.json_at("items.{i}").contains("nearest")
      continue
    }

    expect reply.int_at("items.{i}.nearest.id") == nearest.id
    expect reply.json_at("items.{i}.nearest.is_approved") == "{nearest.status == :approved}"
    blockers = nearest.new_words(reached).filter(other => other != word)
    expect column(reply, "meaning", "items.{i}.nearest.blockers").sorted()
      == @meanings(blockers).sorted()
  }
}

// All that's known once sentences have taught what they can.
fn Model.taught_from(self, take known: List<Word>) -> List<Word> {
  while Word.all.first_where(word => not @teaching(word, known).is_empty()) is some(word) {
    known.push(word)
  }

  known
}

fn Model.check_suggestions(self) {
  reply = @team.volunteer.get("/starters/suggested")
  var reached = @taught_from(@starters.keys().filter(word => @uses(word) > 0)), count = 0
  for word in Word.all.sorted_by(word => -@uses(word)) {
    if reached.has(word) or @uses(word) == 0 { continue }

    after = @taught_from(reached + [word])
    expect reply.text_at("items.{count}.entry.meaning") == @meaning(word)
    expect reply.int_at("items.{count}.uses") == @uses(word)
    expect reply.int_at("items.{count}.reaches") == after.size - reached.size
    reached = after
    count += 1
  }

  expect reply.int_at("items.size") == count
}

fn Model.check_starters(self) {
  (reply, words) = (@learners[0].get("/starters"), Word.all.filter(word => @starters.has(word)))
  expect column(reply, "entry.meaning") == @meanings(words)
  expect column(reply, "explanation") == words.map(word => copy @starters[word].name)
  expect column(reply, "uses") == words.map(word => "{@uses(word)}")
}

fn Model.check_sentences(self) {
  reply = @team.volunteer.get("/sentences")
  sentences = @sentences.values().sorted_by(each => each.id)
  expect column(reply, "status") == sentences.map(each => copy each.status.name)
  for i, sentence in sentences {
    (kept, list) =
      (@objections.filter(each => each.sentence_id == sentence.id), "items.{i}.objections")
    expect column(reply, "revision", list) == kept.map(each => "{each.revision}")
    expect column(reply, "note", list) == kept.map(each => copy each.note.name)
    expect column(reply, "reviewer_id", list)
      == kept.map(each => "{scene.account_id(each.by.name)}")
  }
}

fn play(actions: [Action]) {
  with_server(() => {
    team = scene.team()
    ids = Map.of([Word.the, :child, :father], word => (word, team.entry(word.headword, word.name)))
    reviewers: List<TestClient> = [team.reviewer, join("tasi", "reviewer")]
    var model = Model {
      team,
      reviewers,
      learners: Learner.all.map(each => join(each.name, "learner")),
      ids,
    }

    for action in actions {
      model.act(action)
      for learner in Learner.all { model.check_learner(learner) }
      model.check_gaps()
      model.check_starters()
      model.check_suggestions()
      model.check_sentences()
    }
  })
}

test "the server agrees with a plain model" (actions: Actions) {
  set_time_limit(5m)
  play(actions)
}

// Generated runs are too short to get this far very often.
test "the server agrees with the model as a phrase is recorded in a course that's in use" {
  play([
    :publish(:first, :lone),
    :publish(:second, :split),
    :write(:third, :paused),
    :quiz(:lea, :the, true),
    :quiz(:lea, :child, true),
    :record_phrase(false, false),
    :record_phrase(false, true),
    :record_phrase(true, false),
    :record_phrase(true, true),
    :approve(:second),
    :write(:second, :split),
    :publish(:second, :whole),
    :approve(:third),
    :quiz(:lea, :father, true),
    :ask(:lea, :father),
    :quiz(:manu, :father, false),
    :answer(:manu, :father, true),
    :quiz(:lea, :phrase, true),
    :correct(:phrase, :other),
    :record_phrase(true, false),
    :answer(:lea, :father, false),
    :send_back(:first, :rosa, :rude),
    :write(:first, :repeated),
    :remove(:third),
  ])
}

test "the server agrees with the model as meanings are corrected under open questions" {
  play([
    :publish(:first, :pair),
    :quiz(:lea, :the, true),
    :ask(:lea, :father),
    :ask(:manu, :the),
    :correct(:the, :other),
    :correct(:father, :capitals),
    :answer(:lea, :the, true),
    :answer(:lea, :the, false),
    :answer(:lea, :father, true),
    :ask(:lea, :the),
    :correct(:the, :first_given),
    :answer(:lea, :the, false),
    :answer(:manu, :the, true),
    :quiz(:manu, :the, true),
  ])
}

test "the server agrees with the model as objections gather" {
  play([
    :publish(:first, :lone),
    :write(:second, :split),
    :send_back(:second, :tasi, :rude),
    :send_back(:first, :rosa, :odd),
    :send_back(:second, :rosa, :rude),
    :send_back(:second, :tasi, :odd),
    :send_back(:second, :tasi, :rude),
    :write(:second, :split),
    :record_phrase(true, false),
    :send_back(:second, :tasi, :rude),
    :publish(:second, :whole),
    :remove(:first),
    :write(:first, :lone),
  ])
}

test "the server agrees with the model as starters go in and out of use" {
  play([
    :choose(:child, :brief),
    :write(:first, :paused),
    :choose(:father, :brief),
    :approve(:first),
    :publish(:second, :repeated),
    :quiz(:lea, :father, true),
    :ask(:manu, :child),
    :choose(:child, :full),
    :drop_starter(:father),
    :send_back(:second, :rosa, :odd),
    :publish(:third, :split),
    :choose(:the, :brief),
    :answer(:manu, :child, true),
    :correct(:the, :other),
    :record_phrase(true, true),
    :choose(:phrase, :full),
    :write(:third, :whole),
    :remove(:first),
    :approve(:third),
    :drop_starter(:child),
  ])
}

test "the server agrees with the model as words are put off" {
  play([
    :put_off(:lea, :the),
    :write(:first, :paused),
    :choose(:the, :brief),
    :approve(:first),
    :choose(:child, :full),
    :publish(:second, :lone),
    :publish(:third, :repeated),
    :put_off(:manu, :father),
    :put_off(:lea, :father),
    :quiz(:lea, :the, true),
    :quiz(:lea, :father, true),
    :put_off(:manu, :child),
    :remove(:second),
    :quiz(:manu, :the, true),
    :remove(:third),
    :choose(:father, :brief),
    :quiz(:manu, :the, false),
  ])
}
