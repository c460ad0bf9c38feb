// Writes take turns, across all copies of the server, so what a handler has checked is still true
// when it commits. Each caller in access.stet takes its turn before it reads anything, and keeps it
// until the commit. A statement sees all that was saved before it, so no write has to be run again.
//
// There are two locks, which are taken in this order and given out in the order that they're asked
// for. Whoever changes the course or an account holds `course` alone. Learners share `learning`, so
// they don't wait for a slow change to the course, such as a common phrase. Each learner has a lock
// of their own too.
//
// So no handler locks a row, as `find_for_update` would. Nobody else can write a row of the course
// while it holds `course`, or a learner's row during that learner's turn.
//
// A request that only reads has a snapshot, and there these functions do nothing.
import server/auth
import server/db { Tx }
import server/http

// For every route that writes. They have one limit, so a slow write runs out of time before any
// that's waiting behind it does.
pub fn may_wait() -> http.Options { http.Options { time_limit: 10m } }

type Lock = course | learning

pub fn lock_course(edit tx: Tx) { hold(edit tx, :course, :alone) }

// A learner only writes their own rows. Nothing that those depend on changes meanwhile, though
// entries may be added.
pub fn lock_progress(edit tx: Tx, learner: auth.Owner) {
  tx.lock(learner)
  hold(edit tx, :learning, :shared)
}

// Shows that no learner is writing, and that none will until the commit.
pub check Paused {}

// For a change to what learners' writes depend on, which is their accounts and the existing
// entries. Call `lock_course` first.
pub fn pause_learners(edit tx: Tx) -> Paused {
  hold(edit tx, :learning, :alone)
  Paused {}
}

type Mode = alone | shared

fn hold(edit tx: Tx, lock: Lock, mode: Mode) {
  _ = tx.one<Text>("""
    select case when {mode == :shared} then pg_advisory_xact_lock_shared(schema, number)
      else pg_advisory_xact_lock(schema, number) end
    from (select hashtext(current_schema()) as schema, {Int(lock)}::int as number) as wanted
    where not current_setting('transaction_read_only')::boolean
    """)
}
