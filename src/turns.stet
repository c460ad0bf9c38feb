// Writes take turns, across all copies of the server, so what a handler has checked is still true
// when it commits. Each caller in access.stet takes its turn before it reads anything, and keeps it
// until the commit. A statement sees all that was saved before it, so no write has to be run again.
//
// There are two locks, which are taken in this order and given out in the order that they're asked
// for. Whoever changes the course or an account holds `course` alone. Learners share `learning`, so
// they don't wait for a slow change to the course, such as a common phrase.
//
// A request that only reads has a snapshot, and there these functions do nothing.
import server/auth
import server/db { Tx }
import server/http

// For every route that writes. They have one limit, so a slow write runs out of time before any
// that's waiting behind it does.
pub fn may_wait() -> http.Options { http.Options { time_limit: 10m } }

type Lock = course | learning

pub fn lock_course(edit tx: Tx) { hold(edit tx, :course) }

// A learner only writes their own rows. Nothing that those depend on changes meanwhile, though
// entries may be added.
pub fn lock_progress(edit tx: Tx, learner: auth.Owner) {
  tx.lock(learner)
  _ = tx.one<Text>("""
    select pg_advisory_xact_lock_shared(hashtext(current_schema()), {Int(Lock.learning)}::int)
    where not current_setting('transaction_read_only')::boolean
    """)
}

// For a change to what learners' writes depend on, which is their accounts and the existing
// entries. Call `lock_course` first.
pub fn pause_learners(edit tx: Tx) { hold(edit tx, :learning) }

fn hold(edit tx: Tx, lock: Lock) {
  _ = tx.one<Text>("""
    select pg_advisory_xact_lock(hashtext(current_schema()), {Int(lock)}::int)
    where not current_setting('transaction_read_only')::boolean
    """)
}
