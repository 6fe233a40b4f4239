// Proves that a code doesn't tell whoever has it where its customer is. Nothing calls this.
//
// There are two theorems, and neither follows from the other:
//
// - `whereabouts_change_no_later_reply` hides every pass's device and masts, over any number of
//   requests. This is rule 6 in NOTES.md.
// - `one_reply_shows_only_time_and_limit` covers just one request, but hides more: a pass's count
//   of moves and the time of its last entry, as well as its device and masts.
import error
import ./passes { PassView }
import ./state { Pass, State, VoucherId }

// The requests that a code lets someone make. Add a case for each new one.
pub type Question = status(id: VoucherId) | connect(id: VoucherId, device: Text, mast: Text)

type Outcome = replied(PassView) | refused(error.Error)

fn outcome_of(edit state: State, question: Question, now: Moment) -> Outcome {
  match question {
    :status(id) => :replied(passes.view(state, id, now))
    :connect(id, device, mast) => {
      passes.connect(edit state, id, device, mast, now) catch refusal { return :refused(refusal) }
      :replied(passes.view(state, id, now))
    }
  }
}

// ## Any number of requests

// Whether two requests are the same, apart from the device and which of the masts they name.
fn are_alike(one: Question, other: Question, state: State) -> Bool {
  match (one, other) {
    (:connect(id, _, mast), :connect(other_id, _, other_mast)) =>
      id == other_id and state.masts.has(mast) == state.masts.has(other_mast)
    else => one == other
  }
}

// Whether two registers differ only in their passes' devices, masts and histories of masts.
spec fn differ_in_whereabouts(one: State, other: State) -> Bool {
  (every id: Text {
    one.masts.has(id) == other.masts.has(id) and one.sheets.row(id) == other.sheets.row(id)
  })
    and every id: VoucherId {
      (here, there) = (one.passes.row(id), other.passes.row(id))
      one.sales.has(id) == other.sales.has(id)
        and here?.meter.left == there?.meter.left
        and here?.meter.as_of == there?.meter.as_of
        and here?.meter.repaid == there?.meter.repaid
        and (here?.meter.mast is none) == (there?.meter.mast is none)
        and here?.moves == there?.moves
    }
}

// However many requests the customer and others make, and whatever the clock does between them,
// each would get the same reply if they had all named other devices and masts.
pub fn whereabouts_change_no_later_reply(
  edit one: State,
  edit other: State,
  requests: [(Question, Question, Moment)],
) -> ProofOnly<Bool> fails nothing {
  proved require differ_in_whereabouts(one, other)
  claim result

  spec var replies_match = true
  for (question, counterpart, now) in requests {
    invariant replies_match and differ_in_whereabouts(one, other)

    if not are_alike(question, counterpart, one) { continue }
    reply = outcome_of(edit one, question, now)
    other_reply = outcome_of(edit other, counterpart, now)
    spec replies_match = replies_match and identical(reply, other_reply)
  }

  proof_only(replies_match)
}

// ## One request

// Whether two passes show the same time at this moment, and are both at the limit on moves or both
// under it. Unlike `differ_in_whereabouts`, this lets them differ in how many moves they've made,
// and in when their codes were last entered.
fn look_alike_now(one: Pass, other: Pass, now: Moment) -> Bool {
  time = now.seconds()
  one.meter.seconds_left(time) == other.meter.seconds_left(time)
    and one.meter.ends_at() == other.meter.ends_at()
    and one.meter.repaid == other.meter.repaid
    and max(one.meter.as_of, time) == max(other.meter.as_of, time)
    and (one.moves >= passes.max_moves) == (other.moves >= passes.max_moves)
}

// Replacing a pass with any that looks alike now changes neither the next reply nor its refusal.
// That isn't so of later ones: a run of entries would find how many moves were left, and a clock
// that's set back would show when the last entry was.
pub fn one_reply_shows_only_time_and_limit(
  edit state: State,
  id: VoucherId,
  elsewhere: Pass,
  question: Question,
  now: Moment,
) -> ProofOnly<Bool> fails nothing {
  claim result

  pass = state.passes.get(id) else return proof_only(true)
  if not look_alike_now(pass, elsewhere, now) { return proof_only(true) }

  var original = copy state

  // allow(lost-edit): only the reply is wanted.
  before = outcome_of(edit original, question, now)
  state.passes.put(id, elsewhere)
  after = outcome_of(edit state, question, now)
  proof_only(identical(before, after))
}
