// Proves that a code doesn't tell whoever has it where its customer is. Nothing calls this.
import error
import ./passes { PassView }
import ./state { Pass, State, VoucherId }

// The requests that a code lets someone make. Add a case for each new one.
pub type Question = status(id: VoucherId) | connect(id: VoucherId, device: Text, mast: Text)

type Outcome = replied(PassView) | refused(error.Error)

fn outcome_of(edit state: State, question: Question, now: Moment) -> Outcome {
  match question {
    :status(id) => :replied(passes.view(state, id, now))
    :connect(id, device, mast) => {
      passes.connect(edit state, id, device, mast, now) catch refusal { return :refused(refusal) }
      :replied(passes.view(state, id, now))
    }
  }
}

// This is all that a code may tell of its pass: its time, and whether it's at the limit on moves.
fn look_alike(one: Pass, other: Pass, now: Moment) -> Bool {
  time = now.seconds()
  one.meter.seconds_left(time) == other.meter.seconds_left(time)
    and one.meter.ends_at() == other.meter.ends_at()
    and one.meter.repaid == other.meter.repaid
    and max(one.meter.as_of, time) == max(other.meter.as_of, time)
    and (one.meter.stays.size >= passes.max_stays) == (other.meter.stays.size >= passes.max_stays)
}

// Giving a pass any other device, mast and history of masts changes no reply and no refusal.
pub fn whereabouts_change_no_reply(
  edit state: State,
  id: VoucherId,
  elsewhere: Pass,
  question: Question,
  now: Moment,
) -> ProofOnly<Bool> fails nothing {
  claim result

  pass = state.passes.get(id) else return proof_only(true)
  if not look_alike(pass, elsewhere, now) { return proof_only(true) }

  var original = copy state

  // allow(lost-edit): only the reply is wanted.
  before = outcome_of(edit original, question, now)
  state.passes.put(id, elsewhere)
  after = outcome_of(edit state, question, now)
  proof_only(identical(before, after))
}
