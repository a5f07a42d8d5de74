// Following a correction to one household's languages or limit. The tree already has its new
// profile, so some of its calls may no longer fit.
part of tree

// Takes away the calls that no longer fit, and only then hands them over.
fn Tree.correct(edit self, id: Int) {
  corrected = @entries.get(id) else fail Refusal.unknown_household
  if @calls_made_by(id) > corrected.profile.max_calls { fail Refusal.calls_already_made }

  heads = @in_order_of_need(entry => entry.status == :assigned and entry.profile.max_calls > 0)
  @release_without_language()
  @shed_calls(id)
  @offer_released(heads)
  @hand_over_branches()
  @offer_uncalled()
}

fn Tree.calls_made_by(self, id: Int) -> Int {
  @entries.values().count(entry => entry.caller_id == id and entry.status != :assigned)
}

fn Tree.release_without_language(edit self) {
  for id in @entries.keys() {
    if @has_lost_language(@entries[id]) { @release(id) }
  }
}

fn Tree.has_lost_language(self, entry: Entry) -> Bool {
  entry.status == :assigned
    and entry.caller_id is some(caller_id)
    and @entries.get(caller_id) is some(caller)
    and not share_language(caller.profile, entry.profile)
}

// Brings a caller within their limit, by taking away the unmade calls with the least need.
fn Tree.shed_calls(edit self, caller_id: Int) {
  unmade = @in_order_of_need(entry => entry.status == :assigned and entry.caller_id == caller_id)
  for id in reverse unmade {
    if @entries[caller_id].calls > @entries[caller_id].profile.max_calls { @release(id) }
  }
}

// Offers, in order, those of these heads of branches that have been taken from their callers.
fn Tree.offer_released(edit self, heads: [Int]) {
  for id in heads {
    if @entries[id].status == :no_caller { @offer(id) }
  }
}
