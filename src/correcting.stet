// Following a correction to one household's languages or limit. The tree already has its new
// profile, so some of its calls may no longer fit.
part of tree

// Takes away the calls that no longer fit, and only then hands them over.
fn Tree.correct(edit self) {
  heads = @in_order_of_need(entry => entry.status == :assigned and entry.profile.max_calls > 0)
  @release_without_language()
  @offer_released(heads)
  @hand_over_branches()
  @offer_uncalled()
}

fn Tree.release_without_language(edit self) {
  for id in @entries.keys() {
    if @has_lost_language(@entries[id]) { @release(id) }
  }
}

fn Tree.has_lost_language(self, entry: Entry) -> Bool {
  entry.status == :assigned
    and entry.caller_id is some(caller_id)
    and @entries.get(caller_id) is some(caller)
    and not share_language(caller.profile, entry.profile)
}

// Offers, in order, those of these heads of branches that have been taken from their callers.
fn Tree.offer_released(edit self, heads: [Int]) {
  for id in heads {
    if @entries[id].status == :no_caller { @offer(id) }
  }
}
