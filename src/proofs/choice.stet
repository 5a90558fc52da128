// Shows that `goes_before` is an order that contenders can be sorted by, and is the spec's.
part of choice

proof fn ranks_consistently(contenders: [Contender]) {
  require every contender in contenders { contender.standing.taken < contender.standing.due }
  claim is_strict_weak_order(contenders, goes_before)
}

proof fn order_is_rank(state: State, now: Moment) {
  claim every a: Contender {
    every b: Contender {
      if a.is_true_of(state, now) and b.is_true_of(state, now) and not goes_before(b, a) {
        a.name == b.name or outranks(state, a.name, b.name, now)
      }
    }
  }
}
