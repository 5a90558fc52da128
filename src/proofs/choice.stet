// Shows that `goes_before` is an order that contenders can be sorted by, and is the spec's.
part of choice

proof fn ranks_consistently(contenders: [Contender]) {
  require every contender in contenders { contender.standing.taken < contender.standing.due }
  claim is_strict_weak_order(contenders, goes_before)

  prove every a in contenders {
    every b in contenders {
      every c in contenders {
        not goes_before(a, c) or goes_before(a, b) or goes_before(b, c)
      }
    }
  } by {
    fits_somewhere(a, b, c)
  }
}

proof fn fits_somewhere(a: Contender, b: Contender, c: Contender) {
  require every it in [a, b, c] { it.standing.taken < it.standing.due }
  claim not goes_before(a, c) or goes_before(a, b) or goes_before(b, c)

  shares_chain(c.standing, b.standing, a.standing)
}

// If a ≤ b ≤ c as shares that are taken, then a ≤ c, and they're equal only if all three are.
proof fn shares_chain(a: Standing, b: Standing, c: Standing) {
  require a.due > 0, b.due > 0, c.due > 0
  claim if gap(a, b) >= 0 and gap(b, c) >= 0 {
    gap(a, c) > 0 or (gap(a, c) == 0 and gap(a, b) == 0 and gap(b, c) == 0)
  }

  prove gap(a, c) * b.due == gap(a, b) * c.due + gap(b, c) * a.due
}

spec fn gap(a: Standing, b: Standing) -> Int { b.taken * a.due - a.taken * b.due }

proof fn order_is_rank(state: State, now: Moment) {
  claim every a: Contender {
    every b: Contender {
      if a.is_true_of(state, now) and b.is_true_of(state, now) and not goes_before(b, a) {
        a.name == b.name or outranks(state, a.name, b.name, now)
      }
    }
  }
}
