// Shows that controllers can't keep each other waiting for ever.
part of grove

// If the routes agree, and all that hold up a ready controller are ready too, then it or one behind
// it may restart.
pub proof fn someone_can_go_first(grove: Grove, id: ControllerId) {
  require grove.unheard.is_empty(), is_tree(grove.controllers), is_ready(grove, id)
  require every other, _ in grove.controllers {
    if holds_up(grove, other, id) { is_ready(grove, other) }
  }

  claim has_first(grove, id)

  has_first_behind(grove, id, id)
}

spec fn has_first(grove: Grove, id: ControllerId) -> Bool {
  any first, _ in grove.controllers {
    (first == id or is_behind(grove.controllers, first, id))
      and is_ready(grove, first)
      and is_clear(grove, first)
  }
}

proof fn has_first_behind(grove: Grove, id: ControllerId, next: ControllerId) {
  require grove.unheard.is_empty(), is_tree(grove.controllers), is_ready(grove, next)
  require next == id or is_behind(grove.controllers, next, id)
  require every other, _ in grove.controllers {
    if holds_up(grove, other, id) { is_ready(grove, other) }
  }

  claim has_first(grove, id)
  decreases messages.max_hops - route_size(grove.controllers, next)

  prove every other, _ in grove.controllers {
    if holds_up(grove, other, next) { has_first(grove, id) }
  } by {
    routes.behind_is_farther(grove.controllers, other, next)
    if next != id {
      routes.behind_carries_over(grove.controllers, other, next, id)
    }

    has_first_behind(grove, id, other)
  }
}

// Recording an approval doesn't change who holds up whom.
pub proof fn approval_changes_no_hold(before: Grove, after: Grove, id: ControllerId) {
  require after.release == before.release, after.now == before.now
  require identical(after.marked, before.marked)
  require after.unheard.is_empty(), is_clear(before, id)
  require every each: ControllerId {
    is_same_but_approval(before.controllers.get(each), after.controllers.get(each))
  }

  claim is_clear(after, id)

  routes.same_routes(before.controllers, after.controllers)
}

pub spec fn is_same_but_approval(before: Controller?, after: Controller?) -> Bool {
  was = before else return after is none
  after is some(now) and now == Controller { ..was, approved: now.approved }
}
