// The harm that must never happen to a server (P4, P5, P7 to P13), as terms for the claims in
// cluster.stet.
//
// They compare the cluster before and after one event, and find a restart by which server went
// down, and not by what the cluster answered.
import ./cluster { Cluster, open_ticket_of }
import ./coordinator { Coordinator }
import ./event { Event }
import ./roster { available_in, has_restart, size_of }

// The server is down with its last ticket, a restart, still open, and nothing in flight can close
// it.
pub spec fn is_down_for_restart(cluster: Cluster, name: Str) -> Bool {
  state = cluster.servers.get(name) else return false
  open = open_ticket_of(cluster.coordinator, name) else return false
  not state.is_up and open.kind == :restart and open.number == state.last and every id: Int {
    if cluster.network.message(id) is some(message) and message.server == name {
      message.body != :done(open.number)
    }
  }
}

// Unless it crashes, a server only goes down for its open restart ticket, and only if that's above
// its last, which then rises to the ticket's number.
pub spec fn only_new_restarts_take_down(was: Cluster, happened: Event, now: Cluster) -> Bool {
  every name, before in was.servers {
    if before.is_up and now.servers.get(name) is some(after) and not after.is_up {
      happened == :crash(:server(name))
        or (is_down_for_restart(now, name)
          and after.last > before.last
          and open_ticket_of(now.coordinator, name) == open_ticket_of(was.coordinator, name))
    }
  }
}

// A server that's down for a restart keeps that ticket open for as long as it's down.
pub spec fn restarts_stay_open(was: Cluster, now: Cluster) -> Bool {
  every name, before in was.servers {
    if is_down_for_restart(was, name) and now.servers.get(name) is some(after) and not after.is_up {
      is_down_for_restart(now, name) and after.last == before.last
    }
  }
}

// No server is forgotten, and no last falls. So a ticket that has taken its server down is never
// above its last again.
pub spec fn lasts_never_fall(was: Cluster, now: Cluster) -> Bool {
  every name, before in was.servers {
    now.servers.get(name) is some(after) and after.last >= before.last
  }
}

// A ticket stays open until an event delivers its own server's `done`, with its own number, or
// replaces that server.
pub spec fn only_done_or_replace_closes(was: Cluster, happened: Event, now: Cluster) -> Bool {
  every name: Text {
    if open_ticket_of(was.coordinator, name) is some(open)
        and open_ticket_of(now.coordinator, name) != open
        and happened != :replace(name) {
      happened is :deliver(some(id))
        and was.network.message(id) is some(message)
        and message.server == name
        and message.body == :done(open.number)
    }
  }
}

// A ticket that wasn't open before has a number that was never given out.
pub spec fn numbers_are_never_reused(was: Cluster, now: Cluster) -> Bool {
  now.coordinator.next >= was.coordinator.next and every name: Text {
    if open_ticket_of(now.coordinator, name) is some(open)
        and open_ticket_of(was.coordinator, name) != open {
      was.coordinator.next <= open.number < now.coordinator.next
    }
  }
}

// A replacement, as it shows in the state: the server was down and is now up with no ticket, and no
// roll has counted that as finishing it.
spec fn was_replaced(was: Cluster, now: Cluster, name: Str) -> Bool {
  was.servers.get(name)?.is_up == false
    and now.servers.get(name)?.is_up == true
    and open_ticket_of(now.coordinator, name) is none
    and (now.coordinator.stage_of(name) != :finished or was.coordinator.stage_of(name) == :finished)
}

// Unless its server is replaced, a restart ticket only closes once that has gone down for it and
// come back. The server's last starts below the ticket's number, and only reaches it as the server
// goes down.
pub spec fn restarts_really_happen(was: Cluster, now: Cluster) -> Bool {
  every name, before in was.servers {
    if open_ticket_of(was.coordinator, name) is some(open)
        and open.kind == :restart
        and not was_replaced(was, now, name) {
      if before.last < open.number and now.servers.get(name)?.last != before.last {
        now.servers.get(name) is some(after)
          and (after.last < open.number or (before.is_up and is_down_for_restart(now, name)))
      }
        and if open_ticket_of(now.coordinator, name) != open {
          before.last == open.number and not is_down_for_restart(was, name)
        }
    }
  }
}

// If the roll's steps restart a server, it was waiting, and no other restart is open. More than
// half of its group have no ticket, and each of those has really received one since the roll
// began or last forgot its checks.
pub spec fn roll_restarts_safely(was: Cluster, now: Cluster) -> Bool {
  members = now.coordinator.roster.members
  every name, member in members {
    if has_restart(member) and open_ticket_of(was.coordinator, name) != member.ticket {
      was.coordinator.roll is some(roll)
        and was.coordinator.stage_of(name) == :waiting
        and 2 * available_in(members, member.group) > size_of(members, member.group)
        and every other, fellow in members {
          (other == name or not has_restart(fellow))
            and if fellow.group == member.group and fellow.ticket is none {
              now.servers.get(other) is some(state) and state.last >= roll.checks_from
            }
        }
    }
  }
}

// While C is up, a roll that isn't paused is always waiting for some ticket, which a tick resends.
pub spec fn roll_is_never_idle(coordinator: Coordinator) -> Bool {
  if coordinator.is_up and coordinator.roll?.is_paused == false {
    any name, member in coordinator.roster.members {
      has_restart(member) or (member.ticket is not none and coordinator.stage_of(name) is not none)
    }
  } else {
    true
  }
}

// The server is up with no ticket, no roll waits for its restart to end, and no restart that's in
// flight can take it down (P10).
pub spec fn holds_up_nothing(cluster: Cluster, name: Str) -> Bool {
  state = cluster.servers.get(name) else return false
  state.is_up
    and open_ticket_of(cluster.coordinator, name) is none
    and cluster.coordinator.stage_of(name) != :restarting
    and every id: Int {
      if cluster.network.message(id) is some(message)
          and message.server == name
          and message.body is :request(request) {
        request.kind == :probe or request.number <= state.last
      }
    }
}

// Every other server has the state, the group, the ticket and the stage in a roll that it had
// (P11).
pub spec fn others_are_untouched(was: Cluster, replaced: Str, now: Cluster) -> Bool {
  every name: Text {
    if name != replaced {
      now.servers.get(name) == was.servers.get(name)
        and now.coordinator.roster.members.get(name) == was.coordinator.roster.members.get(name)
        and now.coordinator.stage_of(name) == was.coordinator.stage_of(name)
    }
  }
}

// What `Roll.forget_checks` is for. Every ticket so far, and every server's last, is below
// `checks_from`, so only a later ticket can meet `roll_restarts_safely` (P12, P13).
pub spec fn checks_are_forgotten(cluster: Cluster) -> Bool {
  roll = cluster.coordinator.roll else return true
  roll.checks_from >= cluster.coordinator.next
    and every _, state in cluster.servers { state.last < roll.checks_from }
}

// A roll never counts a probe from before it began, or one that it has forgotten.
pub spec fn checks_stay_forgotten(was: Cluster, now: Cluster) -> Bool {
  roll = now.coordinator.roll else return true
  roll.checks_from >= (was.coordinator.roll?.checks_from else was.coordinator.next)
}
