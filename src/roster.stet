// What the coordinator knows: the groups, and each server's open ticket.
//
// `members` is the whole truth. The other fields only save searching it, so that an event costs
// the same however many servers there are, and the type's claims keep them in step with it.
import ./refusal { Refusal }
import ./ticket { Ticket }

pub data Member { group: Text, ticket: Ticket? = none }

// Where a group begins in `members`, and how many it has in all, with no ticket, and with a restart
// ticket.
type Tally { first: Int, size: Int = 0, available: Int = 0, restarting: Int = 0 }

pub type Roster {
  // By server name. Nothing is removed, so the order is that of the groups and of their lists.
  pub readonly members: Map<Text, Member> = Map(),
  tallies: Map<Text, Tally> = Map(),           // by group name
  probed: Set<Text> = Set(),                   // the servers whose open ticket is a probe
  pub readonly restarting: Set<Text> = Set(),  // those whose ticket is a restart
}
  claim every _, member in @members { @tallies.has(member.group) }
  claim every group, tally in @tallies { tally.size == size_of(@members, group) }
  claim every _, tally in @tallies { tally.size > 0 }
  claim every group, tally in @tallies { is_listed_at(@members, group, tally.first, tally.size) }
  claim every _, tally in @tallies { tally.available + tally.restarting <= tally.size }
  claim every group, tally in @tallies { tally.available == available_in(@members, group) }
  claim every group, tally in @tallies { tally.restarting == restarting_in(@members, group) }
  claim @restarting.size == @members.values().count(member => has_restart(member))
  claim every server: Text {
    @probed.has(server) == (ticket_in(@members, server)?.kind == :probe)
  }

  claim every server: Text {
    @restarting.has(server) == (ticket_in(@members, server)?.kind == :restart)
  }

pub spec fn ticket_in(members: Map<Text, Member>, server: Str) -> Ticket? {
  (try members.get(server)).ticket
}

pub spec fn has_restart(member: Member) -> Bool {
  member.ticket is some(ticket) and ticket.kind == :restart
}

pub spec fn size_of(members: Map<Text, Member>, group: Str) -> Int {
  members.values().count(member => member.group == group)
}

// These positions hold the group's members, and no others do.
spec fn is_listed_at(members: Map<Text, Member>, group: Str, first: Int, size: Int) -> Bool {
  0 <= first and first + size <= members.size and every at in 0..members.size {
    (members.value_at(at).group == group) == (first <= at < first + size)
  }
}

pub spec fn available_in(members: Map<Text, Member>, group: Str) -> Int {
  members.values().count(member => member.group == group and member.ticket is none)
}

pub spec fn restarting_in(members: Map<Text, Member>, group: Str) -> Int {
  members.values().count(member => member.group == group and has_restart(member))
}

// No name of a new group is taken or repeated (R2).
pub spec fn is_new_group(members: Map<Text, Member>, group: Str, servers: [Text]) -> Bool {
  size_of(members, group) == 0
    and every server in servers { not members.has(server) }
    and servers.all_distinct(server => server)
}

// `now` is `was` and then the listed servers, in their order and with no ticket.
pub spec fn gained_group(
  was: Map<Text, Member>,
  now: Map<Text, Member>,
  group: Str,
  servers: [Text],
) -> Bool {
  names_in(now) == names_in(was) + servers and every name: Text {
    now.get(name) == if servers.has(name) { Member { group } } else { was.get(name) }
  }
}

// `now` is `was`, except that this server's open ticket is `ticket`.
pub spec fn changed_ticket(
  was: Map<Text, Member>,
  now: Map<Text, Member>,
  server: Str,
  ticket: Ticket?,
) -> Bool {
  was.get(server) is some(member)
    and now.get(server) == Member { group: member.group, ticket }
    and names_in(now) == names_in(was)
    and every other: Text { other == server or now.get(other) == was.get(other) }
}

pub spec fn names_in(members: Map<Text, Member>) -> [Text] {
  members.entry_list().map(entry => entry.key)
}

pub fn Roster.new() -> Roster { Roster {} }

// Returns false, and changes nothing, if a name is taken or a server is listed twice (R2).
pub fn Roster.add_group(edit self, group: Str, servers: [Text]) -> Bool {
  claim result == is_new_group(old @members, group, servers)
  claim if result { gained_group(old @members, @members, group, servers) }
  claim if result {
    restarting_in(@members, group) == 0 and size_of(@members, group) == servers.size
  }

  claim every other: Text {
    other == group
      or (size_of(@members, other) == size_of(old @members, other)
        and restarting_in(@members, other) == restarting_in(old @members, other))
  }

  claim result or identical(self, old self)

  if @tallies.has(group) or servers.any(server => @members.has(server)) { return false }
  if Set.of(servers).size < servers.size { return false }

  for at, server in servers {
    // The proof is found without this, but takes much longer.
    invariant gained_group(old @members, @members, group, servers[..at])

    @add_member(group, server)
  }

  true
}

fn Roster.add_member(edit self, group: Str, server: Str) {
  require not @members.has(server)
  proved require if @tallies.get(group) is some(tally) { tally.first + tally.size == @members.size }

  edit tally = @tallies.get_or_insert(group, Tally { first: @members.size })
  @members[server] = Member { group }
  tally.size += 1
  tally.available += 1
}

// Returns the groups in the order they were created.
pub fn Roster.groups(self) -> List<Text> {
  claim every group: Text { result.has(group) == (size_of(@members, group) > 0) }
  claim result.all_distinct(group => group)

  @tallies.keys()
}

// Returns 0 if there's no such group.
pub fn Roster.group_size(self, group: Str) -> Int {
  claim result == size_of(@members, group)

  @tallies.get(group)?.size else 0
}

// Returns a group's servers in the order they were listed.
pub fn Roster.servers_of(self, group: Str) -> List<Text> {
  proved require size_of(@members, group) > 0
  claim result.size == size_of(@members, group) and result.all_distinct(server => server)
  claim every name: Text { result.has(name) == (@members.get(name)?.group == group) }

  tally = @tallies[group]
  List.filled_by(tally.size, at => @members.key_at(tally.first + at))
}

pub type Permission = grant | refuse(Refusal)

// The checks that come before any ticket is opened, whether for a restart or a probe (R4, R5).
pub fn ticket_permission(is_up: Bool, roster: Roster, server: Str) -> Permission {
  claim result == by_rule_5(is_up, roster.members, server)
  claim (result == :grant)
    == (is_up and roster.members.has(server) and ticket_in(roster.members, server) is none)

  if not is_up { return :refuse(:down) }
  member = roster.members.get(server) else return :refuse(:unknown)
  if member.ticket is none { :grant } else { :refuse(:pending) }
}

// R5 in the spec's own terms.
pub spec fn by_rule_5(is_up: Bool, members: Map<Text, Member>, server: Str) -> Permission {
  if not is_up { return :refuse(:down) }
  if not members.has(server) { return :refuse(:unknown) }
  if ticket_in(members, server) is not none { :refuse(:pending) } else { :grant }
}

// The permission function of P1.
pub fn restart_permission(is_up: Bool, roster: Roster, server: Str) -> Permission {
  claim result == by_rule_4(is_up, roster.members, server)

  // More than half of the group is still available once this server has gone.
  claim if result == :grant {
    group = roster.members[server].group
    2 * (available_in(roster.members, group) - 1) > size_of(roster.members, group)
  }

  // Fewer than half of the group hold restart tickets once this server has one.
  claim if result == :grant {
    group = roster.members[server].group
    2 * (restarting_in(roster.members, group) + 1) < size_of(roster.members, group)
  }

  if ticket_permission(is_up, roster, server) is :refuse(reason) { return :refuse(reason) }
  tally = roster.tallies[roster.members[server].group]
  if roster.restarting.size > tally.restarting { return :refuse(:busy) }

  // The server has no ticket, so it's one of those that the tally counts as available.
  if tally.available - 1 < tally.size / 2 + 1 { return :refuse(:quorum) }
  :grant
}

// R4 in the spec's own terms, from the members alone.
pub spec fn by_rule_4(is_up: Bool, members: Map<Text, Member>, server: Str) -> Permission {
  if not is_up { return :refuse(:down) }
  member = members.get(server) else return :refuse(:unknown)
  if member.ticket is not none { return :refuse(:pending) }
  if any _, other in members { other.group != member.group and has_restart(other) } {
    return :refuse(:busy)
  }

  fellows = members.count((name, other) => {
    name != server and other.group == member.group and other.ticket is none
  })

  if fellows < size_of(members, member.group) / 2 + 1 { :refuse(:quorum) } else { :grant }
}

// With no restart open, only a ticket in its own group holds back one of three or more servers.
pub proof fn an_idle_group_permits_a_restart(members: Map<Text, Member>, server: Str) {
  require members.has(server) and size_of(members, members[server].group) >= 3
  require every _, other in members {
    not has_restart(other) and (other.group != members[server].group or other.ticket is none)
  }

  claim by_rule_4(true, members, server) == :grant
}

pub fn Roster.open(edit self, server: Str, ticket: Ticket) {
  require @members.get(server) is some(member) and member.ticket is none
  claim changed_ticket(old @members, @members, server, ticket)
  claim every group: Text {
    is_restarting = ticket.kind == :restart and @members[server].group == group
    size_of(@members, group) == size_of(old @members, group)
      and available_in(@members, group)
        == available_in(old @members, group) - if @members[server].group == group { 1 } else { 0 }
      and restarting_in(@members, group)
        == restarting_in(old @members, group) + if is_restarting { 1 } else { 0 }
  }

  edit member = @members[server]
  edit tally = @tallies[member.group]
  member.ticket = ticket
  tally.available -= 1
  if ticket.kind == :restart {
    tally.restarting += 1
    @restarting.add(server)
  } else {
    @probed.add(server)
  }
}

// The closing function of P3. Returns whether it closed the server's ticket.
pub fn Roster.close(edit self, server: Str, number: Int) -> Bool {
  claim result == (ticket_in(old @members, server) is some(open) and open.number == number)
  claim if result { changed_ticket(old @members, @members, server, none) }
  claim every group: Text {
    size_of(@members, group) == size_of(old @members, group)
      and restarting_in(@members, group) <= restarting_in(old @members, group)
  }

  claim result or identical(self, old self)

  edit member = @members.get(server) else return false
  ticket = member.ticket else return false
  if ticket.number != number { return false }

  edit tally = @tallies[member.group]
  member.ticket = none
  tally.available += 1
  if ticket.kind == :restart {
    tally.restarting -= 1
    @restarting.swap_remove(server)
  } else {
    @probed.swap_remove(server)
  }

  true
}

// Every open ticket is listed once, with its server, and nothing else is.
pub spec fn lists_open_tickets(listed: [(Text, Ticket)], members: Map<Text, Member>) -> Bool {
  every (server, ticket) in listed { ticket_in(members, server) == ticket }
    and every server, member in members {
      if member.ticket is some(ticket) { listed.has((server, ticket)) }
    }
    and listed.all_distinct(((server, _)) => server)
}

// How many tickets are open.
pub fn Roster.open_count(self) -> Int { @probed.size + @restarting.size }

// Returns each open ticket with its server, in ascending order of number.
pub fn Roster.open_tickets(self) -> List<(Text, Ticket)> {
  claim lists_open_tickets(result, @members)
  claim result.sorted((a, b) => a.1.number < b.1.number)

  @restarts_and_probes_of(@probed)
}

// Returns every open restart ticket, and the open probes of just these servers. Each comes with its
// server, in ascending order of number.
pub fn Roster.restarts_and_probes_of(self, servers: Set<Text>) -> List<(Text, Ticket)> {
  proved require every server in servers { ticket_in(@members, server) is not none }
  claim every (server, ticket) in result {
    ticket_in(@members, server) == ticket and (ticket.kind == :restart or servers.has(server))
  }

  claim every server, member in @members {
    if member.ticket is some(ticket) and (ticket.kind == :restart or servers.has(server)) {
      result.has((server, ticket))
    }
  }

  claim result.all_distinct(((server, _)) => server)
  claim result.sorted((a, b) => a.1.number < b.1.number)

  var open = List<(Text, Ticket)>()
  for server in @restarting { open.push((server, @members[server].ticket else never)) }
  for server in servers {
    invariant open.all_distinct(((name, _)) => name)
    invariant every (name, held) in open {
      ticket_in(@members, name) == held
        and (held.kind == :restart or (servers.has(name) and not _rest.has(name)))
    }

    invariant every name, member in @members {
      if member.ticket is some(held)
          and (held.kind == :restart or (servers.has(name) and not _rest.has(name))) {
        open.has((name, held))
      }
    }

    ticket = @members[server].ticket else never
    if ticket.kind == :probe { open.push((server, ticket)) }
  }

  open.sort_by_int(((_, ticket)) => ticket.number)
  open
}
