// Estimates work before it's done, so that main can first write out the answers that it holds.
import ./cluster { Cluster }
import ./coordinator { Coordinator }
import ./event { Event, MessageId }

// Counts the servers, tickets and messages that may be visited, beyond the few that any event
// needs. An estimate that's too high only costs a write, but one that's too low delays an answer.
//
// It's an i128 because a `roll` line may list a large group any number of times. The sum of their
// sizes isn't sure to fit an Int, and main has to prove that nothing overflows.
pub type Work = i128 where it >= 0

// The work of applying the event and wording its reply.
pub fn of_event(cluster: Cluster, event: Event) -> Work {
  coordinator = cluster.coordinator
  match event {
    :group(_, servers) => servers.size
    :tick if not coordinator.is_up => 0
    :boot(:coordinator) if coordinator.is_up => 0
    :tick | :boot(:coordinator) =>
      coordinator.roster.open_count() + of_forgetting_checks(coordinator)
    :control(:resume) | :replace(_) => of_forgetting_checks(coordinator)
    :deliver(id) => of_delivery(cluster, id)
    :show => coordinator.roster.members.size + cluster.network.size()
    :roll(groups) => of_starting(coordinator, groups)
    :control(:halt) => coordinator.roll?.lineup.entries.size else 0
    :status => of_status(coordinator)
    :restart(_) | :probe(_) | :duplicate(_) | :drop(_) | :cut(_) | :heal(_) => 0
    :crash(_) | :boot(:server(_)) | :control(:skip(_) | :pause) => 0
  }
}

// The work of the roll's steps, once an event has been applied (R16).
pub fn of_roll_steps(coordinator: Coordinator) -> Work {
  roll = coordinator.roll else return 0
  if roll.lineup.left() == 0 { return roll.lineup.entries.size }
  group = coordinator.group_to_advance() else return 0
  roll.lineup.count_with(group, :unchecked)
}

fn of_forgetting_checks(coordinator: Coordinator) -> Work {
  roll = coordinator.roll else return 0
  roll.lineup.answered_count()
}

// A message about a restarting server may close its ticket, which leaves no server checked.
fn of_delivery(cluster: Cluster, id: MessageId) -> Work {
  restarting = cluster.coordinator.roster.restarting
  if restarting.is_empty() or cluster.coordinator.roll is none { return 0 }
  message = cluster.network.find(id) catch _ { return 0 }
  if restarting.has(message.server) { of_forgetting_checks(cluster.coordinator) } else { 0 }
}

fn of_starting(coordinator: Coordinator, groups: [Text]) -> Work {
  if not coordinator.is_up or coordinator.roll is not none { return 0 }
  if groups.is_empty() { return coordinator.roster.members.size }
  groups.sum(group => i128(coordinator.roster.group_size(group)) + 1)
}

fn of_status(coordinator: Coordinator) -> Work {
  restarts = coordinator.roster.restarting.size
  roll = coordinator.roll else return restarts
  group = roll.lineup.current_group() else return restarts
  restarts + roll.lineup.count_with(group, :pending)
}
