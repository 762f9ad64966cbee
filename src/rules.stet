// SPEC.md's rules for one event, as terms for the claims on `Cluster.apply`. `was` and `now` are
// the cluster before and after the event.
import ./cluster { Cluster }
import ./coordinator { permission_for }
import ./event { Event, MessageId }
import ./network { Message }
import ./refusal { Refusal }
import ./roster { is_new_group }
import ./ticket { Kind }

// Why the event is refused, or none if it's accepted.
pub spec fn refusal_of(was: Cluster, next: Event) -> Refusal? {
  is_up = was.coordinator.is_up
  match next {
    :group(_, _) | :tick | :crash(:coordinator) if not is_up => :down
    :group(group, names) if not is_new_group(was.coordinator.roster.members, group, names) =>
      :exists
    :restart(name) => ticket_refusal(was, name, :restart)
    :probe(name) => ticket_refusal(was, name, :probe)
    :deliver(id) | :duplicate(id) | :drop(id) if in_flight(was, id) is none => :unknown
    :boot(:coordinator) if is_up => :up
    :crash(:server(name)) | :boot(:server(name)) | :cut(name) | :heal(name)
      if not was.servers.has(name) => :unknown
    :crash(:server(name)) if not was.servers[name].is_up => :down
    :boot(:server(name)) if was.servers[name].is_up => :up
    :cut(name) if was.servers[name].is_cut => :cut
    :heal(name) if not was.servers[name].is_cut => :whole
    else => none
  }
}

spec fn ticket_refusal(was: Cluster, name: Str, kind: Kind) -> Refusal? {
  if permission_for(was.coordinator, name, kind) is :refuse(reason) { reason } else { none }
}

spec fn in_flight(was: Cluster, id: MessageId) -> Message? { was.network.message(try id) }
