// Where an outline goes through a crossing of its copy, two different runs end at one place. If
// nothing else meets them there, they join like any two ends, though the repair has failed.
import ./geometry { Point }
import ./network { Network }
import ./survey { Length, Survey }

// One of two such ends, and the position of the loss that its copy fills.
pub data Misjoin { at: Point, width: Length, loss: Int }

pub fn find(survey: Survey, network: Network) -> List<Misjoin> {
  loss_of_copy = survey.copies()
  var copied_arms = Map<Int, List<Int>>(), degrees = List.filled(network.nodes.size, 0)
  for arm in 0..2 * network.edges.size {
    degrees[network.node_of(arm)] += 1
    if loss_of_copy.has(network.edges[arm / 2].line_number) {
      copied_arms.get_or_insert(network.node_of(arm), []).push(arm)
    }
  }

  var found = List<Misjoin>()
  for node, arms in copied_arms {
    [a, b] = arms else continue
    (one, other) = (network.edges[a / 2], network.edges[b / 2])
    if degrees[node] > 2 or one.line_number != other.line_number { continue }
    if leads_to(survey, network, a, b) or leads_to(survey, network, b, a) { continue }
    loss = loss_of_copy[one.line_number]
    for edge in [one, other] {
      found.push(Misjoin { at: network.nodes[node], width: edge.width, loss })
    }
  }

  found
}

// Whether the repeat comes to a node along one arm, and goes on along the other.
fn leads_to(survey: Survey, network: Network, arriving: Int, leaving: Int) -> Bool {
  if arriving % 2 == 0 or leaving % 2 == 1 { return false }
  (from, to) = (network.edges[arriving / 2].line, network.edges[leaving / 2].line)
  from == to and leaving == arriving + 1 or survey.lines[from].leads_to == to
}
