fn link(to: Size) -> Link { Link { place: Place { file: "a.py", line: 1 }, to } }

fn fault(cause: Cause) -> Fault { Fault { place: Place { file: "b.py", line: 2 }, cause } }

test "a fault is found once, through a cycle, and only by what leads to it" {
  broken = fault(:lacks(:module("imp"), :removed_in(Version { major: 3, minor: 12 })))
  nodes = [
    Node { links: [link(1)] },
    Node { links: [link(0), link(1), link(2), link(2)] },
    Node { faults: [broken], links: [link(3)] },
    Node {},
  ]
  expect findings(nodes, 0) is [found]
    and found.fault == broken
    and found.route.links() == [link(1), link(2)]
  expect verdict(findings(nodes, 1)) == :breaks
  expect verdict(findings(nodes, 3)) == :runs
}

test "a file that can't be read leaves its importer unknown" {
  nodes = [Node { links: [link(1)] }, Node { faults: [fault(:unreadable("invalid syntax"))] }]
  expect verdict(findings(nodes, 0)) == :unknown
}
