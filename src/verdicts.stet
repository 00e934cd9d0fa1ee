// Decides whether a script runs on one version, from a graph of the code that it can reach there.
import ./features { Absence, Feature, Table, rules_out }
import ./setups { Shortfall }
import ./syntax { Use }
import ./versions { Version }

pub data Place { file: Text, line: Int }

pub Place is Shown {
  fn text(self) -> Text { "{@file}:{@line}" }
}

pub type Cause =
  | lacks(Feature, Absence)
  | missing(Shortfall)
  // A check or a fallback skipped the code that binds it.
  | undefined(name: Text, is_by_system: Bool)
  | left_none(member: Text)    // A fallback put None in place of a library, and that's used anyway.
  | stops(is_by_system: Bool)  // The script refuses this image itself.
  | unreadable(reason: Text)

pub data Fault { place: Place, cause: Cause }

// An import or a call that nothing guards, to the node with this index.
pub data Link { place: Place, to: Size }

// A piece of code, such as a module's top level, as it behaves on one version.
pub data Node {
  faults: List<Fault> = [],
  links: List<Link> = [],
  // The lines of a top level where a marked import's failure always ends it with an error.
  fatal_lines: Set<Int> = Set(),
}

// A chain of links. Routes share their beginnings, so a deep chain costs no more than its length.
pub type Route = start | after(Frozen<Route>, Link)

pub fn Route.links(self) -> List<Link> {
  var links = List<Link>(), rest = Frozen.of(self)
  while rest is :after(before, link) {
    links.push(link)
    rest = before
  }

  links.reversed()
}

// A fault, and the links that lead to it from the script.
pub data Finding { fault: Fault, route: Route }

pub table Verdict | label: Str {
  runs            | "ok"
  breaks          | "FAIL"
  unknown         | "?"
}

pub spec fn blames(fault: Fault, file: Str, use: Use) -> Bool {
  fault.place.file == file
    and fault.place.line == use.line
    and fault.cause is :lacks(:syntax(construct), _)
    and construct == use.construct
}

// Python compiles a whole file before it runs any of it, so this knows nothing of guards.
pub fn syntax_faults(file: Str, used: [Use], known: Table, version: Version) -> List<Fault> {
  claim every use in used {
    if rules_out(known, :syntax(use.construct), version) {
      any fault in result { blames(fault, file, use) }
    }
  }

  claim every fault in result {
    any use in used {
      blames(fault, file, use) and rules_out(known, :syntax(use.construct), version)
    }
  }

  var faults = List<Fault>()
  for use in used {
    feature = Feature.syntax(use.construct)
    absence = known.absence(feature, version) else continue
    faults.push(Fault { place: Place { file, line: use.line }, cause: :lacks(feature, absence) })
  }

  faults
}

spec fn end_of(start: Int, route: Route) -> Int {
  if route is :after(_, link) { link.to } else { start }
}

pub spec fn links_of(nodes: [Node], at: Int) -> [Link] {
  if 0 <= at < nodes.size { nodes[at].links } else { [] }
}

pub spec fn faults_of(nodes: [Node], at: Int) -> [Fault] {
  if 0 <= at < nodes.size { nodes[at].faults } else { [] }
}

// Each link leaves the node that the one before it came to.
spec fn is_route(nodes: [Node], start: Int, route: Route) -> Bool {
  :after(before, link) = route else return true
  is_route(nodes, start, before) and links_of(nodes, end_of(start, before)).has(link)
}

pub spec fn reaches(nodes: [Node], start: Int, at: Int) -> Bool {
  opaque
  any route: Route { is_route(nodes, start, route) and end_of(start, route) == at }
}

pub proof fn reaches_itself(nodes: [Node], start: Int) {
  claim reaches(nodes, start, start)
  prove is_route(nodes, start, :start) and end_of(start, :start) == start
}

pub proof fn reaches_further(nodes: [Node], start: Int, from: Int, link: Link) {
  require reaches(nodes, start, from), 0 <= from < nodes.size, nodes[from].links.has(link)
  claim reaches(nodes, start, link.to)
  prove every route: Route {
    if is_route(nodes, start, route) and end_of(start, route) == from {
      reaches(nodes, start, link.to)
    }
  } by {
    longer = Route.after(Frozen.of(route), link)
    prove is_route(nodes, start, longer) and end_of(start, longer) == link.to
  }
}

spec fn is_closed(nodes: [Node], routes: Map<Size, Route>) -> Bool {
  every at, _ in routes {
    every link in links_of(nodes, at) { routes.has(link.to) }
  }
}

// Returns a shortest route to each node that can be reached.
fn find_routes(nodes: [Node], start: Size) -> Map<Size, Route> {
  claim result.has(start) and is_closed(nodes, result)
  claim every at, route in result { is_route(nodes, start, route) and end_of(start, route) == at }

  var routes = Map<Size, Route>(), order: List<Size> = [start], done = 0
  routes[start] = :start
  while done < order.size {
    invariant every at, _ in routes { order.has(at) }

    // The nodes that are done lead only to nodes that have been found.
    invariant every i in 0..done {
      every link in links_of(nodes, order[i]) { routes.has(link.to) }
    }

    from = order[done]
    so_far = Frozen.of(routes[from])
    for position, link in nodes[from].links {
      invariant done < order.size and order[done] == from and routes.has(start)
      invariant every at, _ in routes { order.has(at) }

      invariant every i in 0..done {
        every each in links_of(nodes, order[i]) { routes.has(each.to) }
      }

      invariant every i in 0..position { routes.has(nodes[from].links[i].to) }

      if routes.has(link.to) { continue }
      routes[link.to] = :after(so_far, link)
      order.push(link.to)
    }

    done += 1
  }

  routes
}

proof fn stays_inside(nodes: [Node], routes: Map<Size, Route>, start: Size, route: Route) {
  require routes.has(start), is_closed(nodes, routes)
  claim if is_route(nodes, start, route) { routes.has(end_of(start, route)) }

  if route is :after(before, _) { stays_inside(nodes, routes, start, before) }
}

pub spec fn reports(found: [Finding], fault: Fault) -> Bool {
  any finding in found { finding.fault == fault }
}

spec fn is_real(nodes: [Node], start: Int, finding: Finding) -> Bool {
  is_route(nodes, start, finding.route)
    and faults_of(nodes, end_of(start, finding.route)).has(finding.fault)
}

pub fn findings(nodes: [Node], start: Size) -> List<Finding> {
  // No fault is missed, however long the chain of imports, and whatever cycles it has.
  claim every route: Route {
    if is_route(nodes, start, route) {
      every fault in faults_of(nodes, end_of(start, route)) { reports(result, fault) }
    }
  }

  claim every at, _ in find_routes(nodes, start) {
    every fault in faults_of(nodes, at) { reports(result, fault) }
  }

  claim every at: Int {
    if reaches(nodes, start, at) {
      every fault in faults_of(nodes, at) { reports(result, fault) }
    }
  }

  // No script is blamed for code that it can't reach.
  claim every finding in result { is_real(nodes, start, finding) }

  routes = find_routes(nodes, start)
  prove every route: Route {
    if is_route(nodes, start, route) { routes.has(end_of(start, route)) }
  } by {
    stays_inside(nodes, routes, start, route)
  }

  var found = List<Finding>()
  for at, route in routes { add_findings(edit found, nodes[at].faults, route) }

  found
}

fn add_findings(edit found: List<Finding>, faults: [Fault], route: Route) {
  claim every fault in faults { reports(found, fault) }
  claim every fault: Fault {
    if reports(old found, fault) { reports(found, fault) }
  }

  claim every finding in found {
    (old found).has(finding) or (finding.route == route and faults.has(finding.fault))
  }

  for fault in faults { found.push(Finding { fault, route }) }
}

pub fn verdict(found: [Finding]) -> Verdict {
  // Anything that was found, even a file that couldn't be read, keeps a script from being "ok".
  claim (result == :runs) == found.is_empty()
  claim (result == :breaks) == any finding in found { finding.fault.cause is not :unreadable(_) }

  if found.any(finding => finding.fault.cause is not :unreadable(_)) { return :breaks }
  if found.is_empty() { :runs } else { :unknown }
}

pub proof fn an_import_rules_out_its_importer(nodes: [Node], script: Size, link: Link) {
  require links_of(nodes, script).has(link)
  claim if find_routes(nodes, script) returns _ and findings(nodes, script) returns _ {
    verdict(findings(nodes, script)) != :runs or verdict(findings(nodes, link.to)) == :runs
  }

  if find_routes(nodes, script) returns _
      and findings(nodes, script) returns _
      and findings(nodes, link.to).first() is some(finding) {
    stays_inside(nodes, find_routes(nodes, script), link.to, finding.route)
  }
}
