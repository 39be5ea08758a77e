// The two fake servers that the tests in this folder and in main.tests run the real main against.
// Each test begins on 2027-03-01.
import server/scenarios { FakeResponse, PeerRequest, Peers, peer_address }
import ../main

pub shared type Servers { changes: List<Text> = [], documents: Map<Text, Text> = Map() }

pub fn Servers.new() -> Servers { Servers {} }

pub Servers is Peers {
  fn respond(edit self, request: PeerRequest) -> FakeResponse {
    expect request.route[0] == "GET"  // Nothing is ever changed on either server.
    if request.peer == "feed" {
      // Each page has one change.
      after = (request.query.get("after") else "").to_int() else return FakeResponse { status: 400 }
      change = @changes.get(after) else ""
      return FakeResponse { body: "\{\"latest\": {@changes.size}, \"changes\": [{change}]\}" }
    }

    body = @documents.get(request.route[1..].join("/")) else return FakeResponse { status: 404 }
    FakeResponse { body }
  }
}

pub fn Servers.change(edit self, id: Str, date: Str, rest: Str) {
  sequence = @changes.size + 1
  @changes.push("\{\"sequence\": {sequence}, \"id\": \"{id}\", \"date\": \"{date}\", {rest}\}")
}

pub fn Servers.clear_feed(edit self) { @changes.clear() }

pub fn Servers.serve(edit self, path: Str, body: Str) { @documents[path] = body }

pub fn with_servers(scene: fn()) {
  variables: [Str] = ["FEED_URL={peer_address("feed")}", "PACKAGES_URL={peer_address("packages")}"]
  scenarios.run(main.main, autostart: false, settings: variables, scene)
}
