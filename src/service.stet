// Reads whole documents from another server.
import json { Json }
import system
import web

pub type Service { api: web.Client }

pub data Unreadable { problem: Text }

// Every call only reads, so one that fails can simply be made again.
pub fn at(url: Url) -> Service {
  retry = web.Retry { max_attempts: 3, statuses: [429, 500, 502, 503, 504] }
  Service { api: web.Client { site: web.site(url), timeout: 1m, retry } }
}

pub fn Service.get_json<T: Json + Owned>(self, path: Url) -> T {
  response = @get(path)
  json.decode<T>(response.body) catch e { fail Unreadable { problem: describe(e) } }
}

// Unlike JSON, a text that was cut off may still parse, so the server has to mark its end.
pub fn Service.get_text(self, path: Url) -> Text {
  claim if succeeds {
    any Service.get(_, asked) returned response {
      asked == path and not response.maybe_truncated and result.bytes == response.body
    }
  }

  response = @get(path)
  if response.maybe_truncated {
    fail Unreadable { problem: "it came with no length, so it may be cut off" }
  }

  response.body.utf8() else fail Unreadable { problem: "it isn't UTF-8" }
}

pub fn describe(failure: json.Error) -> Text {
  if failure.path.is_empty() { "{failure.reason}" } else { "{failure.path} {failure.reason}" }
}

fn Service.get(self, path: Url) -> web.Response {
  claim if succeeds { result.status == 200 and web.Client.request returned _ }

  call = web.Request { max_body: system.no_limit, decompress: true, max_redirects: 5 }
  response = @api.request(path, call) catch e { fail Unreadable { problem: e.operator_message() } }
  if response.status != 200 {
    fail Unreadable { problem: "the server answered {response.status}" }
  }

  response
}
