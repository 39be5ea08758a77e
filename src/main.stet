// fixed [--release NAME]... [--today DATE]
//
// Shows what each supported release still lacks a fix for. FEED_URL is the advisory feed's address,
// and PACKAGES_URL is the package server's.
import cli
import io
import settings
import system
import time
import ./feed
import ./inventory { Renames }
import ./package_server { Release }
import ./report { Report }
import ./service { Service }
import ./text_report

// Shows each release's open advisories, and the evidence behind the closed ones. Set FEED_URL and
// PACKAGES_URL to the addresses of the advisory feed and the package server.
data Options {
  releases: List<Text>,  // report on this release, in place of all that are supported
  today: time.Date?,     // the day for ages and for the end of support (default: today, in UTC)
}

Options is cli.Cli { releases as "--release NAME", today as "--today DATE" }

type Failure = usage(Text) | no_report(Text)

fn main() -> u8 {
  options = cli.read<Options>("fixed") catch e { return cli.report(e) }
  run(options) catch failure {
    match failure {
      :usage(message) => io.report(2, "fixed: {system.unquoted_line(message)}")
      :no_report(message) => io.report(3, "fixed: {system.unquoted_line(message)}")
    }
  }
}

// Returns the exit code, which is 0 only if every item is closed.
fn run(options: Options) -> u8 {
  today = options.today else time.date(Clock.now())
  reports = gather(options.releases, today)
  io.write_stdout(text_report.render(reports, today)) catch e {
    fail Failure.no_report("the report is incomplete: {e.text()}")
  }

  if reports.all(it => it.is_clear()) { 0 } else { 1 }
}

fn gather(wanted: [Text], today: time.Date) -> List<Report> {
  (feed_server, packages) = connect()
  distribution = package_server.distribution(packages) catch e {
    fail Failure.no_report("can't read the list of releases: {e.problem}")
  }

  releases = choose(distribution.releases, wanted, today)
  advisories = feed.read(feed_server) catch e {
    fail Failure.no_report("can't read the advisory feed: {e.problem}")
  }

  renames = Renames(distribution.renames)
  releases.map(release => {
    contents = package_server.contents(packages, release.name, renames, advisories)
    report.assess(release.name, advisories, contents)
  })
}

fn connect() -> (Service, Service) {
  (feed_url, packages_url) = (settings.url("FEED_URL"), settings.url("PACKAGES_URL")) catch e {
    fail Failure.usage("{e}")
  }

  (service_at(feed_url, "FEED_URL"), service_at(packages_url, "PACKAGES_URL"))
}

fn service_at(url: Url?, setting: Str) -> Service {
  address = url else fail Failure.usage("{setting} isn't set")
  service.at(address) catch e { fail Failure.usage("{setting}: {e.operator_message()}") }
}

fn choose(releases: [Release], wanted: [Text], today: time.Date) -> List<Release> {
  if wanted.first_where(name => not releases.any(it => it.name == name)) is some(missing) {
    fail Failure.usage("the package server has no release named {missing}")
  }

  if not wanted.is_empty() { return releases.filter(it => wanted.has(it.name)) }

  // An empty report would read as if nothing were open.
  supported = releases.filter(it => it.is_supported(today))
  if supported.is_empty() { fail Failure.no_report("no release is supported on {today}") }
  supported
}
