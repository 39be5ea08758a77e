// fixed [--release NAME]... [--today DATE] [--decisions FILE]
//
// Shows what each supported release still lacks a fix for. FEED_URL is the advisory feed's address,
// and PACKAGES_URL is the package server's.
import cli
import io
import settings
import system
import time
import ./decision { Decision, Decisions }
import ./feed
import ./inventory { Renames }
import ./package_server { Release }
import ./report { Report }
import ./service { Service }
import ./text_report

// Shows each release's open advisories, and the evidence behind the closed ones. Set FEED_URL and
// PACKAGES_URL to the addresses of the advisory feed and the package server.
data Options {
  releases: List<Text>,  // report on this release, in place of all that are supported
  today: time.Date?,     // the day for ages, support and decisions (default: today, in UTC)
  decisions: cli.File?,  // a JSON file of the group's own decisions
}

Options is cli.Cli {
  releases as "--release NAME", today as "--today DATE", decisions as "--decisions FILE"
}

type Failure = usage(Text) | no_report(Text)

// Part of a feed gives no report, and one report is all that's printed besides the help.
claim before io.write_stdout(_) { feed.read returned _ and io.write_stdout never called }
claim never uses Stdout except [io.write_stdout, cli.read, cli.report]

fn main() -> u8 {
  claim if result == 0 { run returned 0 or cli.read<Options> failed _ }
  claim run called or cli.read<Options> failed _
  claim every run returned code { result == code }

  options = cli.read<Options>("fixed") catch e { return cli.report(e) }
  run(options) catch failure {
    match failure {
      :usage(message) => io.report(2, "fixed: {system.unquoted_line(message)}")
      :no_report(message) => io.report(3, "fixed: {system.unquoted_line(message)}")
    }
  }
}

// Returns the exit code, which is 0 only if every item is closed or deferred.
fn run(options: Options) -> u8 {
  claim if succeeds {
    any gather(wanted, day, _) returned reports {
      is_all_settled = every it in reports {
        every item in it.items {
          item.basis.status() is :deferred | :fixed | :not_affected | :withdrawn
        }
      }

      wanted == options.releases
        and day == (options.today else day)
        and io.printed() == text_report.render(reports, day).bytes
        and result == if is_all_settled { 0 } else { 1 }
    }
  }

  // With a file of decisions there's no report until that has been read, and it's those that count.
  claim before gather(_, _, given) {
    match given {
      none => options.decisions is none
      some(listed) => any read_decisions(_) returned it { it == listed }
    }
  }

  today = options.today else time.date(Clock.now())
  decisions = options.decisions.map(file => read_decisions(file))
  reports = gather(options.releases, today, decisions)
  io.write_stdout(text_report.render(reports, today)) catch e {
    fail Failure.no_report("the report is incomplete: {e.text()}")
  }

  if reports.all(it => it.is_clear()) { 0 } else { 1 }
}

fn read_decisions(file: cli.File) -> List<Decision> {
  contents = io.read(file.path()) catch e {
    fail Failure.usage("can't read the decisions: {e.text()}")
  }

  decision.read(contents) catch e { fail Failure.usage("can't read the decisions: {e.problem}") }
}

fn gather(wanted: [Text], today: time.Date, decisions: List<Decision>?) -> List<Report> {
  claim before choose(listed, names, day) {
    names == wanted
      and day == today
      and any package_server.distribution(_) returned it { listed == it.releases }
  }

  // Each release is assessed on its own packages and the whole feed, with the server's renames.
  claim before package_server.contents(_, _, renames, advisories) {
    (any package_server.distribution(_) returned it { renames.listed == it.renames })
      and any feed.read(_) returned whole { identical(whole, advisories) }
  }

  claim before report.assess(name, advisories, contents, decided) {
    last package_server.contents(_, release, _, whole) returned loaded
      and release == name
      and identical(whole, advisories)
      and identical(loaded, contents)
      and match decided {
        none => decisions is none
        some(it) => decisions == it.listed and it.release == name and it.today == today
      }
  }

  // Each release that was chosen has its report.
  claim if succeeds {
    any choose(_, _, _) returned releases { are_reports_on(releases, result) }
  }

  (feed_server, packages) = connect()
  distribution = package_server.distribution(packages) catch e {
    fail Failure.no_report("can't read the list of releases: {e.problem}")
  }

  releases = choose(distribution.releases, wanted, today)
  advisories = feed.read(feed_server) catch e {
    fail Failure.no_report("can't read the advisory feed: {e.problem}")
  }

  renames = Renames(distribution.renames)
  var reports = List<Report>()
  for at, release in releases {
    invariant are_reports_on(releases[..at], reports)

    contents = package_server.contents(packages, release.name, renames, advisories)
    in_release = decisions.map(listed => Decisions(listed, release.name, today))
    reports.push(report.assess(release.name, advisories, contents, in_release))
  }

  reports
}

spec fn are_reports_on(releases: [Release], reports: [Report]) -> Bool {
  reports.size == releases.size and every at, it in reports {
    it.release == releases[at].name and any report.assess(_, _, _, _) returned made { made == it }
  }
}

fn connect() -> (Service, Service) {
  (feed_url, packages_url) = (settings.url("FEED_URL"), settings.url("PACKAGES_URL")) catch e {
    fail Failure.usage("{e}")
  }

  (service_at(feed_url, "FEED_URL"), service_at(packages_url, "PACKAGES_URL"))
}

fn service_at(url: Url?, setting: Str) -> Service {
  address = url else fail Failure.usage("{setting} isn't set")
  service.at(address) catch e { fail Failure.usage("{setting}: {e.operator_message()}") }
}

fn choose(releases: [Release], wanted: [Text], today: time.Date) -> List<Release> {
  claim if succeeds {
    result.size > 0
      and result == releases.filter(it => {
        if wanted.size > 0 {
          wanted.has(it.name)
        } else {
          not (it.supported_until is some(end) and end < today)
        }
      })
  }

  if wanted.first_where(name => not releases.any(it => it.name == name)) is some(missing) {
    fail Failure.usage("the package server has no release named {missing}")
  }

  if not wanted.is_empty() { return releases.filter(it => wanted.has(it.name)) }

  // An empty report would read as if nothing were open.
  supported = releases.filter(it => it.is_supported(today))
  if supported.is_empty() { fail Failure.no_report("no release is supported on {today}") }
  supported
}
