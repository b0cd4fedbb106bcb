import cli
import io
import system
import ./accounts
import ./gap { is_link_to_file }
import ./plan { has_second_barrier }
import ./protection { Protection, protections }
import ./quoting { quoted }
import ./regrouping { Regrouping }
import ./report
import ./scan { Scan, scan }
import ./script { script }
import ./sensitive { keep_sensitive }
import ./team { Member }

type Folders = List<cli.File> where it.size > 0

// Counts the mode changes between each file in the FOLDERs and being readable by everyone. It
// changes nothing. They're surveyed as one tree, so to settle a hard or symbolic link that leads
// elsewhere, add that folder too. Exits with 0 if every sensitive file has two barriers, 1 if not,
// 2 for an error, and 3 if part of the tree couldn't be surveyed, changed meanwhile, or is a link
// that leads out of it.
data Options {
  folders: Folders,
  team: List<Text>,     // plan for everyone in this group to keep their access
  member: List<Text>,   // plan for this user to keep their access
  regroup: Text?,       // let the plan give files and folders to this --team group
  private: List<Text>,  // take it that this user is the only one in this group
  // survey only the files that match, as in a .gitignore in each FOLDER (default: all)
  sensitive: List<Text>,
  limit: Size = 10,  // show the first N entries of each list
  all: Bool,         // list everything, including the files that have two barriers
  script: Bool,      // print just the plan, as a bash script
} where not script or team.size + member.size > 0, "--script needs --team or --member"

Options is cli.Cli {
  folders as "FOLDER",
  team as "--team GROUP",
  member as "--member USER",
  regroup as "--regroup GROUP",
  private as "--private USER:GROUP",
  sensitive as "--sensitive PATTERN",
  limit as "-n --limit N"
}

table Outcome | exit_code: u8 {
  protected   | 0
  at_risk     | 1
  error       | 2
  incomplete  | 3
}

fn Options.team_name(self) -> Text {
  (@team.map(name => "group {quoted(name)}") + @member.map(name => "user {quoted(name)}")).join(
    ", "
  )
}

fn output(
  options: Options,
  team: [Member],
  regrouping: Regrouping?,
  found: Scan,
  counts: [Protection],
) -> Text {
  detail: report.Detail = if options.all { :all } else { :first(options.limit) }
  if team.is_empty() {
    return report.survey(found, counts, detail) + report.no_team_hint
  }

  proposed = plan.propose(found.tree, team, regrouping)
  if options.script { return script(found, proposed, options.team_name()) }
  text = report.survey(found, counts, detail)
    + report.proposal(found, proposed, options.team_name(), regrouping is not none, detail)
  if regrouping is some(given) {
    text + report.left_open_list(found, team, given, detail)
  } else {
    text
  }
}

fn run(options: Options) -> Outcome {
  claim if succeeds {
    any keep_sensitive(_, _) returned found { (result is :incomplete) == (found.gaps.size > 0) }
  }

  // Whatever the walk couldn't see rules out a clean result, unless a pattern can leave it out.
  claim if succeeds and result is not :incomplete {
    any scan(_, _) returned seen {
      every gap in seen.gaps {
        is_link_to_file(gap, seen.links) and options.sensitive.size > 0
      }
    }
  }

  claim if succeeds and result is not :incomplete {
    any keep_sensitive(_, _) returned found {
      result
        == if every file in found.tree.files { has_second_barrier(found.tree.folders, file) } {
          Outcome.protected
        } else {
          Outcome.at_risk
        }
    }
  }

  // No file in the tree is opened without --regroup.
  claim before scan(_, seeks_acls) { seeks_acls == (options.regroup is not none) }

  team = accounts.read_team(options.team, options.member)
  regrouping = accounts.read_regrouping(options.regroup, options.team, options.private)
  paths = options.folders.map(folder => folder.path())
  whole = scan(paths, seeks_acls: regrouping is not none)
  found = keep_sensitive(whole, options.sensitive)
  counts = protections(found.tree)
  io.with_stdout(add => add(output(options, team, regrouping, found, counts)))

  if not found.gaps.is_empty() { return :incomplete }
  if counts.all(count => count.is_enough()) { :protected } else { :at_risk }
}

fn main() -> u8 {
  // The numbers are written out, since they're what other scripts rely on.
  claim if run failed { result == 2 }
  claim every run(_) returned outcome {
    result == match outcome {
      :protected => 0
      :at_risk => 1
      :error => 2
      :incomplete => 3
    }
  }

  options = cli.read<Options>("one-mistake") catch e { return cli.report(e) }
  outcome = run(options) catch e {
    return io.report(Outcome.error.exit_code, "one-mistake: {system.unquoted_line("{e}")}")
  }

  outcome.exit_code
}
